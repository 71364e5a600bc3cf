// These tests break each rule in `State.rules` on purpose. The routes never do, so nothing else
// would notice if a rule were weakened or removed.
import ./changes { Approval, Proposal }
import ./impacts { Impact }
import ./rollouts { Rollout }
import ./samples { fork, monday, restart }

// Returns whether the rules let `user_id` make this edit.
fn is_allowed(
  before: State,
  user_id: Str,
  role: Role = :resident,
  make_edit: fn(edit State),
) -> Bool {
  var after = copy before, tx = saved_state.fake_tx(user_id, Moment.epoch(), role: role.rank)
  make_edit(edit after)
  saved_state.run_rules(before, after, edit tx)
  tx.broken_rule is none
}

fn add_rooftop(edit state: State, name: Str) {
  rooftop = Rooftop { owner_id: "ona", household: "Ona", address: "Gurb", is_gateway: false }
  state.rooftops.insert(name, rooftop)
}

fn with_rooftops(count: Int) -> State {
  var state = State {}
  for number in 0..count { add_rooftop(edit state, "r{number}") }
  state
}

test "a router is never forgotten" {
  expect not is_allowed(with_rooftops(1), "ona", state => state.rooftops.remove("r0"))
}

test "there are at most 5,000 routers" {
  expect is_allowed(with_rooftops(4_999), "ona", state => add_rooftop(edit state, "last"))
  expect not is_allowed(with_rooftops(5_000), "ona", state => add_rooftop(edit state, "last"))
}

test "only its owner sets a router's hours" {
  user_id = each("ona", "pau", "")
  allowed = is_allowed(with_rooftops(1), user_id, state => {
    _ = state.rooftops.update("r0", rooftop => { rooftop.hours = [3] })
  })

  expect allowed == (user_id == "ona")
}

test "a transfer neither sets hours nor forgets a former owner's" {
  var before = with_rooftops(1)
  _ = before.rooftops.update("r0", rooftop => {
    rooftop.give_to("pau")
    rooftop.hours = [12]
  })

  var moved = before.rooftop("r0")
  moved.give_to(each("ona", "pau", "vera"))
  expect is_allowed(before, "cora", state => state.rooftops.put("r0", moved))
  for wrong in [Rooftop { ..moved, hours: [9] }, Rooftop { ..moved, former_hours: Map() }] {
    expect not is_allowed(before, "cora", state => state.rooftops.put("r0", wrong))
  }
}

fn add_changes(edit state: State, count: Int) {
  proposal = Proposal { action: restart("r0"), reason: "firmware", proposer_id: "vera", at: monday }
  for number in 0..count { state.changes.insert("{number}", Change(proposal)) }
}

test "at most 100 changes are open" {
  expect is_allowed(with_rooftops(1), "vera", state => add_changes(edit state, 100))
  expect not is_allowed(with_rooftops(1), "vera", state => add_changes(edit state, 101))
}

test "a proposal is never edited or removed" {
  var before = with_rooftops(2)
  add_changes(edit before, 1)
  other = Change(Proposal { ..before.change("0").proposal, action: restart("r1") })
  expect not is_allowed(before, "vera", state => state.changes.put("0", other))
  expect not is_allowed(before, "vera", state => state.changes.remove("0"))
  adopted = Change(before.change("0").proposal, rollout: "one")
  expect not is_allowed(before, "vera", state => state.changes.put("0", adopted))
}

test "only a coordinator approves, in their own name" {
  var before = with_rooftops(1)
  add_changes(edit before, 1)
  var approved = before.change("0")
  approval = Approval { coordinator_id: "cora", households: ["farm", "barn", "mill"], at: monday }
  expect approved.approve(approval, fork())

  (user_id, role) = (each("cora", "vera"), each(Role.volunteer, Role.coordinator))
  allowed = is_allowed(before, user_id, role, state => state.changes.put("0", approved))
  expect allowed == (user_id == "cora" and role is :coordinator)
}

fn with_rollouts() -> State {
  var state = with_rooftops(1)
  for id in ["one", "two"] {
    rollout = Rollout { reason: "firmware", proposer_id: "vera", wave_size: 2, review_at: monday }
    state.rollouts.insert(id, rollout)
  }

  state
}

// A restart at 10:15, in the rollout with that id unless it's "".
fn planned_in(rollout: Str) -> Change {
  proposal = Proposal { action: restart("r0"), reason: "firmware", proposer_id: "vera", at: monday }
  var change = Change(proposal, if rollout == "" { none } else { rollout })
  change.review(Impact { ..fork(), affected: [] }, [], monday)
  change
}

fn may_share_time(rollouts: [Str]) -> Bool {
  is_allowed(with_rollouts(), "vera", state => {
    for at, rollout in rollouts { state.changes.insert("{at}", planned_in(rollout)) }
  })
}

test "no two changes are saved with the same time, unless they're one wave" {
  expect may_share_time([""]) and may_share_time(["one", "one"])
  expect not may_share_time([each("", "one"), each("", "two")])
  expect not may_share_time(["one", "one", "one"])
}

test "only a coordinator saves a list, and nobody edits it" {
  role = each(Role.volunteer, Role.coordinator)
  var before = State {}
  expect is_allowed(before, "cora", role, state => state.shared_lists.put("0", SharedList {}))
    == (role is :coordinator)

  before.shared_lists.put("0", SharedList {})
  longer = SharedList { households: Frozen.of(Set.of(["farm"])) }
  expect not is_allowed(before, "cora", role, state => state.shared_lists.put("0", longer))
  expect not is_allowed(before, "cora", role, state => state.shared_lists.remove("0"))
}

test "only a coordinator resumes a rollout" {
  var before = with_rollouts()
  running = before.rollout("one")
  before.rollouts.put("one", Rollout { ..running, halted_by: ["r0"] })

  role = each(Role.resident, Role.volunteer, Role.coordinator)
  expect is_allowed(before, "cora", role, state => state.rollouts.put("one", running))
    == (role is :coordinator)
}

test "a rollout isn't added while another is open" {
  var before = with_rollouts()
  before.changes.insert("0", planned_in("one"))
  (another, is_canceled) = (before.rollout("one"), each(false, true))
  before.rollouts.put("one", Rollout { ..another, is_canceled })

  allowed = is_allowed(before, "vera", state => {
    state.rollouts.insert("three", another)
    state.changes.insert("1", Change(before.change("0").proposal, rollout: "three"))
  })

  expect allowed == is_canceled
}
