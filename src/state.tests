// These tests break each rule in `State.rules` on purpose. The routes never do, so nothing else
// would notice if a rule were weakened or removed.
import ./changes { Proposal }
import ./samples { monday, restart }

// Returns whether the rules let `user_id` make this edit.
fn is_allowed(before: State, user_id: Str, make_edit: fn(edit State)) -> Bool {
  var after = copy before, tx = saved_state.fake_tx(user_id, Moment.epoch())
  make_edit(edit after)
  saved_state.run_rules(before, after, edit tx)
  tx.broken_rule is none
}

fn add_rooftop(edit state: State, name: Str) {
  rooftop = Rooftop { owner_id: "ona", household: "Ona", address: "Gurb", is_gateway: false }
  state.rooftops.insert(name, rooftop)
}

fn with_rooftops(count: Int) -> State {
  var state = State {}
  for number in 0..count { add_rooftop(edit state, "r{number}") }
  state
}

test "a router is never forgotten" {
  expect not is_allowed(with_rooftops(1), "ona", state => state.rooftops.remove("r0"))
}

test "there are at most 5,000 routers" {
  expect is_allowed(with_rooftops(4_999), "ona", state => add_rooftop(edit state, "last"))
  expect not is_allowed(with_rooftops(5_000), "ona", state => add_rooftop(edit state, "last"))
}

test "only its owner sets a router's hours" {
  user_id = each("ona", "pau", "")
  allowed = is_allowed(with_rooftops(1), user_id, state => {
    _ = state.rooftops.update("r0", rooftop => { rooftop.hours = [3] })
  })

  expect allowed == (user_id == "ona")
}

fn add_changes(edit state: State, count: Int) {
  proposal = Proposal { action: restart("r0"), reason: "firmware", proposer_id: "vera", at: monday }
  for number in 0..count { state.changes.insert("{number}", Change(proposal)) }
}

test "at most 100 changes are open" {
  expect is_allowed(with_rooftops(1), "vera", state => add_changes(edit state, 100))
  expect not is_allowed(with_rooftops(1), "vera", state => add_changes(edit state, 101))
}
