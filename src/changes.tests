import ./network { Affected }
import ./samples { fork, monday, restart, retune }

const switch_at = monday + 15m

fn proposed() -> Change {
  Change(Proposal { action: restart("mill"), reason: "firmware", proposer_id: "vera", at: monday })
}

fn approval_of(take households: List<Text>) -> Approval {
  Approval { coordinator_id: "cora", households, at: monday }
}

fn acknowledged_by(routers: [Str]) -> Change {
  var change = proposed()
  expect change.approve(approval_of(["farm", "barn"]), fork())
  change.review(fork(), [], monday)
  for router in routers { change.acknowledge(router, restart("mill"), switch_at) }
  change
}

fn ready() -> Change { acknowledged_by(["farm", "barn", "mill"]) }

fn with_newcomer() -> Impact {
  var impact = fork()
  impact.affected.insert(0, Affected {
    router: "shed",
    hops: 3,
    is_cut_off: true,
    is_silent: false,
  })

  impact
}

test "nothing is planned until an approval lists every other household" {
  var change = proposed()
  expect not change.approve(approval_of(["farm", "mill"]), fork())
  change.review(fork(), [], monday)
  expect change.stage is :waiting
}

test "a change is released from five until two minutes before its time" {
  var change = ready()
  early = each(301s, 300s, 120s, 119s, -1h)
  change.review(fork(), [], switch_at - early)
  expect (change.stage is :released(_)) == (120s <= early <= 300s)
}

test "if one router doesn't answer, all are asked again for a later time" {
  var change = acknowledged_by(["farm", "barn"])
  change.review(fork(), [], switch_at - 3m)
  expect change.stage is :preparing(_)
  change.review(fork(), [], switch_at - 1m)
  expect change.plan()?.slot.switch_at == switch_at + 15m
  expect change.acknowledge("mill", restart("mill"), switch_at) fails :different_instructions
  expect change.acknowledge("mill", restart("mill"), switch_at + 15m) fails :not_asked
}

test "a change isn't released while a router is unreachable, though it has acknowledged" {
  var change = ready(), impact = fork()
  impact.affected[0] = Affected { ..impact.affected[0], hops: none, is_silent: true }
  change.review(impact, [], switch_at - 4m)
  expect change.stage == ready().stage
}

test "an acknowledgment of another action doesn't count" {
  var change = acknowledged_by([])
  expect change.acknowledge(
    "farm",
    retune("mill", ["farm"]),
    switch_at,
  ) fails :different_instructions
}

test "a new dependent holds the change until it's approved and prepared too" {
  var change = ready()
  change.review(with_newcomer(), [], switch_at - 4m)
  expect change.stage == ready().stage
  expect change.approve(approval_of(["farm", "barn", "shed"]), with_newcomer())
  change.review(with_newcomer(), [], switch_at - 4m)
  expect change.stage is :preparing(plan) and plan.steps.size == 4
}

test "a router that was excused has to acknowledge if it's affected again" {
  var change = acknowledged_by(["barn"]), without_farm = fork()
  without_farm.affected.retain(each => each.router != "farm")
  change.review(without_farm, [], monday + 1m)
  change.acknowledge("mill", restart("mill"), switch_at)
  change.review(fork(), [], switch_at - 4m)
  expect change.stage is :preparing(plan) and plan.step_of("farm")?.is_acknowledged == false
}

test "a released change is recalled if it stops being safe before its time, but not after" {
  var change = ready()
  change.review(fork(), [], switch_at - 4m)
  early = each(1s, 0s)
  change.review(each(with_newcomer(), Impact { ..fork(), hours: [3] }), [], switch_at - early)
  expect (change.stage is :recalled(_)) == (early > 0s)
  change.end(switch_at + 10m)
  expect change.stage is :ended(_, was_recalled) and was_recalled == (early > 0s)
}

test "a change ends ten minutes after its time, and never by a review" {
  var change = ready()
  change.review(fork(), [], switch_at - 4m)
  late = each(599s, 600s, 1h)
  change.review(fork(), [], switch_at + late)
  expect change.stage is :released(_)
  change.end(switch_at + late)
  expect change.is_open() == (late < 10m)
}

test "a change can be canceled until its time" {
  var change = ready()
  change.review(fork(), [], switch_at - 4m)
  expect not change.cancel(switch_at)
  expect change.cancel(switch_at - 1s) and change.stage is :recalled(_)
}

test "a recalled change is tried again if it was skipped, unless it's been canceled" {
  var change = ready()
  change.review(fork(), [], switch_at - 4m)
  change.review(with_newcomer(), [], switch_at - 1m)

  (is_canceled, outcome) =
    (each(false, true), each(some(Outcome.skipped), some(Outcome.applied), none))
  if is_canceled { expect change.cancel(switch_at) }
  if outcome is some(known) {
    change.record(Report { router: "mill", outcome: known }, switch_at, switch_at)
  }

  change.end(switch_at + 10m)
  expect (change.stage is :waiting) == (outcome == :skipped and not is_canceled)
  if change.stage is :waiting { expect change.reports.is_empty() }
}

type Minute = Int where 0 <= it < 90

test "a report on an earlier attempt is refused, however the clock moves" (starts: List<Minute>) {
  var change = proposed(), earlier = List<Moment>()
  expect change.approve(approval_of(["farm", "barn"]), fork())
  skipped = Report { router: "mill", outcome: :skipped }
  for start in starts {
    change.review(fork(), [], monday + 1m * start)
    time = change.plan()?.slot.switch_at else panic("it can be planned")
    for router in ["farm", "barn", "mill"] { change.acknowledge(router, restart("mill"), time) }
    change.review(fork(), [], time - 4m)
    for stale in earlier {
      expect change.record(skipped, stale, time) fails :different_instructions
    }

    change.record(skipped, time, time)
    change.end(time + 10m)
    earlier.push(time)
  }
}
