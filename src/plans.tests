import ./samples { fork, monday, restart, retune }

fn plan_for_fork() -> Plan {
  draw_up(restart("mill"), fork(), [], monday) else panic("the fork can be planned")
}

test "the far ends are prepared first" {
  var plan = plan_for_fork()
  expect not plan.acknowledge("mill") and not plan.acknowledge("stranger")
  expect plan.acknowledge("barn") and plan.acknowledge("barn")
  expect not plan.acknowledge("mill")
  expect plan.acknowledge("farm")
  expect not plan.is_acknowledged_by(["farm", "mill"])
  expect plan.acknowledge("mill")
  expect plan.is_acknowledged_by(["farm", "mill"]) and not plan.is_acknowledged_by(["stranger"])
}

test "a plan leaves two minutes for each distance, and five more for the go-ahead" {
  expect draw_up(restart("mill"), fork(), [], monday + 6m)?.slot.switch_at == monday + 15m
  expect draw_up(restart("mill"), fork(), [], monday + 7m)?.slot.switch_at == monday + 30m
}

test "there's no plan without a common hour, or with a router that can't be reached" {
  expect draw_up(restart("mill"), Impact { ..fork(), hours: [] }, [], monday) is none

  var impact = fork()
  impact.affected[0].hops = none
  expect draw_up(retune("mill", ["farm"]), impact, [], monday) is none
  impact.affected[0].is_silent = true
  expect draw_up(restart("mill"), impact, [], monday) is none
}

test "routers with no confirmed route share one distance, beyond the rest" {
  var impact = fork()
  for at in [1, 2] { impact.affected[at].hops = none }
  expect draw_up(restart("mill"), impact, [], monday) is some(plan)
    and plan.steps.map(step => step.hops) == [2, 3, 3]
}

type Position = Int where 0 <= it < 3

test "a plan has reached just the routers whose turn has come" (answers: List<Position>) {
  var plan = plan_for_fork()
  for at in answers {
    _ = plan.acknowledge(plan.steps[at].router)
    for step in plan.steps {
      expect plan.has_reached(step.router) == plan.is_turn_of(step)
    }

    expect not plan.has_reached("stranger")
  }
}
