import ./samples { fork, monday }

fn plan_for_fork() -> Plan {
  draw_up(fork(), [], monday) else panic("the fork can be planned")
}

test "the far ends are prepared first" {
  var plan = plan_for_fork()
  expect not plan.acknowledge("mill") and not plan.acknowledge("stranger")
  expect plan.acknowledge("barn") and plan.acknowledge("barn")
  expect not plan.acknowledge("mill")
  expect plan.acknowledge("farm")
  expect not plan.is_acknowledged_by(["farm", "mill"])
  expect plan.acknowledge("mill")
  expect plan.is_acknowledged_by(["farm", "mill"]) and not plan.is_acknowledged_by(["stranger"])
}

test "a plan leaves two minutes for each distance, and five more for the go-ahead" {
  expect draw_up(fork(), [], monday + 6m)?.slot.switch_at == monday + 15m
  expect draw_up(fork(), [], monday + 7m)?.slot.switch_at == monday + 30m
}

test "there's no plan without a common hour, or with a router that can't be reached" {
  expect draw_up(Impact { ..fork(), hours: [] }, [], monday) is none

  var impact = fork()
  impact.affected[0].hops = none
  expect draw_up(impact, [], monday) is none
}
