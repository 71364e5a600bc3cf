// Tests that find every route by themselves, including any that's added later.
import json
import time
import server/access_test { Customer }
import server/request_search
import server/scenarios { TestClient, move_clock, wait }
import ./scenes/village {
  acknowledgment, device, log_in, now, proposal, register, restart, retune, rollout_of, set_role,
  sign_up, time_at, with_server,
}

const status = `{"links":[],"has_uplink":true}`

// Takes a retune between two gateways as far as its first acknowledgment, and cancels it.
fn prepare_retune(admin: TestClient, roof: TestClient, peer: TestClient) {
  for end in [roof, peer] { _ = end.post("/device/check-in", status) }
  action = retune(roof.name, peer.name)
  _ = admin.post("/preview", `{"action":` + action + "}")
  id = admin.post("/changes", proposal(action)).text_at("id")
  asked = roof.post("/device/check-in", status)
  expect roof.post("/device/changes/{id}/acknowledge", acknowledgment(asked, 0)).status() == 204
  _ = admin.post("/changes/{id}/cancel", "")
}

// Acknowledges the router's first instruction, and goes on to four minutes before its time.
fn release_restart(roof: TestClient) -> Moment {
  asked = roof.post("/device/check-in", status)
  id = asked.text_at("instructions.0.change")
  _ = roof.post("/device/changes/{id}/acknowledge", acknowledgment(asked, 0))

  switch_at = time_at(asked, "instructions.0.switch_at")
  move_clock(switch_at - 4m - now())
  _ = roof.post("/device/check-in", status)
  switch_at
}

// Takes a gateway's restart from its proposal to its report.
fn carry_out_restart(admin: TestClient, roof: TestClient) {
  _ = roof.post("/device/check-in", status)
  id = admin.post("/changes", proposal(restart(roof.name))).text_at("id")
  _ = admin.post("/changes/{id}/approve", `{"households":[]}`)
  switch_at = release_restart(roof)
  move_clock(5m)
  report = json.object().put("outcome", "applied").put("switch_at", time.format(switch_at))
  expect roof.post("/device/changes/{id}/report", report.finish()).status() == 204
}

// Takes a rollout through the loss of its first router, and cancels it so that another can follow.
fn try_rollout(admin: TestClient, roof: TestClient, other: Str) {
  path = "/rollouts/" + admin.post("/rollouts", rollout_of([roof.name, other], 1)).text_at("id")
  _ = admin.post(path + "/approve", `{"households":[]}`)
  _ = release_restart(roof)
  move_clock(15m)
  wait(5s)
  for step in ["/resume", "/cancel"] { expect admin.post(path + step, "").status() == 200 }
}

// A resident with two routers. If a test can't make a route work, send that route a request here.
fn set_up_household(name: Str) -> Customer {
  (admin, owner, spare) = (log_in("admin"), sign_up(name), log_in(name))
  _ = set_role(admin, name, "resident")
  roof = device(register(admin, "roof-{name}", name, is_gateway: true))
  _ = spare.get("/routers/roof-{name}")
  prepare_retune(admin, roof, device(register(admin, "shed-{name}", name, is_gateway: true)))
  try_rollout(admin, roof, "shed-{name}")
  carry_out_restart(admin, roof)
  id = admin.post("/changes", proposal(retune("roof-{name}", "shed-{name}"))).text_at("id")
  _ = spare.get("/changes/{id}")

  Customer {
    people: [owner, roof],
    staff: [admin],
    staff_only: [
      "POST /routers",
      "PATCH /routers/:name",
      "/routers/:name/key",
      "/members/*",
      "/routers/:name/dependents",
      "/preview",
      "/visits",
      "/changes",
      "POST /changes/*",
      "/rollouts/*",
    ],
    leavers: [(spare, spare.new_request("POST", "/logout", ""))],
  }
}

test "no resident can see or change another's data" with scenarios {
  set_time_limit(5m)

  // Its made-up check-ins put both homes behind unregistered relays, so one's change can really cut
  // off the other. scenes/concerns.tests checks just who sees which.
  access_test.run(with_server, set_up_household, [
    :shared_reply("GET /routers/:name/changes"),
    :shared_reply("GET /changes/:id"),
  ])
}

test "no sequence of requests breaks a rule" (seed: request_search.Seed) with scenarios {
  request_search.run(with_server, seed, set_up_household)
}
