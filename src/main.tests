// Tests that find every route by themselves, including any that's added later.
import json
import server/access_test { Customer }
import server/request_search
import server/scenarios
import ./scenes/village {
  device, log_in, proposal, register, restart, retune, set_role, sign_up, with_server,
}

// A resident with a router. If a test can't make a route work, send that route a request here.
fn set_up_household(name: Str) -> Customer {
  (admin, owner, spare) = (log_in("admin"), sign_up(name), log_in(name))
  _ = set_role(admin, name, "resident")
  roof = device(register(admin, "roof-{name}", name, is_gateway: true))
  _ = roof.post("/device/check-in", `{"links":[],"has_uplink":true}`)
  _ = spare.get("/routers/roof-{name}")
  _ = register(admin, "shed-{name}", name)
  for action in [restart("roof-{name}"), retune("roof-{name}", "shed-{name}")] {
    _ = admin.post("/preview", `{"action":` + action + "}")
    id = admin.post("/changes", proposal(action)).text_at("id")
    _ = admin.post(
      "/changes/{id}/approve",
      json.object().put("households", ["shed-{name}"]).finish(),
    )
  }

  asked = roof.post("/device/check-in", `{"links":[],"has_uplink":true}`)
  path = "/device/changes/{asked.text_at("instructions.0.change")}"
  _ = roof.post("{path}/acknowledge", village.acknowledgment(asked, 0))

  Customer {
    people: [owner, roof],
    staff: [admin],
    staff_only: [
      "POST /routers",
      "PATCH /routers/:name",
      "/routers/:name/key",
      "/members/*",
      "/routers/:name/dependents",
      "/preview",
      "/visits",
      "/changes/*",
    ],
    leavers: [(spare, spare.new_request("POST", "/logout", ""))],
  }
}

test "no resident can see or change another's data" with scenarios {
  set_time_limit(5m)
  access_test.run(with_server, set_up_household)
}

test "no sequence of requests breaks a rule" (seed: request_search.Seed) with scenarios {
  request_search.run(with_server, seed, set_up_household)
}
