// Tests that find every route by themselves, including any that's added later.
import server/access_test { Customer }
import server/request_search
import server/scenarios
import ./scenes/village { device, log_in, register, set_role, sign_up, with_server }

// A resident with a router. If a test can't make a route work, send that route a request here.
fn set_up_household(name: Str) -> Customer {
  (admin, owner, spare) = (log_in("admin"), sign_up(name), log_in(name))
  _ = set_role(admin, name, "resident")
  roof = device(register(admin, "roof-{name}", name))
  _ = roof.post("/device/check-in", `{"links":[]}`)
  _ = spare.get("/routers/roof-{name}")
  Customer {
    people: [owner, roof],
    staff: [admin],
    staff_only: [
      "POST /routers",
      "PATCH /routers/:name",
      "/routers/:name/key",
      "/members/*",
      "/routers/:name/dependents",
      "/preview",
    ],
    leavers: [(spare, spare.new_request("POST", "/logout", ""))],
  }
}

test "no resident can see or change another's data" with scenarios {
  set_time_limit(5m)
  access_test.run(with_server, set_up_household)
}

test "no sequence of requests breaks a rule" (seed: request_search.Seed) with scenarios {
  request_search.run(with_server, seed, set_up_household)
}
