import server/scenarios { anonymous }
import server/two_worlds
import ./village { Village, restart, retune, today_at, with_server }

// Pau's mill relays for Ona's farm, and they both go through a change.
test "neither a neighbor nor their router learns where I live" with scenarios {
  set_time_limit(5m)
  two_worlds.run(with_server, worlds => {
    town = Village()
    _ = worlds.secretly_either(
      owner: town.ona,
      outsiders: [town.pau, town.router("mill"), anonymous()],
      () => town.cora.patch("/routers/farm", `{"household":"Can Puig","address":"Camí Vell, 4"}`),
      () => town.cora.patch("/routers/farm", `{"household":"Mas Nou","address":"Raval, 12"}`),
    )

    id = town.propose(restart("mill"))
    _ = town.approve(id, ["farm"])
    expect town.pau.get("/changes/{id}").text_at("impact.other_households.0.router") == "farm"
    town.pass_minutes(15)
    expect town.report("mill", id, "applied", today_at(10, 15)).status() == 204
    for name in ["farm", "mill"] { _ = town.pau.put("/routers/{name}/hours", `{"hours":[3]}`) }
    retuning = town.pau.get("/changes/{town.propose(retune("mill", "farm"))}")
    expect retuning.text_at("impact.might_need_visit.0.router") == "farm"
    worlds.also_get(["/routers?limit=1", "/routers/farm", "/routers/mill/dependents"])
  })
}
