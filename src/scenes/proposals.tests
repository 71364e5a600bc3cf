import tasks
import server/scenarios { move_clock, power_loss, start }
import ./village { appoint, log_in, restart, routers_at, set_role, with_village }

test "a change that cuts off other households lists them, and waits for a coordinator"
    with scenarios {
  with_village(town => {
    id = town.propose(restart("tower"))
    town.pass_minutes(2)
    expect routers_at(town.show(id), "impact.other_households") == "farm mill east west"
    expect town.status(id) == "waiting" and town.show(id).json_at("waiting_for") == `["approval"]`

    everyone = `{"households":["farm","mill","east","west"]}`
    expect town.vera.post("/changes/{id}/approve", everyone).status() == 403
    expect town.approve(id, ["farm", "mill", "east"]).text_at("error") == "incomplete_list"
    expect town.approve(id, ["castle"]).text_at("error") == "unknown_router"
    expect town.cora.post("/changes/{id}/approve", everyone).text_at("status") == "preparing"

    power_loss()
    start([])
    expect town.show(id).json_at("waiting_for") == `["acknowledgments"]`
  })
}

test "backups that are proposed at the same moment get different times" with scenarios {
  with_village(town => {
    ids = simulate(only: [], () => tasks.map(["east", "west"], name => town.propose(restart(name))))
    times = ids.map(id => town.show(id).text_at("switch_at")).sorted()
    expect times == ["2027-03-01T09:15:00.000Z", "2027-03-01T09:30:00.000Z"]
  })
}

test "a change waits for an hour that suits every owner, and moves when theirs do" with scenarios {
  with_village(town => {
    _ = town.pau.put("/routers/mill/hours", `{"hours":[2,3]}`)
    _ = town.ona.put("/routers/farm/hours", `{"hours":[14]}`)
    id = town.propose(restart("mill"))
    expect town.approve(id, ["farm"]).json_at("waiting_for") == `["common_hours"]`

    _ = town.ona.put("/routers/farm/hours", `{"hours":[2,14]}`)
    town.pass_minutes(2)
    expect town.show(id).text_at("switch_at") == "2027-03-02T01:00:00.000Z"

    _ = town.ona.put("/routers/farm/hours", `{"hours":[3]}`)
    town.pass_minutes(2)
    expect town.show(id).text_at("switch_at") == "2027-03-02T02:00:00.000Z"
  })
}

test "a change can still be approved after the clock is set back" with scenarios {
  with_village(town => {
    id = town.propose(restart("mill"))
    move_clock(-1h)
    town.pass_minutes(1)
    expect town.approve(id, ["farm"]).text_at("status") == "preparing"
  })
}

test "a change can be canceled by its proposer or a coordinator, which frees its time"
    with scenarios {
  with_village(town => {
    id = town.propose(restart("east"))
    switch_at = town.show(id).text_at("switch_at")
    expect appoint("vidal", "volunteer").post("/changes/{id}/cancel", "").status() == 403
    expect each(town.vera, town.cora).post("/changes/{id}/cancel", "").text_at("status")
      == "canceled"
    expect town.approve(id, []).text_at("error") == "too_late"

    expect town.show(town.propose(restart("west"))).text_at("switch_at") == switch_at
    expect town.vera.get("/changes").text_at("changes.1.id") == id
    expect town.vera.get("/changes?open=true").int_at("changes.size") == 1
  })
}

test "an approval and a proposal end with the role that allowed them" with scenarios {
  with_village(town => {
    id = town.propose(restart("mill"))
    _ = town.approve(id, ["farm"])
    _ = set_role(log_in("admin"), "cora", "volunteer")
    town.pass_minutes(2)
    expect town.show(id).text_at("waiting_for.0") == "approval"

    _ = set_role(log_in("admin"), "vera", "resident")
    town.pass_minutes(2)
    expect town.cora.get("/changes/{id}").text_at("status") == "canceled"
  })
}
