import tasks
import server/scenarios { kill, move_clock, start, wait }
import ./village { Village, restart, retune, today_at, with_village }

test "a link switches only after both ends acknowledge, the far one first" with scenarios {
  with_village(town => {
    id = town.propose(retune("farm", "mill"))
    expect town.orders("mill") == ""

    to_farm = town.check_in("farm")
    expect to_farm.json_at("instructions.0.action") == retune("farm", "mill")
    expect town.acknowledge("mill", to_farm).text_at("error") == "not_asked"
    expect town.acknowledge("east", to_farm).status() == 404
    expect town.acknowledge("farm", to_farm).status() == 204

    town.pass_minutes(11, answering: false)
    expect town.orders("farm") == "wait" and town.orders("mill") == "acknowledge"
    expect town.acknowledge("mill", town.check_in("mill")).status() == 204

    for end in ["farm", "mill"] {
      reply = town.check_in(end)
      expect reply.text_at("instructions.0.order") == "go"
      expect reply.text_at("instructions.0.switch_at") == "2027-03-01T09:15:00.000Z"
      expect reply.text_at("instructions.0.fall_back_at") == "2027-03-01T09:20:00.000Z"
    }

    expect town.status(id) == "released" and town.orders("east") == ""
  })
}

test "an acknowledgment has to repeat the settings, the fallback and the time" with scenarios {
  with_village(town => {
    id = town.propose(retune("farm", "mill"))
    right = village.acknowledgment(town.check_in("farm"), 0)
    for (was, now) in [("5500", "5520"), ("5180", "5200"), ("09:15", "09:30")] {
      reply = town.router("farm").post("/device/changes/{id}/acknowledge", right.replace(was, now))
      expect reply.text_at("error") == "different_instructions"
    }
  })
}

test "a fallback is acknowledged again once its link may have been retuned" with scenarios {
  with_village(town => {
    (first, is_same_link) = each(
      (retune("farm", "mill"), true),
      (retune("mill", "farm"), true),
      (retune("east", "mill"), false),
      (restart("farm"), false),
    )
    _ = town.approve(town.propose(first), ["farm"])
    second = town.propose(retune("farm", "mill").replace("5500", "5600"))
    town.pass_minutes(14)
    town.pass_minutes(13, answering: false)
    expect town.status(second) == if is_same_link { "preparing" } else { "released" }
  })
}

test "a dependent that doesn't answer holds up a restart until it does" with scenarios {
  with_village(town => {
    id = town.propose(restart("mill"))
    _ = town.approve(id, ["farm"])
    town.switched_off.add("farm")
    for _ in 0..16 {
      town.pass_minutes(1)
      expect town.orders("mill") == ""
    }

    expect town.show(id).json_at("waiting_for") == `["unreachable_routers"]`
    town.switched_off.clear()
    town.pass_minutes(10)
    expect town.orders("mill") == "go" and town.orders("farm") == "wait"
  })
}

test "a change keeps its time if the router that didn't answer no longer matters" with scenarios {
  with_village(town => {
    id = town.propose(restart("mill"))
    _ = town.approve(id, ["farm"])
    town.switched_off.add("farm")
    town.pass_minutes(6)
    if each(true, false) {
      expect town.cora.delete("/routers/farm/key").status() == 204
    } else {
      town.links.retain(link => link != ("mill", "farm"))
    }

    town.pass_minutes(6)
    expect town.orders("mill") == "go"
  })
}

test "a backup restarts only once its partner is back" with scenarios {
  with_village(town => {
    (_, second) = (town.propose(restart("east")), town.propose(restart("west")))
    town.pass_minutes(14)
    expect town.orders("east") == "go" and town.orders("west") == "wait"

    // Its neighbors go on reporting it, so only its silence shows that it's gone.
    town.switched_off.add("east")
    town.pass_minutes(7)
    comes_back = each(true, false)
    if comes_back { town.switched_off.clear() }
    town.pass_minutes(4)
    expect town.orders("west") == if comes_back { "go" } else { "wait" }
    expect town.show(second).json_at("waiting_for").contains("approval") == not comes_back
  })
}

test "a router doesn't restart while its backup still is, whatever is approved" with scenarios {
  with_village(town => {
    (_, second) = (town.propose(restart("east")), town.propose(restart("west")))
    town.pass_minutes(14)
    links = town.links
    town.switched_off.add("east")
    town.links.retain(((a, b)) => a != "east" and b != "east")
    town.pass_minutes(1)
    expect town.approve(second, ["east", "mill", "farm"]).status() == 200
    for _ in 0..30 {
      town.pass_minutes(1)
      expect town.orders("west") != "go"
    }

    expect town.show(second).json_at("waiting_for") == `["restarting_backups"]`
    expect town.show(second).json_at("impact.restarting_backups") == `["east"]`
    for other in ["tower", "farm"] {
      expect town.preview(restart(other)).json_at("restarting_backups") == "[]"
    }

    if each(true, false) {
      town.switched_off.clear()
      town.links = links
    } else {
      expect town.cora.delete("/routers/east/key").status() == 204
    }

    town.pass_until_released(second)
    expect town.orders("west") == "go"
  })
}

test "a gateway waits for the other one, even if that checked in as it went down" with scenarios {
  with_village(town => {
    _ = town.cora.patch("/routers/farm", `{"is_gateway":true}`)
    _ = town.propose(restart("farm"))
    town.pass_minutes(each(10, 15))
    town.switched_off.add("farm")
    town.links.retain(link => link != ("mill", "farm"))
    town.pass_minutes(20)
    expect town.preview(restart("tower")).json_at("restarting_backups") == `["farm"]`
  })
}

test "a backup that failed by itself doesn't hold up an approved restart" with scenarios {
  with_village(town => {
    _ = town.propose(restart("east"))
    town.pass_minutes(26)
    town.switched_off.add("east")
    town.links.retain(((a, b)) => a != "east" and b != "east")
    town.pass_minutes(6)
    id = town.propose(restart("west"))
    _ = town.approve(id, ["mill", "farm"])
    town.pass_until_released(id)
    expect town.orders("west") == "go"
  })
}

fn release_east(town: Village) -> Text {
  id = town.propose(restart("east"))
  town.pass_minutes(11)
  expect town.orders("east") == "go"
  id
}

test "the go-ahead is withdrawn as soon as the backup fails" with scenarios {
  with_village(town => {
    id = release_east(town)
    town.unlink("west", "mill")
    expect town.orders("east") == "" and town.status(id) == "recalled"
  })
}

test "a clock that's set back doesn't repeat a go-ahead that nobody has reviewed" with scenarios {
  with_village(town => {
    _ = release_east(town)
    move_clock(-1h)
    town.unlink("west", "mill")
    expect town.orders("east") == "wait"
  })
}

test "canceling withdraws the go-ahead" with scenarios {
  with_village(town => {
    expect town.vera.post("/changes/{release_east(town)}/cancel", "").text_at("status")
      == "recalled"
    expect town.orders("east") == ""
  })
}

test "a time that's missed while the service is down is replaced" with scenarios {
  with_village(town => {
    id = town.propose(restart("east"))
    town.pass_minutes(1)
    kill()
    wait(13m)
    start([])
    town.pass_minutes(12)
    expect town.orders("east") == "go"
    expect town.show(id).text_at("switch_at") == "2027-03-01T09:30:00.000Z"
  })
}

test "whatever fails, acknowledgments that arrive together are all kept" with scenarios {
  set_time_limit(5m)
  with_village(town => {
    town.add_router("barn", "ona", ["mill"])
    id = town.propose(restart("mill"))
    _ = town.approve(id, ["barn", "farm"])
    asked = town.check_in("farm")
    replies = simulate(() => tasks.map(["barn", "farm"], name => town.acknowledge(name, asked)))
    for at, reply in replies {
      if reply.end is :status(204) {
        expect town.show(id).json_at("steps.{at}.is_acknowledged") == "true"
      }
    }

    for name in ["barn", "farm"] { expect town.acknowledge(name, asked).status() == 204 }
    expect town.orders("mill") == "acknowledge"
  })
}

test "what a replaced key acknowledged has to be acknowledged again" with scenarios {
  with_village(town => {
    id = town.propose(restart("mill"))
    _ = town.approve(id, ["farm"])
    town.pass_minutes(each(3, 11))
    name = each("farm", "mill")
    town.devices[name] = village.device(town.cora.post("/routers/{name}/key", ""))
    for _ in 0..12 {
      expect town.orders("mill") != "go"
      town.pass_minutes(1, answering: false)
    }

    _ = town.report("mill", id, "skipped", today_at(10, 15))
    town.pass_until_released(id)
    expect town.orders("mill") == "go"
  })
}

test "a go-ahead doesn't rest on a route that a replaced key reported" with scenarios {
  with_village(town => {
    _ = town.cora.patch("/routers/farm", `{"is_gateway":true}`)
    _ = town.propose(restart("mill"))
    town.pass_minutes(11)
    expect town.orders("mill") == "go"
    expect town.cora.post("/routers/farm/key", "").status() == 201
    expect town.orders("mill") == ""
  })
}

test "retiring an end withdraws the go-ahead, and retiring a dependent doesn't" with scenarios {
  with_village(town => {
    is_end = each(true, false)
    id = town.propose(if is_end { retune("mill", "farm") } else { restart("mill") })
    _ = town.approve(id, ["farm"])
    town.pass_minutes(11)
    expect town.cora.delete("/routers/farm/key").status() == 204
    expect town.orders("mill") == if is_end { "" } else { "go" }
  })
}
