// What people do with a rollout.
import json
import tasks
import server/scenarios { power_loss, start }
import ./village {
  Village, appoint, log_in, proposal, restart, rollout_of, routers_at, set_role, star, today_at,
  with_links, with_links_at_five_past,
}

test "a rollout gives each router an ordinary restart, and finishes with them" with scenarios {
  with_links(star, town => {
    made = town.vera.post("/rollouts", `{"reason":"firmware","routers":["b","a"]}`)
    expect made.status() == 201 and made.text_at("status") == "running"
    expect made.text_at("reason") == "firmware" and made.int_at("wave_size") == 20
    expect routers_at(made, "other_households") == ""
    expect made.json_at("changes") == town.vera.get("/changes").json_at("changes")

    id = made.text_at("id")
    expect town.show(town.restart_in(id, "a")).text_at("rollout") == id
    expect town.show(town.propose(restart("f"))).json_at("rollout") == "null"

    refused = town.vera.post("/rollouts", rollout_of(["c"]))
    expect refused.status() == 409 and refused.text_at("error") == "rollout_open"

    _ = town.run_until(10, 42)
    expect town.statuses(id) == "done done" and town.watch(id).text_at("status") == "finished"

    next = town.roll_out(["c"], 3)
    page = town.vera.get("/rollouts?limit=1")
    summary = json.object().put("id", next).put("reason", "firmware").put("wave_size", 3)
    expect page.json_at("rollouts.0") == summary.put("status", "running").finish()
    rest = town.vera.get("/rollouts?from={page.text_at("next")}")
    expect rest.text_at("rollouts.0.id") == id and rest.json_at("next") == "null"
    expect town.vera.get("/rollouts/{town.restart_in(id, "a")}").status() == 404
  })
}

test "a rollout that isn't valid gets 400, and makes no change" with scenarios {
  with_links(star, town => {
    if each(false, true) { _ = town.roll_out(["e"]) }
    _ = town.cora.delete("/routers/f/key")
    before = ["/changes", "/rollouts"].map(path => "{town.vera.get(path).body}")

    for body in [
      rollout_of([]),
      rollout_of(["a", "b", "a"]),
      rollout_of(["a"], 0),
      rollout_of(["a"], 51),
      `{"routers":["a"]}`,
      `{"reason":"firmware","routers":["a"],"wave_size":null}`,
    ] {
      expect town.vera.post("/rollouts", body).status() == 400
    }

    for other in ["f", "castle"] {
      refused = town.vera.post("/rollouts", rollout_of(["a", other]))
      expect refused.status() == 400 and refused.text_at("error") == "unknown_router"
    }

    expect ["/changes", "/rollouts"].map(path => "{town.vera.get(path).body}") == before
  })
}

test "a rollout's restarts don't count toward the open changes" with scenarios {
  with_links(star, town => {
    _ = town.roll_out(["a", "b"])
    for _ in 0..100 {
      expect town.vera.post("/changes", proposal(restart("f"))).status() == 201
    }

    expect town.vera.post("/changes", proposal(restart("f"))).status() == 409
  })
}

test "of two rollouts that are proposed at the same moment, one is accepted" with scenarios {
  with_links(star, town => {
    statuses = simulate(only: [], () => {
      tasks.map(["a", "b"], name => town.vera.post("/rollouts", rollout_of([name])).status())
    })

    expect statuses.sorted() == [201, 409] and town.vera.get("/changes").int_at("changes.size") == 1
  })
}

test "restarts get times farthest first, and then by name" with scenarios {
  with_links(star + [("f", "farm"), ("tower", "ghost"), ("ghost", "mas")], town => {
    id = town.roll_out(["b", "farm", "a", "mas"], 1)
    expect town.times(id) == "a 10:45, b 11:00, farm 10:30, mas 10:15"
  })
}

fn with_mill_and_farm(scene: fn(edit Village, Str)) {
  with_links_at_five_past(
    [("tower", "mill"), ("tower", "farm"), ("mill", "a"), ("mill", "b")],
    town => {
      id = town.roll_out(["tower", "mill", "farm", "a", "b"])
      scene(edit town, id)
    },
  )
}

test "a rollout's approval has to name everyone, and the far ends don't wait for it"
    with scenarios {
  with_mill_and_farm((town, id) => {
    expect routers_at(town.watch(id), "other_households") == "a b farm mill"
    expect town.vera.post("/rollouts/{id}/approve", `{"households":[]}`).status() == 403
    expect town.approve_rollout(id, ["castle"]).text_at("error") == "unknown_router"
    refused = town.approve_rollout(id, ["a", "b", "mill"])
    expect refused.status() == 409 and refused.text_at("error") == "incomplete_list"
    expect town.times(id) == "a 10:15, b 10:15, farm 10:15, mill none, tower none"
    for name in ["mill", "tower"] {
      expect town.show(town.restart_in(id, name)).json_at("waiting_for") == `["approval"]`
    }

    expect town.approve_rollout(id, ["a", "b", "farm", "mill"]).body == town.watch(id).body
    expect town.times(id) == "a 10:15, b 10:15, farm 10:15, mill 10:30, tower 10:45"

    power_loss()
    start([])
    expect town.show(town.restart_in(id, "mill")).json_at("approval.households")
      == `["a","b","farm","mill"]`
    expect town.run_until(10, 41) == "a 10:15, b 10:15, farm 10:15, mill 10:30, tower 10:45"
    expect routers_at(town.watch(id), "other_households") == ""
    _ = town.run_until(10, 57)
    expect town.approve_rollout(id, []).text_at("error") == "too_late"
  })
}

test "a rollout's restart can be approved alone" with scenarios {
  with_mill_and_farm((town, id) => {
    expect town.approve(town.restart_in(id, "mill"), ["a", "b"]).text_at("rollout") == id
    expect town.times(id) == "a 10:15, b 10:15, farm 10:15, mill 10:30, tower none"
  })
}

test "a rollout's approval stands for all that it names, and for nobody else" with scenarios {
  with_mill_and_farm((town, id) => {
    _ = town.approve_rollout(id, ["a", "b", "farm", "mill"])
    town.links.push(("mill", "farm"))
    town.unlink("tower", "farm")
    town.add_router("shed", "pau", ["tower"])
    expect town.run_until(11, 0) == "a 10:15, b 10:15, farm 10:15, mill 10:30"
    expect town.show(town.restart_in(id, "tower")).text_at("waiting_for.0") == "approval"
  })
}

test "a second approval of a rollout leaves the released restarts with the first" with scenarios {
  with_mill_and_farm((town, id) => {
    _ = town.approve_rollout(id, ["a", "b", "farm", "mill"])
    _ = town.run_until(10, 41)
    expect town.approve_rollout(id, []).status() == 200
    expect town.orders("tower") == "go"
  })
}

test "a rollout's approval ends with its coordinator's role" with scenarios {
  with_mill_and_farm((town, id) => {
    _ = town.approve_rollout(id, ["a", "b", "farm", "mill"])
    _ = set_role(log_in("admin"), "cora", "volunteer")
    expect town.run_until(10, 45) == "a 10:15, b 10:15, farm 10:15"
  })
}

// Runs until 10:12, when a and b have been released. An ordinary restart of f has 11:00.
fn with_first_wave_released(scene: fn(Village, Str)) {
  with_links_at_five_past(star, town => {
    id = town.roll_out(["e", "d", "c", "b", "a"], 2)
    ordinary = town.propose(restart("f"))
    _ = town.run_until(10, 12)
    scene(town, id)
    expect town.show(ordinary).text_at("switch_at") == today_at(11, 0)
  })
}

test "a rollout can be canceled by its proposer or a coordinator, and another can follow"
    with scenarios {
  with_first_wave_released((town, id) => {
    expect appoint("vidal", "volunteer").post("/rollouts/{id}/cancel", "").status() == 403
    canceled = each(town.vera, town.cora).post("/rollouts/{id}/cancel", "")
    expect canceled.text_at("status") == "canceled" and town.orders("a") == ""
    expect town.statuses(id) == "recalled recalled canceled canceled canceled"

    expect town.vera.post("/rollouts/{id}/cancel", "").text_at("error") == "too_late"
    expect town.approve_rollout(id, []).text_at("error") == "too_late"
    expect town.cora.post("/rollouts/{id}/resume", "").text_at("error") == "not_halted"
    expect town.times(town.roll_out(["c"])) == "c 10:30"
  })
}

test "a rollout goes on if only one of its restarts is canceled" with scenarios {
  with_first_wave_released((town, id) => {
    _ = town.vera.post("/changes/{town.restart_in(id, "c")}/cancel", "")
    expect town.run_until(10, 57) == "a 10:15, b 10:15, d 10:30, e 10:45, f 11:00"
    expect town.watch(id).text_at("status") == "finished"
    expect town.vera.post("/rollouts/{id}/cancel", "").text_at("error") == "too_late"
  })
}

test "a canceled rollout's restart isn't tried again, though it was too late to stop"
    with scenarios {
  with_first_wave_released((town, id) => {
    _ = town.run_until(10, 16, "skipped")
    if each(false, true) {
      _ = town.vera.post("/rollouts/{id}/cancel", "")
    } else {
      for role in ["resident", "volunteer"] { _ = set_role(town.cora, "vera", role) }
    }

    expect town.run_until(10, 50) == "" and town.watch(id).text_at("status") == "canceled"
    expect town.statuses(id) == "not_applied not_applied canceled canceled canceled"
  })
}

test "a rollout is only canceled for its own proposer's role, and while it's open" with scenarios {
  with_links_at_five_past(star, town => {
    id = town.roll_out(["a"])
    for name in ["ona", "vera"] { _ = set_role(town.cora, name, "volunteer") }
    _ = set_role(town.cora, "ona", "resident")
    expect town.run_until(10, 27) == "a 10:15"
    _ = set_role(town.cora, "vera", "resident")
    expect town.watch(id).text_at("status") == "finished"
  })
}

test "a resident gets 403 on every rollout route" with scenarios {
  with_links(star, town => {
    path = "/rollouts/{town.roll_out(["a"])}"
    for reply in [
      town.pau.post("/rollouts", rollout_of(["b"])),
      town.pau.get("/rollouts"),
      town.pau.get(path),
      town.pau.post(path + "/approve", `{"households":[]}`),
      town.pau.post(path + "/resume", ""),
      town.pau.post(path + "/cancel", ""),
    ] {
      expect reply.status() == 403
    }
  })
}
