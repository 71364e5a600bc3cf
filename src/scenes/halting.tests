// Rollouts whose routers don't come back.
import tasks
import server/scenarios { kill, start, wait }
import ./village { Village, restart, star, with_links_at_five_past }

// Runs until 10:24, with these routers off from 10:15.
fn with_losses(lost: [Str], scene: fn(edit Village, Str)) {
  with_links_at_five_past(star, town => {
    id = town.roll_out(["e", "d", "c", "b", "a"], 2)
    expect town.run_until(10, 14) == "a 10:15, b 10:15"
    for name in lost { town.switched_off.add(name) }
    expect town.run_until(10, 24) == ""
    scene(edit town, id)
  })
}

test "a rollout that has lost a router waits for a coordinator, even once it's back"
    with scenarios {
  with_losses(["b"], (town, id) => {
    expect town.run_until(10, 27) == ""
    expect town.watch(id).text_at("status") == "halted"
    expect town.watch(id).json_at("halted_by") == `["b"]`
    expect town.vera.get("/visits").text_at("routers.0.name") == "b"
    expect town.times(id) == "a 10:15, b 10:15, c none, d none, e none"
    for name in ["c", "d", "e"] {
      expect town.show(town.restart_in(id, name)).json_at("waiting_for") == `["rollout_halted"]`
    }

    kill()
    start([])
    expect town.approve_rollout(id, []).text_at("status") == "halted"
    expect town.approve(town.restart_in(id, "c"), []).text_at("status") == "waiting"
    expect town.vera.post("/rollouts", village.rollout_of(["f"])).text_at("error") == "rollout_open"
    expect town.run_until(10, 59) == ""
    town.switched_off.clear()
    expect town.run_until(11, 5) == "" and town.watch(id).json_at("halted_by") == `["b"]`

    expect town.vera.post("/rollouts/{id}/resume", "").status() == 403
    resumed = town.cora.post("/rollouts/{id}/resume", "")
    expect resumed.text_at("status") == "running" and resumed.json_at("halted_by") == "[]"
    expect town.times(id) == "a 10:15, b 10:15, c 11:15, d 11:15, e 11:30"
    expect town.orders("c") == "acknowledge"
    again = town.cora.post("/rollouts/{id}/resume", "")
    expect again.status() == 409 and again.text_at("error") == "not_halted"
  })
}

test "the next wave isn't released, whatever arrives as the last one ends" with scenarios {
  set_time_limit(5m)
  with_losses(["b"], (town, id) => {
    next = town.restart_in(id, "c")
    wait(village.now().round_up(5m) - village.now())
    replies = simulate(only: [], () => tasks.map(["cora", "c", "d"], name => {
      if name == "cora" { town.approve(next, []) } else { town.check_in(name) }
    }))

    expect replies.all(reply => reply.status() == 200 and not reply.body.contains(`"go"`))
    expect town.statuses(id) == "done unconfirmed waiting waiting waiting"
  })
}

test "the next wave is released on time if every router is back" with scenarios {
  with_losses([], (town, _) => expect town.run_until(10, 25) == "c 10:30, d 10:30")
}

test "a rollout resumes without its lost routers, and only a further loss halts it" with scenarios {
  with_losses(["b", "a"], (town, id) => {
    _ = town.run_until(10, 27)
    expect town.watch(id).json_at("halted_by") == `["a","b"]`
    _ = town.cora.post("/rollouts/{id}/resume", "")
    expect town.run_until(10, 44) == "c 10:45, d 10:45"

    loses_another = each(false, true)
    if loses_another { town.switched_off.add("d") }
    expect town.run_until(10, 57) == if loses_another { "" } else { "e 11:00" }
    expect town.watch(id).json_at("halted_by") == if loses_another { `["d"]` } else { "[]" }
  })
}

test "a halted rollout holds up no other change, and finishes if no restart is left"
    with scenarios {
  with_losses(["b"], (town, id) => {
    _ = town.run_until(10, 27)
    _ = town.propose(restart("f"))
    expect town.run_until(10, 45) == "f 10:45"

    for name in ["c", "d", "e"] {
      _ = town.vera.post("/changes/{town.restart_in(id, name)}/cancel", "")
    }

    expect town.watch(id).text_at("status") == "finished"
    expect town.watch(id).json_at("halted_by") == "[]"
  })
}

test "a rollout halts if a dependent doesn't come back" with scenarios {
  with_links_at_five_past(star + [("a", "farm")], town => {
    id = town.roll_out(["a", "tower"])
    _ = town.approve_rollout(id, town.devices.keys())
    expect town.run_until(10, 14) == "a 10:15"
    town.switched_off.add("farm")
    expect town.run_until(10, 30) == "" and town.watch(id).json_at("halted_by") == `["farm"]`
  })
}

// A, b and c get 10:15, 10:30 and 10:45. A comes back, and last checks in at that minute past ten.
fn with_late_loss(minute: Int, scene: fn(edit Village, Str)) {
  with_links_at_five_past(star, town => {
    id = town.roll_out(["a", "b", "c"], 1)
    expect town.run_until(10, minute).starts_with("a 10:15")
    town.switched_off.add("a")
    scene(edit town, id)
  })
}

// Such as "a 0668a14f…", which names the change that it was lost in.
fn Village.visits(self) -> Text {
  page = @vera.get("/visits")
  List
    .filled_by(page.int_at("routers.size"), at => {
      "{page.text_at("routers.{at}.name")} {page.text_at("routers.{at}.lost_in_change")}"
    })
    .join(", ")
}

test "a router that comes back and then dies halts its rollout, once" with scenarios {
  with_late_loss(21, (town, id) => {
    _ = town.run_until(10, 28)
    expect town.watch(id).text_at("status") == "halted"
    expect town.watch(id).json_at("halted_by") == `["a"]`
    expect town.visits() == "a {town.restart_in(id, "a")}"
    expect town.run_until(10, 29) == "" and town.statuses(id) == "done recalled waiting"

    expect town.run_until(10, each(31, 45), "skipped") == ""
    expect town.cora.post("/rollouts/{id}/resume", "").status() == 200
    told = town.run_until(11, 30)
    expect told.count("b") == 1 and told.count("c") == 1
    expect town.watch(id).text_at("status") == "finished" and town.statuses(id) == "done done done"
  })
}

test "a router is still watched after a kill, and retiring it resumes nothing" with scenarios {
  with_late_loss(21, (town, id) => {
    _ = town.run_until(10, 22)
    kill()
    start([])
    _ = town.run_until(10, 28)
    expect town.watch(id).text_at("status") == "halted"
    expect town.watch(id).json_at("halted_by") == `["a"]`
    expect town.visits() == "a {town.restart_in(id, "a")}"

    expect town.cora.delete("/routers/a/key").status() == 204
    _ = town.run_until(10, 30)
    expect town.visits() == "" and town.watch(id).text_at("status") == "halted"
    expect town.watch(id).json_at("halted_by") == `["a"]`
  })
}

test "a restarted router whose key is replaced is lost unless the new key checks in"
    with scenarios {
  with_late_loss(22, (town, id) => {
    town.devices["a"] = village.device(town.cora.post("/routers/a/key", ""))
    uses_new_key = each(true, false)
    if uses_new_key { town.switched_off.clear() }

    _ = town.run_until(10, 27)
    expect town.watch(id).text_at("status") == if uses_new_key { "running" } else { "halted" }
    expect town.watch(id).json_at("halted_by") == if uses_new_key { "[]" } else { `["a"]` }
    expect town.visits() == if uses_new_key { "" } else { "a {town.restart_in(id, "a")}" }
  })
}

test "a silence that shows over half an hour after a restart doesn't halt its rollout"
    with scenarios {
  with_late_loss(42, (town, id) => {
    expect town.run_until(11, 0) == "c 10:45"
    expect town.watch(id).text_at("status") == "finished" and town.visits() == ""
  })
}

test "a go-ahead isn't given once a restarted router is silent" with scenarios {
  with_late_loss(24, (town, id) => {
    expect town.run_until(10, 28) == "b 10:30"
    wait(1m)
    expect town.orders("b") == "" and town.watch(id).json_at("halted_by") == `["a"]`
  })
}

test "a router that's lost again halts its rollout again" with scenarios {
  with_late_loss(21, (town, id) => {
    _ = town.run_until(10, 28)
    _ = town.check_in("a")
    expect town.cora.post("/rollouts/{id}/resume", "").text_at("status") == "running"
    _ = town.run_until(10, 35, "skipped")
    expect town.watch(id).json_at("halted_by") == `["a"]`
  })
}

test "a rollout's last router is watched too, unless it skipped or is retired" with scenarios {
  with_links_at_five_past(star, town => {
    id = town.roll_out(["a"])
    (outcome, is_retired) = each(("applied", false), ("skipped", false), ("applied", true))
    _ = town.run_until(10, 16, outcome)
    is_canceled = outcome == "skipped" or each(false, true)
    if is_canceled { _ = town.vera.post("/rollouts/{id}/cancel", "") }
    _ = town.run_until(10, 38)
    town.switched_off.add("a")
    if is_retired { _ = town.cora.delete("/routers/a/key") }

    _ = town.run_until(10, 45)
    is_lost = outcome == "applied" and not is_retired
    expect town.visits() == if is_lost { "a {town.restart_in(id, "a")}" } else { "" }
    expect town.watch(id).text_at("status") == if is_canceled { "canceled" } else { "finished" }
  })
}

test "a later restart that ends without a lost router doesn't halt its rollout again"
    with scenarios {
  with_links_at_five_past([("tower", "hub"), ("hub", "home")], town => {
    id = town.roll_out(["home", "hub", "tower"])
    _ = town.approve_rollout(id, ["home", "hub"])
    _ = town.run_until(10, 21)
    town.switched_off.add("home")
    _ = town.run_until(10, 28)
    expect town.cora.post("/rollouts/{id}/resume", "").status() == 200

    // Hub restarts, though it was recalled.
    _ = town.run_until(10, 42)
    expect town.statuses(id) == "done done waiting"
      and town.watch(id).text_at("status") == "running"
    expect town.visits() == "home {town.restart_in(id, "home")}"
  })
}

// Home restarts at 10:15. At 10:30, hub's restart cuts it off, and neither has been heard by 10:36.
// The scene is given the rollout, which also has these routers, and hub's restart.
fn with_slow_hub(others: List<Text>, scene: fn(edit Village, Str, Str)) {
  with_links_at_five_past([("tower", "hub"), ("hub", "home")], town => {
    is_in_rollout = each(true, false)
    id = town.roll_out(others + if is_in_rollout { ["home", "hub"] } else { ["home"] })
    slow = if is_in_rollout { town.restart_in(id, "hub") } else { town.propose(restart("hub")) }
    expect town.approve(slow, ["home"]).status() == 200
    expect town.run_until(10, 29) == "home 10:15, hub 10:30"
    town.switched_off.extend(["hub", "home"])
    _ = town.run_until(10, 36)
    expect town.watch(id).text_at("status") != "halted" and town.visits() == ""
    scene(edit town, id, slow)
  })
}

test "the end of a change that cuts a watched router off decides whether it's lost" with scenarios {
  with_slow_hub(["tower"], (town, id, slow) => {
    _ = town.switched_off.swap_remove("hub")
    _ = town.run_until(10, 42)
    expect town.watch(id).json_at("halted_by") == `["home"]` and town.visits() == "home {slow}"
    _ = town.cora.post("/rollouts/{id}/resume", "")
    _ = town.run_until(10, 46)
    expect town.watch(id).text_at("status") == "running"
  })
}

test "a router isn't lost while another change cuts it off" with scenarios {
  with_slow_hub([], (town, id, _) => {
    town.switched_off.clear()
    _ = town.run_until(10, 42)
    expect town.watch(id).text_at("status") == "finished" and town.visits() == ""
  })
}

test "a router isn't lost while a change that it has only just come to depend on cuts it off"
    with scenarios {
  with_links_at_five_past(star + [("a", "home"), ("b", "home")], town => {
    id = town.roll_out(["home", "a", "tower"])
    expect town.run_until(10, 29) == "a 10:30, home 10:15"
    town.switched_off.extend(["a", "home"])
    town.links.retain(link => link != ("b", "home"))
    _ = town.run_until(10, 36)
    town.switched_off.clear()
    _ = town.run_until(10, 42)
    expect town.watch(id).text_at("status") == "running"
  })
}
