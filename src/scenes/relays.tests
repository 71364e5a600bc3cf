// Routers that check in through a relay that nobody has registered.
import server/scenarios
import ./village {
  Village, from_tower, restart, retune, routers_at, today_at, with_links, with_links_at_five_past,
}

fn with_ghost(scene: fn(edit Village)) {
  with_links([("tower", "farm"), ("tower", "ghost"), ("ghost", "mas"), ("mas", "hut")], scene)
}

test "homes behind an unregistered relay are prepared together, before the rest" with scenarios {
  with_ghost(town => {
    id = town.propose(restart("tower"))
    expect routers_at(town.show(id), "impact.other_households") == "hut mas farm"
    expect town.show(id).json_at("impact.unreachable") == "[]"
    expect town.show(id).json_at("waiting_for") == `["approval"]`

    town.pass_minutes(5)
    expect town.approve(id, ["farm", "hut", "mas"]).text_at("switch_at") == today_at(10, 30)
    for (asked, answers) in [
      ("mas hut", "mas"),
      ("hut", "hut"),
      ("farm", "farm"),
      ("tower", "tower"),
    ] {
      expect town.devices.keys().filter(name => town.orders(name) == "acknowledge").join(" ")
        == asked
      expect town.acknowledge(answers, town.check_in(answers)).status() == 204
    }

    town.pass_minutes(19)
    expect town.orders("tower") == "wait"
    town.pass_minutes(1)
    expect town.orders("tower") == "go"
  })
}

test "a home behind an unregistered relay holds a restart up if it doesn't answer" with scenarios {
  with_ghost(town => {
    id = town.propose(restart("tower"))
    _ = town.approve(id, ["farm", "hut", "mas"])
    town.switched_off.add("hut")  // It only checks in below, and never acknowledges.
    for _ in 0..35 {
      town.pass_minutes(1)
      expect town.orders("hut") == "acknowledge" and town.orders("mas") != "go"
      expect town.orders("farm") == "" and town.orders("tower") == ""
    }

    town.pass_minutes(5)
    expect town.show(id).json_at("impact.unreachable") == `["hut"]`
  })
}

test "a router behind an unregistered relay can restart" with scenarios {
  with_ghost(town => {
    id = town.propose(restart("mas"))
    expect routers_at(town.show(id), "impact.other_households") == "hut"
    expect town.approve(id, ["hut"]).text_at("switch_at") == today_at(10, 15)
    for minute in 1..15 {
      town.pass_minutes(1)
      expect town.orders("mas") == if minute < 10 { "wait" } else { "go" }
    }
  })
}

test "a link behind an unregistered relay isn't retuned" with scenarios {
  with_ghost(town => {
    id = town.propose(retune("hut", "mas"))
    expect routers_at(town.approve(id, ["mas"]), "impact.other_households") == "mas"
    town.pass_minutes(2)
    expect town.status(id) == "waiting"
    expect town.show(id).json_at("waiting_for") == `["unreachable_routers"]`
    expect town.show(id).json_at("impact.unreachable") == `["hut","mas"]`
  })
}

test "a retune goes ahead once a home behind an unregistered relay has answered" with scenarios {
  with_links([("tower", "farm"), ("farm", "ghost"), ("ghost", "mas")], town => {
    id = town.propose(retune("farm", "tower"))
    expect routers_at(town.approve(id, ["mas"]), "steps") == "mas farm tower"
    town.pass_minutes(10)
    expect town.orders("farm") == "go" and town.orders("mas") == "wait"
  })
}

test "a restart waits for a backup that's restarting behind an unregistered relay" with scenarios {
  links: List<(Str, Str)> = [
    ("tower", "ghost-1"),
    ("ghost-1", "east"),
    ("east", "mill"),
    ("tower", "ghost-2"),
    (each("ghost-2", "tower"), "west"),
    ("west", "mill"),
  ]
  with_links(links, town => {
    (first, second) = (town.propose(restart("east")), town.propose(restart("west")))
    for id in [first, second] { _ = town.approve(id, ["east", "west", "mill"]) }
    town.pass_minutes(14)
    expect town.orders("east") == "go wait"

    usual = town.links
    town.switched_off.add("east")
    town.links.retain(((a, b)) => a != "east" and b != "east")
    for _ in 0..30 {
      town.pass_minutes(1)
      expect not town.orders("west").contains("go")
    }

    expect town.show(second).json_at("impact.restarting_backups") == `["east"]`
    town.switched_off.clear()
    town.links = usual
    town.pass_until_released(second)
    expect town.orders("west") == "go"
  })
}

test "a restart doesn't wait for a router whose unregistered neighbor leads nowhere"
    with scenarios {
  with_links([("tower", "mill"), ("mill", "east"), ("east", "ghost")], town => {
    _ = town.propose(restart("east"))
    town.pass_minutes(14)
    expect town.orders("east") == "go"
    town.switched_off.add("east")
    town.links = [("tower", "mill")]
    town.pass_minutes(15)
    expect town.preview(restart("mill")).json_at("restarting_backups") == "[]"
  })
}

// Farm's only route is through mill and two unregistered relays. These routers also hear each
// other.
fn with_reports(heard: [(Str, Str)], scene: fn(edit Village)) {
  links = from_tower(["mill", "west"]) + [("mill", "ghost-1"), ("ghost-2", "farm")]
  with_links_at_five_past(links, town => {
    for (near, far) in heard { town.one_sided.push((near, far)) }
    for name in town.devices.keys() { _ = town.check_in(name) }
    scene(edit town)
  })
}

test "a link that only one end reports doesn't hide a home" with scenarios {
  with_reports([each(("west", "farm"), ("farm", "west"), ("west", "ghost-2"))], town => {
    rollout = if each(false, true) { some(town.roll_out(["mill"])) } else { none }
    id = if rollout is some(made) {
      town.restart_in(made, "mill")
    } else {
      town.propose(restart("mill"))
    }

    expect routers_at(town.show(id), "impact.other_households") == "farm"
    expect town.show(id).json_at("waiting_for") == `["approval"]`
    expect town.ona.get("/routers/farm/changes").text_at("changes.0.id") == id
    expect town.ona.get("/changes/{id}").status() == 200

    expect town.approve(id, ["farm"]).status() == 200
    town.switched_off.add("farm")  // It only checks in below, and doesn't acknowledge.
    for minute in 6..=15 {
      expect town.run_until(10, minute) == "" and town.orders("farm") == "acknowledge"
    }

    town.switched_off.clear()
    expect town.run_until(10, 29) == "mill 10:30"
  })
}

test "a link that both ends report is a route" with scenarios {
  with_reports([("west", "farm"), ("farm", "west")], town => {
    expect routers_at(town.preview(restart("mill")), "other_households") == ""
  })
}

test "a restart waits for a backup route that has two routers restarting" with scenarios {
  links = from_tower(["west", "e1"])
    + [("west", "farm"), ("e1", "ghost"), ("ghost", "e2"), ("e2", "farm")]
  with_links_at_five_past(links, town => {
    expect town.times(town.roll_out(["e1", "e2"])) == "e1 10:15, e2 10:15"
    id = town.propose(restart("west"))
    expect town.approve(id, ["farm", "e2"]).text_at("switch_at") == today_at(10, 30)
    expect town.run_until(10, 14) == "e1 10:15, e2 10:15"

    usual = town.links
    town.switched_off.extend(["e1", "e2"])
    town.links = [("tower", "west"), ("west", "farm")]
    expect town.run_until(10, 29) == "" and town.status(id) == "waiting"
    expect town.show(id).json_at("waiting_for") == `["restarting_backups"]`
    expect town.show(id).json_at("impact.restarting_backups") == `["e1","e2"]`

    town.switched_off.clear()
    town.links = usual
    expect town.run_until(10, 44) == "west 10:45"
  })
}

test "routers that hear strangers restart apart until a home's relay is registered" with scenarios {
  links = from_tower(["a", "b", "ghost"]) + [("a", "ghost-a"), ("b", "ghost-b"), ("ghost", "mas")]
  with_links_at_five_past(links, town => {
    id = town.roll_out(["a", "b"])
    expect routers_at(town.watch(id), "other_households") == "mas"
    expect town.times(id) == "a none, b none"
    _ = town.approve_rollout(id, ["mas"])
    expect town.times(id) == "a 10:15, b 10:30"

    _ = town.vera.post("/rollouts/{id}/cancel", "")
    town.add_router("ghost", "pau", [])
    next = town.roll_out(["a", "b"])
    expect routers_at(town.watch(next), "other_households") == ""
    expect town.times(next) == "a 10:15, b 10:15"
  })
}
