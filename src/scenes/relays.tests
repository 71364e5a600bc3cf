// Routers that check in through a relay that nobody has registered.
import server/scenarios
import ./village { Village, restart, retune, routers_at, today_at, with_links }

fn with_ghost(scene: fn(edit Village)) {
  with_links([("tower", "farm"), ("tower", "ghost"), ("ghost", "mas"), ("mas", "hut")], scene)
}

test "homes behind an unregistered relay are prepared together, before the rest" with scenarios {
  with_ghost(town => {
    id = town.propose(restart("tower"))
    expect routers_at(town.show(id), "impact.other_households") == "hut mas farm"
    expect town.show(id).json_at("impact.unreachable") == "[]"
    expect town.show(id).json_at("waiting_for") == `["approval"]`

    town.pass_minutes(5)
    expect town.approve(id, ["farm", "hut", "mas"]).text_at("switch_at") == today_at(10, 30)
    for (asked, answers) in [
      ("mas hut", "mas"),
      ("hut", "hut"),
      ("farm", "farm"),
      ("tower", "tower"),
    ] {
      expect town.devices.keys().filter(name => town.orders(name) == "acknowledge").join(" ")
        == asked
      expect town.acknowledge(answers, town.check_in(answers)).status() == 204
    }

    town.pass_minutes(19)
    expect town.orders("tower") == "wait"
    town.pass_minutes(1)
    expect town.orders("tower") == "go"
  })
}

test "a home behind an unregistered relay holds a restart up if it doesn't answer" with scenarios {
  with_ghost(town => {
    id = town.propose(restart("tower"))
    _ = town.approve(id, ["farm", "hut", "mas"])
    town.switched_off.add("hut")  // It only checks in below, and never acknowledges.
    for _ in 0..35 {
      town.pass_minutes(1)
      expect town.orders("hut") == "acknowledge" and town.orders("mas") != "go"
      expect town.orders("farm") == "" and town.orders("tower") == ""
    }

    town.pass_minutes(5)
    expect town.show(id).json_at("impact.unreachable") == `["hut"]`
  })
}

test "a router behind an unregistered relay can restart" with scenarios {
  with_ghost(town => {
    id = town.propose(restart("mas"))
    expect routers_at(town.show(id), "impact.other_households") == "hut"
    expect town.approve(id, ["hut"]).text_at("switch_at") == today_at(10, 15)
    for minute in 1..15 {
      town.pass_minutes(1)
      expect town.orders("mas") == if minute < 10 { "wait" } else { "go" }
    }
  })
}

test "a link behind an unregistered relay isn't retuned" with scenarios {
  with_ghost(town => {
    id = town.propose(retune("hut", "mas"))
    expect routers_at(town.approve(id, ["mas"]), "impact.other_households") == "mas"
    town.pass_minutes(2)
    expect town.status(id) == "waiting"
    expect town.show(id).json_at("waiting_for") == `["unreachable_routers"]`
    expect town.show(id).json_at("impact.unreachable") == `["hut","mas"]`
  })
}

test "a retune goes ahead once a home behind an unregistered relay has answered" with scenarios {
  with_links([("tower", "farm"), ("farm", "ghost"), ("ghost", "mas")], town => {
    id = town.propose(retune("farm", "tower"))
    expect routers_at(town.approve(id, ["mas"]), "steps") == "mas farm tower"
    town.pass_minutes(10)
    expect town.orders("farm") == "go" and town.orders("mas") == "wait"
  })
}

test "a restart waits for a backup that's restarting behind an unregistered relay" with scenarios {
  links: List<(Str, Str)> = [
    ("tower", "ghost-1"),
    ("ghost-1", "east"),
    ("east", "mill"),
    ("tower", "ghost-2"),
    (each("ghost-2", "tower"), "west"),
    ("west", "mill"),
  ]
  with_links(links, town => {
    (first, second) = (town.propose(restart("east")), town.propose(restart("west")))
    for id in [first, second] { _ = town.approve(id, ["east", "west", "mill"]) }
    town.pass_minutes(14)
    expect town.orders("east") == "go wait"

    usual = town.links
    town.switched_off.add("east")
    town.links.retain(((a, b)) => a != "east" and b != "east")
    for _ in 0..30 {
      town.pass_minutes(1)
      expect not town.orders("west").contains("go")
    }

    expect town.show(second).json_at("impact.restarting_backups") == `["east"]`
    town.switched_off.clear()
    town.links = usual
    town.pass_until_released(second)
    expect town.orders("west") == "go"
  })
}

test "a restart doesn't wait for a router whose unregistered neighbor leads nowhere"
    with scenarios {
  with_links([("tower", "mill"), ("mill", "east"), ("east", "ghost")], town => {
    _ = town.propose(restart("east"))
    town.pass_minutes(14)
    expect town.orders("east") == "go"
    town.switched_off.add("east")
    town.links = [("tower", "mill")]
    town.pass_minutes(15)
    expect town.preview(restart("mill")).json_at("restarting_backups") == "[]"
  })
}
