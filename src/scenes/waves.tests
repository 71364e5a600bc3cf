// Which of a rollout's restarts share a time.
import server/scenarios { wait }
import ./village {
  Village, from_tower, proposal, restart, rollout_of, routers_at, star, today_at, with_links,
  with_links_at_five_past,
}

test "a rollout goes in waves, and no other change shares their times" with scenarios {
  with_links_at_five_past(star, town => {
    id = town.roll_out(["e", "d", "c", "b", "a"], 2)
    expect town.watch(id).text_at("status") == "running"
    expect routers_at(town.watch(id), "other_households") == ""
    expect town.times(id) == "a 10:15, b 10:15, c 10:30, d 10:30, e 10:45"
    expect town.show(town.propose(restart("f"))).text_at("switch_at") == today_at(11, 0)
    expect town.vera.post("/rollouts", rollout_of(["f"])).text_at("error") == "rollout_open"

    expect town.run_until(10, 57) == "a 10:15, b 10:15, c 10:30, d 10:30, e 10:45, f 11:00"
    expect town.statuses(id) == "done done done done done"
    expect town.watch(id).text_at("status") == "finished"
  })
}

test "a wave doesn't take an ordinary change's time" with scenarios {
  with_links_at_five_past(star, town => {
    _ = town.propose(restart("f"))
    expect town.times(town.roll_out(["a", "b"])) == "a 10:30, b 10:30"
  })
}

test "neighbors and backups are put in different waves" with scenarios {
  links = from_tower(["east", "west", "p", "q"]) + [("east", "far"), ("west", "far"), ("p", "q")]
  with_links_at_five_past(links, town => {
    id = town.roll_out(["east", "west", "p", "q"])
    expect routers_at(town.watch(id), "other_households") == ""
    expect town.times(id) == "east 10:15, p 10:15, q 10:30, west 10:30"
  })
}

test "a restart only joins a wave that's in its owner's hours" with scenarios {
  with_links_at_five_past(star, town => {
    for name in ["b", "d"] { _ = town.pau.put("/routers/{name}/hours", `{"hours":[12]}`) }
    expect town.times(town.roll_out(["a", "b", "c", "d"])) == "a 10:15, b 12:00, c 10:15, d 12:00"
  })
}

// From that minute past ten, east and west are each other's only backup.
fn with_backup_lost_at(minute: Int, scene: fn(Village, Str)) {
  links = from_tower(["far", "east", "west", "hut"]) + [("east", "far"), ("west", "far")]
  with_links_at_five_past(links, town => {
    id = town.roll_out(["east", "hut", "west"])
    expect town.times(id) == "east 10:15, hut 10:15, west 10:15"
    _ = town.run_until(10, minute)
    town.unlink("tower", "far")
    scene(town, id)
  })
}

test "a restart that can no longer go with its wave gets another time" with scenarios {
  with_backup_lost_at(8, (town, id) => {
    expect town.run_until(10, 42) == "east 10:15, hut 10:15, west 10:30"
    expect town.statuses(id) == "done done done"
  })
}

test "a recalled restart still holds back its backup" with scenarios {
  with_backup_lost_at(8, (town, id) => {
    expect town.run_until(10, 10) == "east 10:15, hut 10:15"
    _ = town.vera.post("/changes/{town.restart_in(id, "east")}/cancel", "")
    expect town.run_until(10, 15) == "hut 10:15"
  })
}

test "a released wave is recalled as a whole, and is tried again apart" with scenarios {
  with_backup_lost_at(12, (town, id) => {
    if each(false, true) {
      wait(61s)
    } else {
      expect town.orders(each("east", "hut", "west")) == ""
    }

    expect town.statuses(id) == "recalled recalled recalled"
    expect town.run_until(10, 27, "skipped") == ""
    expect town.times(id) == "east 10:45, hut 10:45, west 11:00"
  })
}

test "restarts that miss their time get new ones in order, whoever checks in first" with scenarios {
  with_links_at_five_past(star, town => {
    id = town.roll_out(["a", "b", "c"], 2)
    town.pass_minutes(7, answering: false)
    wait(90s)
    _ = town.check_in("b")
    expect town.times(id) == "a 10:30, b 10:45, c 10:30"
  })
}

test "two hundred homes take one proposal and one night" with scenarios {
  set_time_limit(5m)
  with_links([("tower", "hub-0")], town => {
    var homes = List<Text>()
    for hub in 0..10 {
      if hub > 0 { town.add_router("hub-{hub}", "pau", ["tower"]) }
      for number in 0..20 {
        home = "home-{hub}-{number}"
        town.add_router(home, "pau", ["hub-{hub}"])
        expect town.pau.put("/routers/{home}/hours", `{"hours":[2,3,4]}`).status() == 200
        homes.push(home)
      }
    }

    made = town.vera.post("/rollouts", rollout_of(homes).replace(`,"wave_size":20`, ""))
    for wave in 0..10 {
      switch_at = "2027-03-02T0{1 + wave / 4}:{(wave % 4 * 15).zero_pad(2)}:00.000Z"
      expect made.body.count(switch_at) == 20
    }

    for _ in 0..100 {
      expect town.vera.post("/changes", proposal(restart("hub-0"))).status() == 201
    }
  })
}
