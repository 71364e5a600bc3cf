import server/scenarios { becomes_true, move_clock }
import ./village { restart, retune, today_at, with_links, with_links_at_five_past, with_village }

test "a change's status follows what both ends report, however late" with scenarios {
  with_village(town => {
    (far, near, status) = each(
      ("applied", "applied", "done"),
      ("fell_back", "skipped", "not_applied"),
      ("applied", "fell_back", "mismatched"),
    )
    id = town.propose(retune("farm", "mill"))
    town.pass_minutes(14)
    expect town.report("farm", id, far, today_at(10, 15)).text_at("error") == "not_asked"

    town.pass_minutes(1)
    expect town.orders("farm") == "report"
    expect town.vera.post("/changes/{id}/cancel", "").text_at("error") == "too_late"
    for _ in 0..2 {
      expect town.report("farm", id, far, today_at(10, 15)).status() == 204
    }

    expect town.orders("farm") == ""

    town.pass_minutes(12)
    expect town.status(id) == "unconfirmed"
    expect town.report("mill", id, near, today_at(10, 15)).status() == 204
    expect town.status(id) == status
  })
}

test "a recalled change shows as done if the router went ahead anyway" with scenarios {
  with_village(town => {
    id = town.propose(restart("mill"))
    _ = town.approve(id, ["farm"])
    town.pass_minutes(14)
    _ = town.vera.post("/changes/{id}/cancel", "")
    town.pass_minutes(13)
    expect town.status(id) == "recalled"
    expect town.report("farm", id, "applied", today_at(10, 15)).text_at("error") == "not_asked"
    expect town.report("mill", id, "applied", today_at(10, 15)).status() == 204
    expect town.status(id) == "done"
  })
}

test "a roof needs a visit if its router doesn't come back, until it does" with scenarios {
  with_village(town => {
    id = town.propose(retune("farm", "mill"))
    town.pass_minutes(15)
    town.switched_off.add("farm")
    town.pass_minutes(9)
    expect town.vera.get("/visits").int_at("routers.size") == 0

    town.pass_minutes(3)
    visits = town.vera.get("/visits")
    expect visits.int_at("routers.size") == 1
    expect visits.text_at("routers.0.address") == "Carrer farm, 1"
    expect visits.text_at("routers.0.lost_in_change") == id

    _ = if each(true, false) {
      town.check_in("farm")
    } else {
      town.cora.delete("/routers/farm/key")
    }

    expect town.vera.get("/visits").int_at("routers.size") == 0
  })
}

test "a late copy of a report doesn't count for the next attempt" with scenarios {
  with_links([("tower", "farm")], town => {
    town.pass_minutes(15)
    id = town.propose(restart("farm"))
    expect town.show(id).text_at("switch_at") == today_at(10, 30)
    town.pass_minutes(16)
    expect town.report("farm", id, "skipped", today_at(10, 30)).status() == 204
    town.pass_minutes(31)
    expect town.show(id).text_at("switch_at") == today_at(11, 0)
    expect town.report("farm", id, "applied", today_at(11, 0)).status() == 204

    town.pass_minutes(1)
    for other in [today_at(10, 30), today_at(11, 1), today_at(11, 30)] {
      late = town.report("farm", id, "skipped", other)
      expect late.status() == 409 and late.text_at("error") == "different_instructions"
    }

    for body in [`{"outcome":"skipped"}`, `{"outcome":"skipped","switch_at":null}`] {
      expect town.router("farm").post("/device/changes/{id}/report", body).status() == 400
    }

    for _ in 0..40 {
      town.pass_minutes(1)
      expect town.orders("farm") != "go"
    }

    expect town.status(id) == "done"
  })
}

test "a report's other refusals come before any about its time" with scenarios {
  with_village(town => {
    path = "/device/changes/{town.propose(restart("farm"))}/report"
    for body in [
      `{"outcome":"skipped"}`,
      `{"outcome":"skipped","switch_at":"2027-03-01T08:00:00Z"}`,
    ] {
      expect town.router("east").post(path, body).status() == 404
      expect town.router("farm").post(path, body).text_at("error") == "not_asked"
    }
  })
}

test "a retry doesn't get the skipped attempt's time, though the clock is set back" with scenarios {
  with_village(town => {
    id = town.propose(restart("farm"))
    town.pass_minutes(24)
    expect town.report("farm", id, "skipped", today_at(10, 15)).status() == 204
    expect becomes_true(2m, () => town.status(id) == "waiting")
    move_clock(-25m)
    town.pass_minutes(1)
    expect town.approve(id, []).text_at("switch_at") == today_at(10, 30)
  })
}

test "the roofs to visit are listed a page at a time" with scenarios {
  with_links_at_five_past(village.from_tower(["a", "b", "c"]), town => {
    expect town.times(town.roll_out(["a", "b", "c"])) == "a 10:15, b 10:15, c 10:15"
    _ = town.run_until(10, 14)
    town.switched_off.extend(["a", "b", "c"])
    _ = town.run_until(10, 27)

    first = town.vera.get("/visits?limit=2")
    rest = town.vera.get("/visits?limit=2&from={first.text_at("next")}")
    expect first.int_at("routers.size") == 2 and rest.int_at("routers.size") == 1
    expect rest.json_at("next") == "null"
    names = [
      first.text_at("routers.0.name"),
      first.text_at("routers.1.name"),
      rest.text_at("routers.0.name"),
    ]
    expect names.sorted().join(" ") == "a b c"
    for limit in [0, 201] {
      expect town.vera.get("/visits?limit={limit}").status() == 400
    }
  })
}
