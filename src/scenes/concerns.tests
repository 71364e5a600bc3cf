// What an owner sees of the changes that will disturb their home.
import json
import random
import server/scenarios { Reply, TestClient, anonymous }
import ./village {
  Village, log_in, proposal, restart, retune, rollout_of, routers_at, today_at,
  with_links_at_five_past,
}

// Ona owns mill and farm, Pau owns far, and the admin owns the rest. The scene is given the admin.
//
//     farm - mill - tower - east - far
//                       \ - west - /
fn with_homes(scene: fn(edit Village, TestClient)) {
  links = village.from_tower(["mill", "east", "west"])
    + [("mill", "farm"), ("east", "far"), ("west", "far")]
  with_links_at_five_past(links, town => {
    give(town, "mill", "ona")
    for name in ["tower", "east", "west"] { give(town, name, "admin") }
    scene(edit town, log_in("admin"))
  })
}

fn give(town: Village, router: Str, owner: Str) {
  body = json.object().put("owner", owner).finish()
  expect town.cora.patch("/routers/{router}", body).status() == 200
}

fn propose(by: TestClient, action: Str) -> Text {
  by.post("/changes", proposal(action)).text_at("id")
}

fn ids_in(page: Reply) -> List<Text> {
  List.filled_by(page.int_at("changes.size"), at => page.text_at("changes.{at}.id"))
}

fn listed(by: TestClient, router: Str) -> List<Text> { ids_in(by.get("/routers/{router}/changes")) }

// A refusal has to be the same as for a change that doesn't exist.
fn can_read(by: TestClient, id: Str) -> Bool {
  reply = by.get("/changes/{id}")
  if reply.status() == 200 { return true }
  expect reply.status() == 404 and reply.body == by.get("/changes/unknown").body
  false
}

test "a restart is on the lists of its router and of those behind it" with scenarios {
  with_homes((town, admin) => {
    id = propose(admin, restart("mill"))
    for name in ["mill", "farm"] {
      page = town.ona.get("/routers/{name}/changes")
      expect ids_in(page) == [id] and page.body == admin.get("/changes").body
      expect page.text_at("changes.0.status") == "waiting"
      expect page.json_at("changes.0.switch_at") == "null"
    }

    expect town.pau.get("/routers/far/changes").body == `{"changes":[],"next":null}`

    details = town.ona.get("/changes/{id}")
    expect details.body == admin.get("/changes/{id}").body
    expect details.json_at("waiting_for") == `["approval"]`
    expect routers_at(details, "impact.other_households") == "farm"
    expect not can_read(town.pau, id)
  })
}

test "an owner follows a change until it's over" with scenarios {
  with_homes((town, admin) => {
    id = propose(admin, restart("mill"))
    _ = town.approve(id, ["farm"])
    page = town.ona.get("/routers/farm/changes")
    expect page.text_at("changes.0.status") == "preparing"
    expect page.text_at("changes.0.switch_at") == today_at(10, 15)

    _ = town.run_until(10, 12)
    expect town.ona.get("/routers/farm/changes").text_at("changes.0.status") == "released"
    _ = town.run_until(10, 27)
    expect listed(town.ona, "farm").is_empty()
    expect town.ona.get("/changes/{id}").text_at("status") == "done"

    // Farm was only in its steps.
    give(town, "farm", "pau")
    expect can_read(town.pau, id)
  })
}

test "a router's list of changes follows the links straight away" with scenarios {
  with_homes((town, admin) => {
    id = propose(admin, restart("east"))
    expect listed(town.pau, "far").is_empty()

    _ = town.run_until(10, 6)
    town.unlink("west", "far")
    expect listed(town.pau, "far") == [id]

    town.links.push(("west", "far"))
    _ = town.run_until(10, 7)
    expect listed(town.pau, "far").is_empty()
  })
}

test "a router's list has a rollout's restarts, newest first and a page at a time" with scenarios {
  with_homes((town, admin) => {
    rollout = admin.post("/rollouts", rollout_of(["tower", "mill", "farm", "east"])).text_at("id")
    retuning = propose(admin, retune("farm", "mill"))
    expected = ids_in(admin.get("/changes")).filter(id => id != town.restart_in(rollout, "east"))
    expect expected.size == 4 and expected[0] == retuning

    whole = town.ona.get("/routers/farm/changes")
    expect ids_in(whole) == expected
    for at in 1..4 { expect whole.text_at("changes.{at}.rollout") == rollout }

    first = town.ona.get("/routers/farm/changes?limit=3")
    rest = town.ona.get("/routers/farm/changes?limit=3&from={first.text_at("next")}")
    expect ids_in(first) == expected[..3] and ids_in(rest) == expected[3..]
    expect rest.json_at("next") == "null"
    expect listed(town.pau, "far") == [town.restart_in(rollout, "tower")]

    _ = admin.post("/rollouts/{rollout}/cancel", "")
    expect listed(town.ona, "farm") == [retuning] and listed(town.pau, "far").is_empty()
  })
}

test "other homes' changes neither fill a page nor give it a next" with scenarios {
  with_homes((town, admin) => {
    ids = ["east", "farm", "west"].map(name => propose(admin, restart(name)))
    page = town.ona.get("/routers/farm/changes?limit=1")
    expect ids_in(page) == [ids[1]] and page.json_at("next") == "null"
  })
}

test "a router's list of changes is refused just as the router is" with scenarios {
  with_homes((town, admin) => {
    id = propose(admin, restart("farm"))
    for by in [town.ona, town.vera] { expect listed(by, "farm") == [id] }

    refusals = [
      (town.pau, "farm", 404),
      (anonymous(), "farm", 401),
      (town.router("farm"), "farm", 401),
      (town.ona, "unknown", 404),
      (town.vera, "unknown", 404),
      (town.vera, "Not_A_Name", 404),
    ]
    for (by, name, status) in refusals {
      reply = by.get("/routers/{name}/changes")
      expect reply.status() == status and reply.body == by.get("/routers/{name}").body
    }
  })
}

test "what an owner may see passes on with the router" with scenarios {
  with_homes((town, admin) => {
    id = propose(admin, restart("farm"))
    give(town, "farm", "pau")
    expect listed(town.pau, "farm") == [id]
    expect town.ona.get("/routers/farm/changes").status() == 404
    expect can_read(town.pau, id) and not can_read(town.ona, id)
  })
}

test "a home that loses its backup after the release sees the restart from then on" with scenarios {
  with_homes((town, admin) => {
    id = propose(admin, restart("east"))
    _ = town.run_until(10, 12)
    town.unlink("west", "far")
    expect listed(town.pau, "far") == [id] and can_read(town.pau, id)

    // A review would recall it, but looking isn't one.
    expect town.status(id) == "released"

    for (minute, status) in [(13, "recalled"), (20, "recalled"), (27, "waiting")] {
      _ = town.run_until(10, minute, "skipped")
      expect town.status(id) == status and listed(town.pau, "far") == [id]
    }
  })
}

test "a home that regains its backup sees the restart while it's in the steps" with scenarios {
  with_homes((town, admin) => {
    town.unlink("west", "far")
    id = propose(admin, restart("east"))
    _ = town.approve(id, ["far"])
    _ = town.run_until(10, 6)
    town.links.push(("west", "far"))
    _ = town.run_until(10, 9)
    expect town.show(id).json_at("impact.order") == `["east"]`
    expect listed(town.pau, "far") == [id]
  })
}

test "a retune is on each end's list, even if that keeps its route" with scenarios {
  with_homes((town, admin) => {
    id = propose(admin, retune("east", "far"))
    expect town.show(id).json_at("impact.other_households") == "[]"
    expect listed(town.pau, "far") == [id]
  })
}

test "an owner may read a change, but not propose, approve or cancel one" with scenarios {
  with_homes((town, admin) => {
    id = propose(admin, restart("farm"))
    expect can_read(town.ona, id) and not can_read(town.ona, "unknown")
    for by in [anonymous(), town.router("farm")] { expect by.get("/changes/{id}").status() == 401 }

    expect town.ona.get("/changes").status() == 403
    expect town.ona.post("/changes", proposal(restart("farm"))).status() == 403
    expect town.ona.post("/changes/{id}/cancel", "").status() == 403
    expect town.ona.post("/changes/{id}/approve", `{"households":[]}`).status() == 403
  })
}

test "an owner sees which other routers are cut off, but not where they are" with scenarios {
  with_homes((town, admin) => {
    id = propose(admin, restart("tower"))
    details = town.pau.get("/changes/{id}")
    expect routers_at(details, "impact.other_households") == "far farm east mill west"
    expect details.json_at("impact.other_households.0")
      == `{"router":"far","household":"Can far","address":"Carrer far, 1"}`
    expect details.json_at("impact.other_households.1")
      == `{"router":"farm","household":null,"address":null}`
    expect details.json_at("impact.might_need_visit")
      == `[{"router":"tower","household":null,"address":null}]`
  })
}

test "a change that's canceled early concerns only the routers that were to act" with scenarios {
  with_homes((town, admin) => {
    give(town, "farm", "pau")
    id = propose(admin, restart("mill"))
    expect can_read(town.pau, id)
    _ = admin.post("/changes/{id}/cancel", "")
    expect can_read(town.ona, id) and not can_read(town.pau, id)
  })
}

test "a change that's over doesn't concern a home that depends on its router later" with scenarios {
  with_homes((town, admin) => {
    id = propose(admin, restart("east"))
    _ = town.run_until(10, 27)
    town.unlink("west", "far")
    expect town.status(id) == "done" and not can_read(town.pau, id)
  })
}

// A plain reading of NOTES.md, from what a volunteer is shown.
fn concerned_by(town: Village, id: Str, is_open: Bool) -> Set<Text> {
  shown = town.show(id)
  details = json.parse(shown.body)
  action = details.at("proposal").at("action")
  var routers = Set<Text>()
  routers.add(action.at("router").text())
  if action.at("type").text() == "retune" {
    routers.extend(action.at("peers").decode<List<Text>>())
  }

  for step in details.at("steps").items() { routers.add(step.at("router").text()) }
  if is_open {
    impact = town.preview(shown.json_at("proposal.action"))
    routers.extend(json.decode<List<Text>>(impact.json_at("order")))
  }

  routers
}

// What a volunteer is shown, less the household and address of each router but these.
fn details_for(town: Village, id: Str, own: [Text]) -> Text {
  var body = town.show(id).body
  for name in town.devices.keys().filter(each => not own.has(each)) {
    for secret in ["Can {name}", "Carrer {name}, 1"] {
      body = body.replace(json.quote(secret), "null")
    }
  }

  body
}

fn check_who_sees_what(town: Village) {
  open = ids_in(town.vera.get("/changes?open=true"))
  concerned =
    Map.of(ids_in(town.vera.get("/changes")), id => { (id, concerned_by(town, id, open.has(id))) })

  for name, _ in town.devices {
    expect listed(town.vera, name) == open.filter(id => concerned[id].has(name))
  }

  for owner in [town.ona, town.pau] {
    own = town.devices.keys().filter(name => owner.get("/routers/{name}").status() == 200)
    for id, routers in concerned {
      if own.any(name => routers.has(name)) {
        expect owner.get("/changes/{id}").body == details_for(town, id, own)
      } else {
        expect not can_read(owner, id)
      }
    }
  }
}

test "who sees what matches a plain reading, as links, owners and changes come and go"
    with scenarios {
  set_time_limit(5m)
  with_homes((town, admin) => {
    var rng = random.new(each(1..5))
    names = town.devices.keys()
    possible = town.links + [("mill", "ghost-1"), ("far", "ghost-2"), ("farm", "far")]
    _ = admin.post("/rollouts", rollout_of(["mill", "east", "west"]))
    for round in 1..=16 {
      (near, far) = possible[rng.below(possible.size)]
      if town.links.has((near, far)) {
        town.links.retain(link => link != (near, far))
      } else {
        town.links.push((near, far))
      }

      name = names[rng.below(names.size)]
      ids = ids_in(admin.get("/changes"))
      match rng.below(7) {
        0 => _ = propose(admin, restart(name))
        1 => if name != near { _ = propose(admin, retune(name, near)) }
        2 => _ = admin.post("/changes/{ids[rng.below(ids.size)]}/cancel", "")
        3 => give(town, name, if rng.below(2) == 0 { "ona" } else { "pau" })
        4 => town.switched_off = Set.of([name])
        else => for id in ids { _ = town.approve(id, names) }
      }

      _ = town.run_until(10, 5 + 3 * round)
      check_who_sees_what(town)
    }
  })
}
