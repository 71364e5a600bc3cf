import server/scenarios { wait }
import ./village { Village, restart, retune, routers_at, with_village }

test "volunteers see who depends on each router" with scenarios {
  with_village(town => {
    expect routers_at(town.vera.get("/routers/east/dependents"), "dependents") == ""
    expect routers_at(town.vera.get("/routers/mill/dependents"), "dependents") == "farm"
    expect town.vera.get("/routers/mill/dependents").int_at("hops") == 2
    expect town.vera.get("/routers/castle/dependents").status() == 404
    expect town.ona.get("/routers/mill/dependents").status() == 403

    town.unlink("west", "mill")
    expect routers_at(town.vera.get("/routers/east/dependents"), "dependents") == "farm mill"
  })
}

test "a roof might need a visit if it acts while nobody can reach it" with scenarios {
  with_village(town => {
    covered = town.preview(retune("east", "mill"))
    expect routers_at(covered, "might_need_visit") == ""
    expect covered.json_at("order") == `["mill","east"]`

    exposed = town.preview(retune("mill", "farm"))
    expect routers_at(exposed, "might_need_visit") == "farm"
    expect exposed.text_at("other_households.0.address") == "Carrer farm, 1"
    expect routers_at(town.preview(restart("mill")), "might_need_visit") == "mill"
  })
}

test "silent routers are still listed, and are named as unreachable" with scenarios {
  with_village(town => {
    wait(6m)
    reply = town.preview(restart("tower"))
    expect reply.int_at("other_households.size") == 4 and reply.int_at("unreachable.size") == 5
  })
}

test "an action needs known routers, two ends and a real fallback" with scenarios {
  with_village(town => {
    expect town.preview(retune("mill", "castle")).text_at("error") == "unknown_router"
    expect town.preview(retune("mill", "mill")).status() == 400
    expect town.preview(retune("mill", "farm").replace(`["farm"]`, "[]")).status() == 400
    expect town.preview(retune("mill", "farm").replace("5180", "5500")).status() == 400
  })
}

test "a router whose key is replaced counts just as a silent one, until it checks in"
    with scenarios {
  with_village(town => {
    // Only the barn's own report says that it depends on the farm.
    town.add_router("barn", "ona", [])
    town.links.extend([("farm", "stranger"), ("stranger", "barn")])
    town.pass_minutes(1)
    usual = every_preview(town)

    name = each(town.devices.keys())
    town.devices[name] = village.device(town.cora.post("/routers/{name}/key", ""))
    at_once = every_preview(town)
    town.switched_off.add(name)
    town.pass_minutes(5)
    expect at_once == every_preview(town)

    _ = town.check_in(name)
    expect every_preview(town) == usual
  })
}

fn every_preview(town: Village) -> List<Text> {
  town.devices.keys().map(name => "{town.preview(restart(name)).body}")
}
