import server/scenarios { wait }
import ./village { restart, retune, routers_at, with_village }

test "volunteers see who depends on each router" with scenarios {
  with_village(town => {
    expect routers_at(town.vera.get("/routers/east/dependents"), "dependents") == ""
    expect routers_at(town.vera.get("/routers/mill/dependents"), "dependents") == "farm"
    expect town.vera.get("/routers/mill/dependents").int_at("hops") == 2
    expect town.vera.get("/routers/castle/dependents").status() == 404
    expect town.ona.get("/routers/mill/dependents").status() == 403

    town.unlink("west", "mill")
    expect routers_at(town.vera.get("/routers/east/dependents"), "dependents") == "farm mill"
  })
}

test "a roof might need a visit if it acts while nobody can reach it" with scenarios {
  with_village(town => {
    covered = town.preview(retune("east", "mill"))
    expect routers_at(covered, "might_need_visit") == ""
    expect covered.json_at("order") == `["mill","east"]`

    exposed = town.preview(retune("mill", "farm"))
    expect routers_at(exposed, "might_need_visit") == "farm"
    expect exposed.text_at("other_households.0.address") == "Carrer farm, 1"
    expect routers_at(town.preview(restart("mill")), "might_need_visit") == "mill"
  })
}

test "silent routers are still listed, and are named as unreachable" with scenarios {
  with_village(town => {
    wait(6m)
    reply = town.preview(restart("tower"))
    expect reply.int_at("other_households.size") == 4 and reply.int_at("unreachable.size") == 5
  })
}

test "an action needs known routers, two ends and a real fallback" with scenarios {
  with_village(town => {
    expect town.preview(retune("mill", "castle")).text_at("error") == "unknown_router"
    expect town.preview(retune("mill", "mill")).status() == 400
    expect town.preview(retune("mill", "farm").replace(`["farm"]`, "[]")).status() == 400
    expect town.preview(retune("mill", "farm").replace("5180", "5500")).status() == 400
  })
}
