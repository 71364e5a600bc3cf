// Proposing a rollout, and watching it.
import json
import tasks
import server/scenarios
import ./village { proposal, restart, rollout_of, routers_at, star, with_links }

test "a rollout gives each router an ordinary restart, and finishes with them" with scenarios {
  with_links(star, town => {
    made = town.vera.post("/rollouts", `{"reason":"firmware","routers":["b","a"]}`)
    expect made.status() == 201 and made.text_at("status") == "running"
    expect made.text_at("reason") == "firmware" and made.int_at("wave_size") == 20
    expect routers_at(made, "other_households") == ""
    expect made.json_at("changes") == town.vera.get("/changes").json_at("changes")

    id = made.text_at("id")
    expect town.show(town.restart_in(id, "a")).text_at("rollout") == id
    expect town.show(town.propose(restart("f"))).json_at("rollout") == "null"

    refused = town.vera.post("/rollouts", rollout_of(["c"]))
    expect refused.status() == 409 and refused.text_at("error") == "rollout_open"

    _ = town.run_until(10, 42)
    expect town.statuses(id) == "done done" and town.watch(id).text_at("status") == "finished"

    next = town.roll_out(["c"], 3)
    page = town.vera.get("/rollouts?limit=1")
    summary = json.object().put("id", next).put("reason", "firmware").put("wave_size", 3)
    expect page.json_at("rollouts.0") == summary.put("status", "running").finish()
    rest = town.vera.get("/rollouts?from={page.text_at("next")}")
    expect rest.text_at("rollouts.0.id") == id and rest.json_at("next") == "null"
    expect town.vera.get("/rollouts/{town.restart_in(id, "a")}").status() == 404
  })
}

test "a rollout that isn't valid gets 400, and makes no change" with scenarios {
  with_links(star, town => {
    if each(false, true) { _ = town.roll_out(["e"]) }
    _ = town.cora.delete("/routers/f/key")
    before = ["/changes", "/rollouts"].map(path => "{town.vera.get(path).body}")

    for body in [
      rollout_of([]),
      rollout_of(["a", "b", "a"]),
      rollout_of(["a"], 0),
      rollout_of(["a"], 51),
      `{"routers":["a"]}`,
      `{"reason":"firmware","routers":["a"],"wave_size":null}`,
    ] {
      expect town.vera.post("/rollouts", body).status() == 400
    }

    for other in ["f", "castle"] {
      refused = town.vera.post("/rollouts", rollout_of(["a", other]))
      expect refused.status() == 400 and refused.text_at("error") == "unknown_router"
    }

    expect ["/changes", "/rollouts"].map(path => "{town.vera.get(path).body}") == before
  })
}

test "a rollout's restarts don't count toward the open changes" with scenarios {
  with_links(star, town => {
    _ = town.roll_out(["a", "b"])
    for _ in 0..100 {
      expect town.vera.post("/changes", proposal(restart("f"))).status() == 201
    }

    expect town.vera.post("/changes", proposal(restart("f"))).status() == 409
  })
}

test "of two rollouts that are proposed at the same moment, one is accepted" with scenarios {
  with_links(star, town => {
    statuses = simulate(only: [], () => {
      tasks.map(["a", "b"], name => town.vera.post("/rollouts", rollout_of([name])).status())
    })

    expect statuses.sorted() == [201, 409] and town.vera.get("/changes").int_at("changes.size") == 1
  })
}

test "restarts get times farthest first, and then by name" with scenarios {
  with_links(star + [("f", "farm"), ("tower", "ghost"), ("ghost", "mas")], town => {
    id = town.roll_out(["b", "farm", "a", "mas"], 1)
    expect town.times(id) == "a 10:45, b 11:00, farm 10:30, mas 10:15"
  })
}
