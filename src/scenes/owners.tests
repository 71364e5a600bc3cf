// What becomes of a router's hours as it changes hands.
import json
import random
import server/scenarios { kill, start }
import ./village { log_in, restart, set_role, today_at, with_links }

test "a router comes back with its owner's hours, and its restart moves" with scenarios {
  with_links([("tower", "farm")], town => {
    _ = set_role(log_in("admin"), "pau", "coordinator")
    _ = town.ona.put("/routers/farm/hours", `{"hours":[2,3,4]}`)
    expect town.pau.patch("/routers/farm", `{"owner":"pau"}`).json_at("hours") == "[2,3,4]"
    _ = town.pau.put("/routers/farm/hours", `{"hours":[12]}`)
    id = town.propose(restart("farm"))
    expect town.show(id).text_at("switch_at") == today_at(12, 0)

    kill()
    start([])
    expect town.pau.patch("/routers/farm", `{"owner":"ona"}`).json_at("hours") == "[2,3,4]"
    town.pass_minutes(2)
    expect town.show(id).text_at("switch_at") == "2027-03-02T01:00:00.000Z"
    expect town.pau.patch("/routers/farm", `{"owner":"pau"}`).json_at("hours") == "[12]"
  })
}

test "owners find the hours that they left, whoever has had the router since" with scenarios {
  with_links([("tower", "farm")], town => {
    people = [town.ona, town.pau, town.cora, town.vera]
    var rng = random.new(each(1..9)), owner = town.ona
    var last_seen = Map<Text, Text>()
    last_seen["ona"] = json.encode(List.filled_by(24, hour => hour))
    for _ in 0..60 {
      if rng.below(3) == 0 {
        last_seen[owner.name] = "[{rng.below(24)}]"
        _ = owner.put("/routers/farm/hours", `{"hours":` + last_seen[owner.name] + "}")
      } else {
        inherited = last_seen[owner.name]
        owner = people[rng.below(people.size)]
        _ = town.cora.patch("/routers/farm", json.object().put("owner", owner.name).finish())
        if not last_seen.has(owner.name) { last_seen[owner.name] = inherited }
      }

      expect owner.get("/routers/farm").json_at("hours") == last_seen[owner.name]
    }
  })
}
