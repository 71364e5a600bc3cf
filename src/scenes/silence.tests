// Routers that fall silent after a change has been released.
import server/scenarios
import ./village { Village, restart, retune, retune_antenna, today_at, with_links }

// Runs until 10:28, for a switch at 10:30. The mill last checks in at 10:22.
fn release_and_lose_mill(edit town: Village, action: Str) -> Text {
  town.pass_minutes(15)
  id = town.propose(action)
  expect town.approve(id, ["farm", "mill"]).text_at("switch_at") == today_at(10, 30)
  town.pass_minutes(7)
  town.switched_off.add("mill")
  town.pass_minutes(4)
  expect town.orders("tower") == "go"
  expect town.orders("farm") == if action == restart("tower") { "wait" } else { "go" }
  town.pass_minutes(2)
  id
}

test "a retune is recalled if an end falls silent, and is tried again" with scenarios {
  with_links([("tower", "farm"), ("tower", "mill")], town => {
    id = release_and_lose_mill(edit town, retune_antenna("tower", ["farm", "mill"]))
    expect town.orders("tower") == "" and town.orders("farm") == ""
    expect town.status(id) == "recalled"

    town.pass_minutes(2)
    town.switched_off.clear()
    town.pass_minutes(1)
    for end in ["tower", "farm", "mill"] {
      expect town.report(end, id, "skipped", today_at(10, 30)).status() == 204
    }

    town.pass_minutes(11, answering: false)
    expect town.show(id).text_at("switch_at") == today_at(11, 0)
    expect town.orders("farm") == "acknowledge" and town.orders("mill") == "acknowledge"
    town.pass_until_released(id)
    expect town.orders("mill") == "go"
  })
}

test "silence recalls no restart, nor a retune whose ends are all heard" with scenarios {
  (relay, action) = each(("tower", restart("tower")), ("farm", retune("tower", "farm")))
  with_links([("tower", "farm"), (relay, "mill")], town => {
    id = release_and_lose_mill(edit town, action)
    expect town.orders("tower") == "go" and town.status(id) == "released"
  })
}
