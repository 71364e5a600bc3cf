// What a passing outage does to a rollout's waves.
import json
import time
import server/scenarios { wait }
import ../samples { monday }
import ./rehearsal { Job, Rehearsal }
import ./village { Village, restart, routers_at, with_links_at_five_past }

// The routers that have each time, soonest first.
fn Village.waves(self, rollout: Str) -> List<(Moment, List<Text>)> {
  var waves = Map<Moment, List<Text>>()
  shown = json.parse(@watch(rollout).body)
  for change in shown.at("changes").items() {
    switch_at = time.parse(change.at("switch_at").text()) else panic("it's a time")
    waves.get_or_insert(switch_at, []).push(change.at("proposal").at("action").at("router").text())
  }

  waves.keys().sorted().map(switch_at => (switch_at, waves[switch_at]))
}

fn sizes(waves: [(Moment, List<Text>)]) -> List<Int> { waves.map(wave => Int(wave.1.size)) }

// Hub is behind the tower, and farm and 40 homes are behind hub. The scene is given all but farm.
fn with_hub(scene: fn(edit Village, List<Text>)) {
  homes = List.filled_by(40, number => "h{number.zero_pad(2)}")
  links: List<(Str, Str)> = [("tower", "hub"), ("hub", "farm")]
  with_links_at_five_past(links + homes.map(home => ("hub", home[..])), town => {
    scene(edit town, homes + ["hub", "tower"])
  })
}

const tonight = monday + 17h  // 03:00

test "a relay that's missing for a minute doesn't scatter a rollout" with scenarios {
  set_time_limit(5m)
  with_hub((town, routers) => {
    _ = town.ona.put("/routers/farm/hours", `{"hours":[3]}`)
    wait(30s)  // Its reviews then come between the rounds of check-ins.
    id = town.roll_out(routers)
    listed = routers_at(town.watch(id), "other_households").words().map(name => "{name}")
    _ = town.approve_rollout(id, listed)
    expect town.waves(id).map(wave => wave.0)
      == [monday + 15m, monday + 30m, tonight, tonight + 15m]

    _ = town.run_until(10, 7)
    _ = town.links.remove(0)
    town.one_sided.push(("hub", "tower"))
    _ = town.run_until(10, 8)
    town.links.push(("tower", "hub"))
    town.one_sided.clear()
    _ = town.run_until(10, 20)

    waves = town.waves(id)
    expect sizes(waves) == [20, 20, 1, 1] and waves[1].0 <= monday + 1h
    expect waves[2..] == [(tonight, ["hub"]), (tonight + 15m, ["tower"])]
    expect town.show(town.propose(restart("farm"))).text_at("switch_at")
      == time.format(tonight + 30m)
    expect routers_at(town.show(town.restart_in(id, "h39")), "steps") == "h39"
  })
}

test "nor does an ordinary restart of the relay" with scenarios {
  set_time_limit(5m)
  with_hub((town, routers) => {
    var rehearsal = Rehearsal.without_losses(town)
    rehearsal.propose(Job { router: "hub", peer: none })
    id = rehearsal.roll_out(routers, 20, 2m)
    expect town.waves(id).map(wave => wave.0 - monday) == [30m, 45m, 60m, 75m]

    rehearsal.pass_until(monday + 28m)
    waves = town.waves(id)
    expect sizes(waves) == [20, 20, 1, 1] and waves[3].0 <= monday + 105m
  })
}

fn on_grid(column: Int, row: Int) -> Text {
  if column == 0 and row == 0 { "tower" } else { "g{column}{row}" }
}

test "nor do a rollout's own waves" with scenarios {
  set_time_limit(5m)
  var links = List<(Text, Text)>()
  for line in 0..6 {
    for step in 0..5 {
      links.push((on_grid(line, step), on_grid(line, step + 1)))
      links.push((on_grid(step, line), on_grid(step + 1, line)))
    }
  }

  with_links_at_five_past(links.map(link => (link.0[..], link.1[..])), town => {
    var rehearsal = Rehearsal.without_losses(town)
    id = rehearsal.roll_out(town.devices.keys(), 20, 3m)
    expect sizes(town.waves(id)) == [11, 11, 7, 6, 1]

    rehearsal.pass_until(monday + 3h)
    expect town.watch(id).text_at("status") == "finished" and rehearsal.made.size == 36
    expect town.waves(id).size <= 6
  })
}
