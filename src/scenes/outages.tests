// What a passing outage does to a rollout's waves.
import random
import time
import server/scenarios { kill, start, wait }
import ../samples { monday }
import ./rehearsal { Job, Rehearsal }
import ./valley { Valley }
import ./village { Village, now, restart, routers_at, star, with_links_at_five_past }

fn sizes(waves: [(Moment, List<Text>)]) -> List<Int> { waves.map(wave => Int(wave.1.size)) }

// Hub is behind the tower, and farm and 40 homes are behind hub. The scene is given all but farm.
fn with_hub(scene: fn(edit Village, List<Text>)) {
  homes = List.filled_by(40, number => "h{number.zero_pad(2)}")
  links: List<(Str, Str)> = [("tower", "hub"), ("hub", "farm")]
  with_links_at_five_past(links + homes.map(home => ("hub", home[..])), town => {
    scene(edit town, homes + ["hub", "tower"])
  })
}

const tonight = monday + 17h  // 03:00

test "a relay that's missing for a minute doesn't scatter a rollout" with scenarios {
  set_time_limit(5m)
  with_hub((town, routers) => {
    _ = town.ona.put("/routers/farm/hours", `{"hours":[3]}`)
    wait(30s)  // Its reviews then come between the rounds of check-ins.
    id = town.roll_out(routers)
    listed = routers_at(town.watch(id), "other_households").words().map(name => "{name}")
    _ = town.approve_rollout(id, listed)
    expect town.waves(id).map(wave => wave.0)
      == [monday + 15m, monday + 30m, tonight, tonight + 15m]

    _ = town.run_until(10, 7)
    _ = town.links.remove(0)
    town.one_sided.push(("hub", "tower"))
    _ = town.run_until(10, 8)
    town.links.push(("tower", "hub"))
    town.one_sided.clear()
    _ = town.run_until(10, 20)

    waves = town.waves(id)
    expect sizes(waves) == [20, 20, 1, 1] and waves[1].0 <= monday + 1h
    expect waves[2..] == [(tonight, ["hub"]), (tonight + 15m, ["tower"])]
    expect town.show(town.propose(restart("farm"))).text_at("switch_at")
      == time.format(tonight + 30m)
    expect routers_at(town.show(town.restart_in(id, "h39")), "steps") == "h39"
  })
}

test "an ordinary restart of a relay doesn't scatter a rollout" with scenarios {
  set_time_limit(5m)
  with_hub((town, routers) => {
    var rehearsal = Rehearsal.without_losses(town)
    rehearsal.propose(Job { router: "hub", peer: none })
    id = rehearsal.roll_out(routers, 20, 2m)
    expect town.waves(id).map(wave => wave.0 - monday) == [30m, 45m, 60m, 75m]

    rehearsal.pass_until(monday + 28m)
    waves = town.waves(id)
    expect sizes(waves) == [20, 20, 1, 1] and waves[3].0 <= monday + 105m
  })
}

fn on_grid(column: Int, row: Int) -> Text {
  if column == 0 and row == 0 { "tower" } else { "g{column}{row}" }
}

test "the outages of a rollout's own waves don't scatter it" with scenarios {
  set_time_limit(5m)
  var links = List<(Text, Text)>()
  for line in 0..6 {
    for step in 0..5 {
      links.push((on_grid(line, step), on_grid(line, step + 1)))
      links.push((on_grid(step, line), on_grid(step + 1, line)))
    }
  }

  with_links_at_five_past(links.map(link => (link.0[..], link.1[..])), town => {
    var rehearsal = Rehearsal.without_losses(town)
    id = rehearsal.roll_out(town.devices.keys(), 20, 3m)
    expect sizes(town.waves(id)) == [11, 11, 7, 6, 1]

    rehearsal.pass_until(monday + 3h)
    expect town.watch(id).text_at("status") == "finished" and rehearsal.made.size == 36
    expect town.waves(id).size <= 6
  })
}

// Twelve routers, most of them with a backup. Nothing restarts before the night.
fn with_drawn_network(seed: Int, scene: fn(edit Village, edit random.Rng)) {
  var rng = random.new(seed)
  names = ["tower", "a", "b", "c", "d", "e", "f", "g", "h", "i", "j", "k"]
  var links = List<(Str, Str)>()
  for at in 1..names.size {
    for _ in 0..1 + rng.below(3) { links.push_unique((names[rng.below(at)], names[at])) }
  }

  with_links_at_five_past(links, town => {
    for name in names {
      hours = if rng.below(4) == 0 { "[4,5,6]" } else { "[2,3,4,5,6]" }
      expect town.pau.put("/routers/{name}/hours", `{"hours":` + hours + "}").status() == 200
    }

    scene(edit town, edit rng)
  })
}

// It's approved while every router is silent, so that its restarts can all become ready together.
fn Village.roll_out_to_all(self) -> Text {
  wait(5m)
  id = @roll_out(@devices.keys(), 4)
  expect @approve_rollout(id, @devices.keys()).status() == 200
  id
}

// The rollout is reviewed at the end of this minute.
fn Village.pass_minute_in(edit self, valley: Valley) {
  wait(30s)
  @links = valley.working_links(now())
  for name in valley.online(now()) { _ = @check_in(name) }
  wait(31s)
}

test "after any outage, a rollout has the times that a new one would get" with scenarios {
  set_time_limit(10m)
  with_drawn_network(each(0..30), (town, rng) => {
    var valley = Valley { routers: town.devices.keys(), links: town.links }
    id = town.roll_out_to_all()

    // It gets its times before the outage, or during it.
    if rng.below(2) == 0 { town.pass_minute_in(valley) }
    end = now() + 2m + 1m * rng.below(8)
    for _ in 0..=rng.below(3) {
      link = town.links[rng.below(town.links.size)]
      until = end - 1m * rng.below(2)
      if rng.below(3) == 0 {
        valley.switch_off(link.0, until)
      } else {
        valley.break_link(link, until)
      }
    }

    while now() < end + 4m { town.pass_minute_in(valley) }
    waves = town.waves(id)

    _ = town.vera.post("/rollouts/{id}/cancel", "")
    fresh = town.roll_out_to_all()
    town.pass_minute_in(valley)
    expect waves == town.waves(fresh)
  })
}

test "an outage that displaces nothing moves nothing up" with scenarios {
  with_links_at_five_past(star, town => {
    var rehearsal = Rehearsal.without_losses(town)
    id = rehearsal.roll_out(["a", "b", "c", "d"], 1, each(2m, 7m))
    _ = town.vera.post("/changes/{town.restart_in(id, "c")}/cancel", "")
    rehearsal.pass_until(monday + 35m)
    expect town.times(id) == "a 10:15, b 10:30, c none, d 11:00"
  })
}

test "a new link regroups a rollout, but restarting the service doesn't" with scenarios {
  with_links_at_five_past(village.from_tower(["a", "b", "c", "x", "y"]), town => {
    id = town.roll_out(["a", "b", "c"], 1)
    _ = town.vera.post("/changes/{town.restart_in(id, "b")}/cancel", "")
    _ = town.run_until(10, 10)
    expect town.times(id) == "a 10:15, b none, c 10:45"

    if each(false, true) {
      kill()
      start([])
    }

    _ = town.run_until(10, 12)
    expect town.times(id) == "a 10:15, b none, c 10:45"

    town.links.push(("x", "y"))
    _ = town.run_until(10, 15)
    expect town.times(id) == "a 10:15, b none, c 10:30"
  })
}

test "a link that flaps every minute doesn't keep a rollout from finishing" with scenarios {
  links = village.from_tower(["a", "b", "spare"]) + [("a", "farm"), ("b", "mas")]
  with_links_at_five_past(links, town => {
    wait(30s)
    id = town.roll_out(["a", "b", "tower"])
    _ = town.approve_rollout(id, town.devices.keys())
    usual = town.links
    for minute in 6..90 {
      town.links = usual + [("spare", if minute % 2 == 0 { "farm" } else { "mas" })]
      _ = town.run_until(10, minute)
    }

    expect town.statuses(id) == "done done done"
  })
}
