// Rehearses ordinary changes on random networks.
import json
import random
import server/scenarios
import ./rehearsal { Job, Rehearsal }
import ./village { restart, with_links, with_village }

fn Rehearsal.propose_at_random(edit self) {
  (router, peer) = @valley.links[@rng.below(@valley.links.size)]
  is_restart = @rng.below(2) == 0
  @propose(Job { router, peer: if is_restart { none } else { peer } })
}

fn Rehearsal.expect_made_in_turn(self) {
  times = @made.values().sorted()
  for at in 1..times.size { expect times[at] - times[at - 1] >= 15m }
}

test "every change is made, one at a time, and takes nobody offline unannounced" with scenarios {
  set_time_limit(5m)
  with_village(town => {
    var rehearsal = Rehearsal(town, each(1, 2, 3, 4))
    for _ in 0..4 { rehearsal.propose_at_random() }
    for _ in 0..120 { rehearsal.pass_minute() }
    expect rehearsal.made.size == rehearsal.jobs.size
    rehearsal.expect_made_in_turn()
  })
}

test "nobody is wronged while backups fail or stay down, and links and hours change"
    with scenarios {
  set_time_limit(5m)
  with_village(town => {
    var rehearsal = Rehearsal(town, each(1..9))

    // East is still down when the time comes for its only backup.
    rehearsal.propose(Job { router: "east", peer: none, downtime: 35m })
    rehearsal.propose(Job { router: "west", peer: none })
    for minute in 1..=120 {
      rehearsal.pass_minute()
      if minute % 20 == 0 { rehearsal.propose_at_random() }
      if minute % 40 == 0 { rehearsal.approve_what_waits() }

      // Trouble matters most once a go-ahead is out.
      odds = if rehearsal.go_aheads.is_empty() { 10 } else { 2 }
      if rehearsal.rng.below(odds) == 0 { rehearsal.stir() }
    }

    // Once the trouble has passed, no change is left stuck. One may keep a time that's up to a day
    // ahead, which it got while the hours were narrow.
    for router in town.devices.keys() {
      rehearsal.set_hours(router, List.filled_by(24, hour => hour))
    }

    for _ in 0..24 * 6 {
      if rehearsal.jobs.all((id, _) => rehearsal.is_settled(id)) { break }
      rehearsal.approve_what_waits()
      for _ in 0..10 { rehearsal.pass_minute() }
    }

    for id, _ in rehearsal.jobs { expect rehearsal.is_settled(id) }
    rehearsal.expect_made_in_turn()
  })
}

// Each restart takes up to `max_minutes`, and none may be left stuck.
fn Rehearsal.restart_every_router(edit self, max_minutes: Int) {
  var routers = copy @valley.routers
  @rng.shuffle(edit routers)
  for router in routers {
    downtime = 1m + 1m * @rng.below(max_minutes)
    @propose(Job { router, peer: none, downtime })
  }

  for _ in 0..24 * 20 {
    if @jobs.all((id, _) => @is_settled(id)) { break }
    @approve_what_waits()
    for _ in 0..3 { @pass_minute() }
  }

  for id, _ in @jobs { expect @is_settled(id) }
}

test "backups never restart together, however long a restart takes" with scenarios {
  set_time_limit(5m)
  with_village(town => {
    var rehearsal = Rehearsal(town, each(1..5))
    rehearsal.restart_every_router(max_minutes: 70)
  })
}

test "every restart is made, and wrongs nobody, wherever relays are unregistered" with scenarios {
  set_time_limit(5m)
  with_village(town => {
    var rehearsal = Rehearsal(town, each(1..9))
    rehearsal.add_ghosts()
    rehearsal.restart_every_router(max_minutes: each(3, 70))
  })
}

test "a restart waits for its backup route, however many of that route's routers are restarting"
    with scenarios {
  set_time_limit(5m)
  var rng = random.new(each(0..12))
  var route: List<Text> = ["tower"], relays = List<Text>()
  for number in 0..2 + rng.below(3) {
    relays.push("e{number}")
    route.push("e{number}")
    for ghost in 0..[0, 1, 1, 2][rng.below(4)] { route.push("ghost-{number}-{ghost}") }
  }

  route.extend(["farm", "west", "tower"])
  rng.shuffle(edit relays)
  with_links(List.filled_by(route.size - 1, at => (route[at][..], route[at + 1][..])), town => {
    var rehearsal = Rehearsal.without_losses(town)
    rehearsal.pass_minute()
    for router in relays + ["west"] {
      rehearsal.propose(Job { router, peer: none, downtime: 100m })
    }

    for _ in 0..20 {
      rehearsal.approve_what_waits()
      for _ in 0..5 { rehearsal.pass_minute() }
    }

    down = rehearsal.valley.restarting_until.keys().sorted()
    expect town.preview(restart("west")).json_at("restarting_backups") == json.encode(down)
  })
}
