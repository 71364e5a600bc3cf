// Plays whole changes through on random networks. Routers obey their instructions, lose some
// check-ins, and can't check in at all while they're offline. Each switch is judged by who really
// loses their route.
import json
import random
import time
import server/scenarios { wait }
import ./valley { Valley }
import ./village { Village, now, restart, retune, routers_at, time_at, with_links, with_village }

// A restart of `router`, or a retune of its link to `peer`.
pub data Job {
  router: Text,
  peer: Text?,
  downtime: Duration = 2m,
  approved: List<Text> = [],
  acknowledged: Set<(Text, Moment)> = Set(),
  applied_by: Set<Text> = Set(),
}

fn Job.actors(self) -> Set<Text> { Set.of([@router, @peer else @router]) }

fn Job.action(self) -> Text {
  if @peer is some(peer) { retune(@router, peer) } else { restart(@router) }
}

pub data Rehearsal {
  town: Village,
  valley: Valley,
  rng: random.Rng,
  jobs: Map<Text, Job> = Map(),
  go_aheads: Map<Text, (Text, Moment)> = Map(),  // the change and time in a router's latest reply
  made: Map<Text, Moment> = Map(),
  check_ins: List<(Text, Moment)> = [],
  clear_rounds: Int = 0,  // how many more rounds lose no check-in
}

fn Rehearsal.new(take town: Village, seed: Int) -> Rehearsal {
  var rng = random.new(seed)
  for name in ["barn", "school", "hermitage"] {
    others = town.devices.keys()
    neighbors = List.filled_by(1 + rng.below(2), _ => others[rng.below(others.size)][..])
    town.add_router(name, "pau", neighbors)
  }

  Rehearsal { valley: Valley { routers: town.devices.keys(), links: town.links }, town, rng }
}

// On the town's own links, and with no check-in lost.
pub fn Rehearsal.without_losses(take town: Village) -> Rehearsal {
  valley = Valley { routers: town.devices.keys(), links: town.links }
  Rehearsal { valley, town, rng: random.new(0), clear_rounds: Int.max_value() }
}

// Puts one or two unregistered relays in the middle of some of the links.
fn Rehearsal.add_ghosts(edit self) {
  for (near, far) in replace(edit @valley.links, []) {
    var last = near
    for number in 0..[0, 0, 1, 2][@rng.below(4)] {
      ghost = "ghost-{near}-{far}-{number}"
      @valley.links.push((last, ghost))
      last = ghost
    }

    @valley.links.push((last, far))
  }

  @clear_rounds = 1
  @pass_minute()
}

pub fn Rehearsal.propose(edit self, take job: Job) {
  id = @town.propose(job.action())
  @jobs[id] = job
  @approve(id)
}

fn Rehearsal.propose_at_random(edit self) {
  (router, peer) = @valley.links[@rng.below(@valley.links.size)]
  is_restart = @rng.below(2) == 0
  @propose(Job { router, peer: if is_restart { none } else { peer } })
}

fn Rehearsal.approve(edit self, id: Str) {
  listed = routers_at(@town.show(id), "impact.other_households")
  @jobs[id].approved = listed.words().map(name => "{name}")
  expect @town.approve(id, @jobs[id].approved).status() == 200
}

fn Rehearsal.approve_what_waits(edit self) {
  for id in @jobs.keys() {
    if @town.show(id).json_at("waiting_for").contains("approval") { @approve(id) }
  }
}

fn Rehearsal.check_in(edit self, name: Str) {
  reply = @town.check_in(name)
  @check_ins.push((name, now()))
  _ = @go_aheads.swap_remove(name)
  for at in 0..reply.int_at("instructions.size") {
    id = reply.text_at("instructions.{at}.change")
    order = reply.text_at("instructions.{at}.order")
    switch_at = time_at(reply, "instructions.{at}.switch_at")
    expect reply.json_at("instructions.{at}.action") == @jobs[id].action()
    if order == "go" {
      expect not @go_aheads.has(name)
      expect @jobs[id].actors().all(actor => @valley.accepts(actor, switch_at))
      @go_aheads[name] = (id, switch_at)
    }

    if order == "report" {
      outcome = if @jobs[id].applied_by.has(name) { "applied" } else { "skipped" }
      expect @town.report(name, id, outcome, time.format(switch_at)).status() == 204
    }

    if order == "acknowledge" {
      expect @town.acknowledge(name, reply, at).status() == 204
      @jobs[id].acknowledged.add((name, switch_at))
    }
  }
}

fn Rehearsal.act(edit self, name: Str, id: Str, switch_at: Moment) {
  edit job = @jobs[id]
  were_online = @valley.online(switch_at)
  if job.peer is some(peer) {
    @valley.break_link((job.router, peer), switch_at + job.downtime)
  } else {
    expect @valley.left_without_backup(name, switch_at) == []
    @valley.restart(name, switch_at + job.downtime)
  }

  for actor in job.actors() { expect job.acknowledged.has((actor, switch_at)) }
  for loser in were_online.difference(@valley.online(switch_at)) {
    expect job.acknowledged.has((loser, switch_at))
    expect loser == job.router or job.approved.has(loser)
    expect @valley.accepts(loser, switch_at)
  }

  expect job.actors().has(name)
  job.applied_by.add(name)
  expect @made.get_or_insert(id, switch_at) == switch_at
}

fn Rehearsal.pass_minute(edit self) {
  wait(1m)
  for name in @go_aheads.keys() {
    if @go_aheads.get(name) is some((id, switch_at)) and switch_at <= now() {
      @act(name, id, switch_at)
      _ = @go_aheads.swap_remove(name)
    }
  }

  @town.links = @valley.working_links(now())
  var callers = @valley.online(now()).keys()
  @rng.shuffle(edit callers)
  for name in callers {
    if @clear_rounds > 0 or @rng.below(10) > 0 { @check_in(name) }
  }

  @clear_rounds -= 1
}

pub fn Rehearsal.pass_until(edit self, end: Moment) {
  while now() < end { @pass_minute() }
}

// Fails a link or a router, builds a link, or changes an owner's hours.
//
// It takes one round of check-ins for the service to learn of that, and another to withdraw a
// go-ahead. No service could do without them, so both come before the next switch, and aren't lost.
fn Rehearsal.stir(edit self) {
  next_switch = now().round_up(15m)
  if next_switch - now() <= 2m { return }
  @clear_rounds = 2

  repaired_at = next_switch + 15m * @rng.below(3) + 1m
  router = @valley.routers[@rng.below(@valley.routers.size)]
  match @rng.below(4) {
    0 => @valley.break_link(@valley.links[@rng.below(@valley.links.size)], repaired_at)
    1 => @valley.switch_off(router, repaired_at)
    2 => {
      other = @valley.routers[@rng.below(@valley.routers.size)]
      if other != router and not @valley.links.has((other, router)) {
        @valley.links.push((router, other))
      }
    }
    else => {
      hours = List.filled_by(24, hour => hour).filter(_ => @rng.below(2) == 0)
      @set_hours(router, hours)
    }
  }
}

fn Rehearsal.set_hours(edit self, router: Str, take hours: List<Int>) {
  owner = if router == "farm" { @town.ona } else { @town.pau }
  body = json.object().put("hours", hours).finish()
  expect owner.put("/routers/{router}/hours", body).status() == 200
  @valley.hours[router] = hours
}

// A change isn't tried again if an actor was away for the whole time in which it's asked to report.
fn Rehearsal.is_settled(self, id: Str) -> Bool {
  if @made.has(id) { return true }
  shown = @town.show(id)
  if not ["recalled", "unconfirmed"].has(shown.text_at("status")) { return false }
  switch_at = time_at(shown, "switch_at")
  heard = @check_ins.filter(((_, at)) => switch_at <= at < switch_at + 10m).map(((name, _)) => name)
  now() >= switch_at + 10m and @jobs[id].actors().any(actor => not heard.has(actor))
}

fn Rehearsal.expect_made_in_turn(self) {
  times = @made.values().sorted()
  for at in 1..times.size { expect times[at] - times[at - 1] >= 15m }
}

test "every change is made, one at a time, and takes nobody offline unannounced" with scenarios {
  set_time_limit(5m)
  with_village(town => {
    var rehearsal = Rehearsal(town, each(1, 2, 3, 4))
    for _ in 0..4 { rehearsal.propose_at_random() }
    for _ in 0..120 { rehearsal.pass_minute() }
    expect rehearsal.made.size == rehearsal.jobs.size
    rehearsal.expect_made_in_turn()
  })
}

test "nobody is wronged while backups fail or stay down, and links and hours change"
    with scenarios {
  set_time_limit(5m)
  with_village(town => {
    var rehearsal = Rehearsal(town, each(1..9))

    // East is still down when the time comes for its only backup.
    rehearsal.propose(Job { router: "east", peer: none, downtime: 35m })
    rehearsal.propose(Job { router: "west", peer: none })
    for minute in 1..=120 {
      rehearsal.pass_minute()
      if minute % 20 == 0 { rehearsal.propose_at_random() }
      if minute % 40 == 0 { rehearsal.approve_what_waits() }

      // Trouble matters most once a go-ahead is out.
      odds = if rehearsal.go_aheads.is_empty() { 10 } else { 2 }
      if rehearsal.rng.below(odds) == 0 { rehearsal.stir() }
    }

    // Once the trouble has passed, no change is left stuck. One may keep a time that's up to a day
    // ahead, which it got while the hours were narrow.
    for router in town.devices.keys() {
      rehearsal.set_hours(router, List.filled_by(24, hour => hour))
    }

    for _ in 0..24 * 6 {
      if rehearsal.jobs.all((id, _) => rehearsal.is_settled(id)) { break }
      rehearsal.approve_what_waits()
      for _ in 0..10 { rehearsal.pass_minute() }
    }

    for id, _ in rehearsal.jobs { expect rehearsal.is_settled(id) }
    rehearsal.expect_made_in_turn()
  })
}

// Each restart takes up to `max_minutes`, and none may be left stuck.
fn Rehearsal.restart_every_router(edit self, max_minutes: Int) {
  var routers = copy @valley.routers
  @rng.shuffle(edit routers)
  for router in routers {
    downtime = 1m + 1m * @rng.below(max_minutes)
    @propose(Job { router, peer: none, downtime })
  }

  for _ in 0..24 * 20 {
    if @jobs.all((id, _) => @is_settled(id)) { break }
    @approve_what_waits()
    for _ in 0..3 { @pass_minute() }
  }

  for id, _ in @jobs { expect @is_settled(id) }
}

test "backups never restart together, however long a restart takes" with scenarios {
  set_time_limit(5m)
  with_village(town => {
    var rehearsal = Rehearsal(town, each(1..5))
    rehearsal.restart_every_router(max_minutes: 70)
  })
}

test "every restart is made, and wrongs nobody, wherever relays are unregistered" with scenarios {
  set_time_limit(5m)
  with_village(town => {
    var rehearsal = Rehearsal(town, each(1..9))
    rehearsal.add_ghosts()
    rehearsal.restart_every_router(max_minutes: each(3, 70))
  })
}

test "a restart waits for its backup route, however many of that route's routers are restarting"
    with scenarios {
  set_time_limit(5m)
  var rng = random.new(each(0..12))
  var route: List<Text> = ["tower"], relays = List<Text>()
  for number in 0..2 + rng.below(3) {
    relays.push("e{number}")
    route.push("e{number}")
    for ghost in 0..[0, 1, 1, 2][rng.below(4)] { route.push("ghost-{number}-{ghost}") }
  }

  route.extend(["farm", "west", "tower"])
  rng.shuffle(edit relays)
  with_links(List.filled_by(route.size - 1, at => (route[at][..], route[at + 1][..])), town => {
    var rehearsal = Rehearsal.without_losses(town)
    rehearsal.pass_minute()
    for router in relays + ["west"] {
      rehearsal.propose(Job { router, peer: none, downtime: 100m })
    }

    for _ in 0..20 {
      rehearsal.approve_what_waits()
      for _ in 0..5 { rehearsal.pass_minute() }
    }

    down = rehearsal.valley.restarting_until.keys().sorted()
    expect town.preview(restart("west")).json_at("restarting_backups") == json.encode(down)
  })
}

// Returns the rollout's id. It's approved for its own list.
pub fn Rehearsal.roll_out(
  edit self,
  routers: List<Text>,
  wave_size: Int,
  downtime: Duration,
) -> Text {
  id = @town.roll_out(routers, wave_size)
  approved = routers_at(@town.watch(id), "other_households").words().map(name => "{name}")
  expect @town.approve_rollout(id, approved).status() == 200
  for router in routers {
    @jobs[@town.restart_in(id, router)] = Job { router, peer: none, downtime, approved }
  }

  id
}

// One restart in four takes up to `max_minutes`.
fn Rehearsal.roll_out_to_every_router(edit self, max_minutes: Int) -> Text {
  id = @roll_out(copy @valley.routers, 2 + @rng.below(3), 2m)
  for router in copy @valley.routers {
    if @rng.below(4) > 0 { continue }
    downtime = 1m + 1m * @rng.below(max_minutes)
    @jobs[@town.restart_in(id, router)].downtime = downtime
  }

  id
}

// No restart follows one that outlasted its slot, unless there was a resume between them.
fn Rehearsal.expect_halts(self, resumes: [Moment]) {
  for id, began in @made {
    if @jobs[id].downtime <= 10m { continue }
    for later in @made.values().filter(other => other > began) {
      expect resumes.any(resume => began < resume < later)
    }
  }
}

// Its coordinator looks in every 40 minutes.
fn Rehearsal.see_rollout_through(edit self, id: Str, is_stirred: Bool) {
  var resumes = List<Moment>()
  for round in 0..50 {
    if round == 3 {
      for router in copy @valley.routers { @set_hours(router, List.filled_by(24, hour => hour)) }
    }

    for _ in 0..40 {
      @pass_minute()
      if is_stirred and round < 3 and @rng.below(if @go_aheads.is_empty() { 20 } else { 3 }) == 0 {
        @stir()
      }
    }

    if @town.watch(id).text_at("status") == "finished" { break }
    @approve_what_waits()
    if @town.cora.post("/rollouts/{id}/resume", "").status() == 200 { resumes.push(now()) }
  }

  expect @town.watch(id).text_at("status") == "finished"
  for job, _ in @jobs { expect @is_settled(job) }
  @expect_halts(resumes)
}

test "a rollout wrongs nobody, and halts whenever a restart outlasts its slot" with scenarios {
  set_time_limit(10m)
  with_village(town => {
    var rehearsal = Rehearsal(town, each(1..5))
    has_ghosts = each(false, true)
    if has_ghosts { rehearsal.add_ghosts() }
    id = rehearsal.roll_out_to_every_router(max_minutes: 70)
    rehearsal.see_rollout_through(id, is_stirred: false)
    expect has_ghosts or Set.of(rehearsal.made.values()).size < rehearsal.made.size
  })
}

test "a rollout wrongs nobody while backups fail, and links and hours change" with scenarios {
  set_time_limit(10m)
  with_village(town => {
    var rehearsal = Rehearsal(town, each(1..7))
    id = rehearsal.roll_out_to_every_router(max_minutes: 5)
    rehearsal.see_rollout_through(id, is_stirred: true)
  })
}

test "whenever a restarted router dies within the half hour, its rollout stops, and only once"
    with scenarios {
  set_time_limit(10m)
  with_village(town => {
    var rehearsal = Rehearsal(town, each(1..5))
    rehearsal.clear_rounds = 1_000
    id = rehearsal.roll_out_to_every_router(max_minutes: 1)
    for _ in 0..each(20, 35) { rehearsal.pass_minute() }

    (last, began) = rehearsal.made.map((job, at) => (job, at)).last() else panic("it has begun")
    victim = "{rehearsal.jobs[last].router}"
    rehearsal.pass_until(began + each(7m, 11m, 17m, 23m))
    died = now()
    rehearsal.valley.switch_off(victim, died + 24h)

    // It takes five minutes to fall silent, one to be reviewed, and one to withdraw a go-ahead.
    rehearsal.pass_until(began + 31m)
    expect rehearsal.made.values().all(at => at < died + 7m)
    expect town.vera.get("/visits").body.contains(`"name":"` + victim + `"`)
    expect town.watch(id).json_at("halted_by").contains(victim)

    expect town.cora.post("/rollouts/{id}/resume", "").status() == 200
    rehearsal.pass_until(began + 75m)
    expect not town.watch(id).json_at("halted_by").contains(victim)
  })
}
