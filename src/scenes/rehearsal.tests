// A harness that plays whole changes through. Routers obey their instructions, lose some check-ins,
// and can't check in at all while they're offline. Each switch is judged by who really loses their
// route.
import json
import random
import time
import server/scenarios { wait }
import ./valley { Valley }
import ./village { Village, now, restart, retune, routers_at, time_at }

// A restart of `router`, or a retune of its link to `peer`.
pub data Job {
  router: Text,
  peer: Text?,
  downtime: Duration = 2m,
  approved: List<Text> = [],
  acknowledged: Set<(Text, Moment)> = Set(),
  applied_by: Set<Text> = Set(),
}

fn Job.actors(self) -> Set<Text> { Set.of([@router, @peer else @router]) }

fn Job.action(self) -> Text {
  if @peer is some(peer) { retune(@router, peer) } else { restart(@router) }
}

pub data Rehearsal {
  town: Village,
  valley: Valley,
  rng: random.Rng,
  jobs: Map<Text, Job> = Map(),
  go_aheads: Map<Text, (Text, Moment)> = Map(),  // the change and time in a router's latest reply
  made: Map<Text, Moment> = Map(),
  check_ins: List<(Text, Moment)> = [],
  clear_rounds: Int = 0,  // how many more rounds lose no check-in
}

pub fn Rehearsal.new(take town: Village, seed: Int) -> Rehearsal {
  var rng = random.new(seed)
  for name in ["barn", "school", "hermitage"] {
    others = town.devices.keys()
    neighbors = List.filled_by(1 + rng.below(2), _ => others[rng.below(others.size)][..])
    town.add_router(name, "pau", neighbors)
  }

  Rehearsal { valley: Valley { routers: town.devices.keys(), links: town.links }, town, rng }
}

// On the town's own links, and with no check-in lost.
pub fn Rehearsal.without_losses(take town: Village) -> Rehearsal {
  valley = Valley { routers: town.devices.keys(), links: town.links }
  Rehearsal { valley, town, rng: random.new(0), clear_rounds: Int.max_value() }
}

// Puts one or two unregistered relays in the middle of some of the links.
pub fn Rehearsal.add_ghosts(edit self) {
  for (near, far) in replace(edit @valley.links, []) {
    var last = near
    for number in 0..[0, 0, 1, 2][@rng.below(4)] {
      ghost = "ghost-{near}-{far}-{number}"
      @valley.links.push((last, ghost))
      last = ghost
    }

    @valley.links.push((last, far))
  }

  @clear_rounds = 1
  @pass_minute()
}

pub fn Rehearsal.propose(edit self, take job: Job) {
  id = @town.propose(job.action())
  @jobs[id] = job
  @approve(id)
}

fn Rehearsal.approve(edit self, id: Str) {
  listed = routers_at(@town.show(id), "impact.other_households")
  @jobs[id].approved = listed.words().map(name => "{name}")
  expect @town.approve(id, @jobs[id].approved).status() == 200
}

pub fn Rehearsal.approve_what_waits(edit self) {
  for id in @jobs.keys() {
    if @town.show(id).json_at("waiting_for").contains("approval") { @approve(id) }
  }
}

fn Rehearsal.check_in(edit self, name: Str) {
  reply = @town.check_in(name)
  @check_ins.push((name, now()))
  _ = @go_aheads.swap_remove(name)
  for at in 0..reply.int_at("instructions.size") {
    id = reply.text_at("instructions.{at}.change")
    order = reply.text_at("instructions.{at}.order")
    switch_at = time_at(reply, "instructions.{at}.switch_at")
    expect reply.json_at("instructions.{at}.action") == @jobs[id].action()
    if order == "go" {
      expect not @go_aheads.has(name)
      expect @jobs[id].actors().all(actor => @valley.accepts(actor, switch_at))
      @go_aheads[name] = (id, switch_at)
    }

    if order == "report" {
      outcome = if @jobs[id].applied_by.has(name) { "applied" } else { "skipped" }
      expect @town.report(name, id, outcome, time.format(switch_at)).status() == 204
    }

    if order == "acknowledge" {
      expect @town.acknowledge(name, reply, at).status() == 204
      @jobs[id].acknowledged.add((name, switch_at))
    }
  }
}

fn Rehearsal.act(edit self, name: Str, id: Str, switch_at: Moment) {
  edit job = @jobs[id]
  were_online = @valley.online(switch_at)
  if job.peer is some(peer) {
    @valley.break_link((job.router, peer), switch_at + job.downtime)
  } else {
    expect @valley.left_without_backup(name, switch_at) == []
    @valley.restart(name, switch_at + job.downtime)
  }

  for actor in job.actors() { expect job.acknowledged.has((actor, switch_at)) }
  for loser in were_online.difference(@valley.online(switch_at)) {
    expect job.acknowledged.has((loser, switch_at))
    expect loser == job.router or job.approved.has(loser)
    expect @valley.accepts(loser, switch_at)
  }

  expect job.actors().has(name)
  job.applied_by.add(name)
  expect @made.get_or_insert(id, switch_at) == switch_at
}

pub fn Rehearsal.pass_minute(edit self) {
  wait(1m)
  for name in @go_aheads.keys() {
    if @go_aheads.get(name) is some((id, switch_at)) and switch_at <= now() {
      @act(name, id, switch_at)
      _ = @go_aheads.swap_remove(name)
    }
  }

  @town.links = @valley.working_links(now())
  var callers = @valley.online(now()).keys()
  @rng.shuffle(edit callers)
  for name in callers {
    if @clear_rounds > 0 or @rng.below(10) > 0 { @check_in(name) }
  }

  @clear_rounds -= 1
}

pub fn Rehearsal.pass_until(edit self, end: Moment) {
  while now() < end { @pass_minute() }
}

// Fails a link or a router, builds a link, or changes an owner's hours.
//
// It takes one round of check-ins for the service to learn of that, and another to withdraw a
// go-ahead. No service could do without them, so both come before the next switch, and aren't lost.
pub fn Rehearsal.stir(edit self) {
  next_switch = now().round_up(15m)
  if next_switch - now() <= 2m { return }
  @clear_rounds = 2

  repaired_at = next_switch + 15m * @rng.below(3) + 1m
  router = @valley.routers[@rng.below(@valley.routers.size)]
  match @rng.below(4) {
    0 => @valley.break_link(@valley.links[@rng.below(@valley.links.size)], repaired_at)
    1 => @valley.switch_off(router, repaired_at)
    2 => {
      other = @valley.routers[@rng.below(@valley.routers.size)]
      if other != router and not @valley.links.has((other, router)) {
        @valley.links.push((router, other))
      }
    }
    else => {
      hours = List.filled_by(24, hour => hour).filter(_ => @rng.below(2) == 0)
      @set_hours(router, hours)
    }
  }
}

pub fn Rehearsal.set_hours(edit self, router: Str, take hours: List<Int>) {
  owner = if router == "farm" { @town.ona } else { @town.pau }
  body = json.object().put("hours", hours).finish()
  expect owner.put("/routers/{router}/hours", body).status() == 200
  @valley.hours[router] = hours
}

// A change isn't tried again if an actor was away for the whole time in which it's asked to report.
pub fn Rehearsal.is_settled(self, id: Str) -> Bool {
  if @made.has(id) { return true }
  shown = @town.show(id)
  if not ["recalled", "unconfirmed"].has(shown.text_at("status")) { return false }
  switch_at = time_at(shown, "switch_at")
  heard = @check_ins.filter(((_, at)) => switch_at <= at < switch_at + 10m).map(((name, _)) => name)
  now() >= switch_at + 10m and @jobs[id].actors().any(actor => not heard.has(actor))
}

// Returns the rollout's id. It's approved for its own list.
pub fn Rehearsal.roll_out(
  edit self,
  routers: List<Text>,
  wave_size: Int,
  downtime: Duration,
) -> Text {
  id = @town.roll_out(routers, wave_size)
  approved = routers_at(@town.watch(id), "other_households").words().map(name => "{name}")
  expect @town.approve_rollout(id, approved).status() == 200
  for router in routers {
    @jobs[@town.restart_in(id, router)] = Job { router, peer: none, downtime, approved }
  }

  id
}
