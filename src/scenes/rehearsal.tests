// Plays whole changes through on random networks, with routers that obey their instructions and
// lose some check-ins. It judges by who really goes offline, and uses none of the service's own
// code for that.
import random
import time
import server/scenarios { checkpoint, wait }
import ./village { Village, restart, retune, routers_at, with_village }

// A restart of `router`, or a retune of its link to `peer`.
data Job {
  router: Text,
  peer: Text?,
  approved: List<Text> = [],
  acknowledged: Set<(Text, Moment)> = Set(),
  applied_by: Set<Text> = Set(),
}

fn Job.actors(self) -> Set<Text> { Set.of([@router, @peer else @router]) }

fn Job.breaks(self, a: Str, b: Str) -> Bool {
  if @peer is none { a == @router or b == @router } else { @actors().has(a) and @actors().has(b) }
}

fn offline_during(job: Job, town: Village) -> List<Text> {
  var online = Set<Text>()
  if job.router != "tower" or job.peer is not none { online.add("tower") }
  for _ in 0..town.devices.size {
    for (a, b) in town.links {
      if not job.breaks(a, b) and (online.has(a) or online.has(b)) { online.extend([a, b]) }
    }
  }

  town.devices.keys().filter(name => not online.has(name))
}

fn propose_at_random(town: Village, edit rng: random.Rng) -> (Text, Job) {
  (router, peer) = town.links[rng.below(town.links.size)]
  is_restart = rng.below(2) == 0
  id = town.propose(if is_restart { restart(router) } else { retune(router, peer) })
  listed = routers_at(town.show(id), "impact.other_households")
  approved = listed.words().map(name => "{name}")
  expect town.approve(id, approved).status() == 200
  (id, Job { router, peer: if is_restart { none } else { peer }, approved })
}

// Checks the router in. Returns the change that it's now to go ahead with, and the time.
fn obey(town: Village, name: Str, edit jobs: Map<Text, Job>) -> (Text, Moment)? {
  reply = town.check_in(name)
  var go_ahead: (Text, Moment)? = none
  for at in 0..reply.int_at("instructions.size") {
    id = reply.text_at("instructions.{at}.change")
    order = reply.text_at("instructions.{at}.order")
    switch_at = time.parse(reply.text_at("instructions.{at}.switch_at")) else panic("it's a time")
    edit job = jobs.get(id) else panic("the change was proposed")
    if order == "go" { go_ahead = (id, switch_at) }
    if order == "report" {
      outcome = if job.applied_by.has(name) { "applied" } else { "skipped" }
      expect town.report(name, id, outcome).status() == 204
    }

    if order == "acknowledge" {
      expect town.acknowledge(name, reply, at).status() == 204
      job.acknowledged.add((name, switch_at))
    }
  }

  go_ahead
}

fn expect_no_harm(job: Job, switch_at: Moment, town: Village) {
  for name in job.actors() { expect job.acknowledged.has((name, switch_at)) }
  for name in offline_during(job, town) {
    expect job.acknowledged.has((name, switch_at))
    expect name == job.router or job.approved.has(name)
  }
}

test "every change is made, one at a time, and takes nobody offline unannounced" with scenarios {
  set_time_limit(5m)
  var rng = random.new(each(1, 2, 3, 4))
  with_village(town => {
    for name in ["barn", "school", "hermitage"] {
      others = town.devices.keys()
      neighbors = List.filled_by(1 + rng.below(2), _ => others[rng.below(others.size)][..])
      town.add_router(name, "pau", neighbors)
    }

    var jobs = Map.of_pairs(List.filled_by(4, _ => propose_at_random(town, edit rng)))
    var go_aheads = Map<Text, (Text, Moment)?>(), made = Map<Text, Moment>()
    for _ in 0..120 {
      wait(1m)
      for name, _ in town.devices {
        if go_aheads.get(name) is some(some((id, switch_at)))
            and switch_at.ms() <= checkpoint().at {
          edit job = jobs.get(id) else panic("the change was proposed")
          expect_no_harm(job, switch_at, town)
          job.applied_by.add(name)
          expect made.get_or_insert(id, switch_at) == switch_at
        }

        if rng.below(10) > 0 { go_aheads[name] = obey(town, name, edit jobs) }
      }
    }

    times = made.values().sorted()
    expect times.size == jobs.size
    for at in 1..times.size { expect times[at] - times[at - 1] >= 15m }
  })
}
