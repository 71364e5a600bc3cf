// One attempt at a change: its switching time, and the order in which routers are prepared for it.
import ./actions { Action }
import ./impacts { Impact }
import ./slots { Hours, Slot }

pub data Step { router: Text, hops: Int, is_acknowledged: Bool = false }

// All of a plan's routers share its slot, so linked routers can't be given different times.
pub data Plan { slot: Slot, steps: List<Step> }

// Routers at the same distance are prepared together, and have two check-ins in which to answer.
const time_per_distance = 2m

// Returns none if an affected router can't be reached, or the owners have no hour in common.
pub fn draw_up(action: Action, impact: Impact, taken: [Moment], now: Moment) -> Plan? {
  claim if result is some(plan) {
    not taken.has(plan.slot.switch_at) and plan.steps.all(step => not step.is_acknowledged)
  }

  claim if result is some(plan) { now < plan.slot.switch_at }

  if not impact.unreachable(action).is_empty() { return none }
  hours = try Hours.of(copy impact.hours)
  steps = steps_for(impact)
  Plan { slot: slots.first_free(earliest(steps, now), hours, taken), steps }
}

fn steps_for(impact: Impact) -> List<Step> {
  // Routers with no confirmed route could be behind any of the others, so they come first.
  beyond_the_rest = (impact.affected.filter_map(each => each.hops).max() else 0) + 1
  impact.affected.map(each => Step { router: each.router, hops: each.hops else beyond_the_rest })
}

fn earliest(steps: [Step], now: Moment) -> Moment {
  distances = Set.of(steps.map(step => step.hops))
  now + time_per_distance * distances.size + slots.notice
}

// Those of these switching times that `draw_up` could choose, if they weren't taken.
pub fn suitable(times: [Moment], impact: Impact, now: Moment) -> List<Moment> {
  first = earliest(steps_for(impact), now)
  times.filter(
    switch_at => switch_at >= first and impact.hours.has(Slot { switch_at }.local_hour())
  )
}

pub fn Plan.step_of(self, router: Str) -> read Step? {
  @steps.first_where(step => step.router == router)
}

pub spec fn Plan.has_answer_from(self, router: Str) -> Bool {
  any step in @steps { step.router == router and step.is_acknowledged }
}

// A router gets its instructions only once everyone farther out has acknowledged theirs.
pub fn Plan.is_turn_of(self, step: Step) -> Bool {
  @steps.all(other => other.hops <= step.hops or other.is_acknowledged)
}

// Whether the router's turn has come. The steps are farthest first, so unlike `step_of`, this
// needn't read them all. Every check-in asks it of every plan.
pub fn Plan.has_reached(self, router: Str) -> Bool {
  var waits_at: Int? = none
  for step in @steps {
    if waits_at is some(hops) and step.hops < hops { return false }
    if step.router == router { return true }
    if not step.is_acknowledged { waits_at = step.hops }
  }

  false
}

// Returns false if the router hasn't been asked.
pub fn Plan.acknowledge(edit self, router: Str) -> Bool {
  claim @slot == old @slot and @steps.size == (old @steps).size
  claim result or @steps == old @steps
  claim if result { @has_answer_from(router) }
  claim every at, was in old @steps {
    @steps[at] == was
      or (was.router == router
        and (old self).is_turn_of(was)
        and @steps[at] == Step { ..was, is_acknowledged: true })
  }

  at = @steps.find_where(step => step.router == router) else return false
  if not @is_turn_of(@steps[at]) { return false }
  @steps[at].is_acknowledged = true
  true
}

// Stops waiting for routers that are no longer affected. Acknowledgments are kept, in case their
// routers are affected again.
pub fn Plan.excuse_unaffected(edit self, impact: Impact) {
  affected = Set.of(impact.affected.map(each => each.router))
  @steps.retain(step => step.is_acknowledged or affected.has(step.router))
}

pub fn Plan.is_acknowledged_by(self, routers: [Text]) -> Bool {
  claim result == every router in routers {
    any step in @steps { step.router == router and step.is_acknowledged }
  }

  acknowledged = Set.of(@steps.filter(step => step.is_acknowledged).map(step => step.router))
  routers.all(router => acknowledged.has(router))
}
