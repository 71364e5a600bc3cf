// Reviews the saved changes against the network as it is now.
part proofs/planner

import server/jobs
import server/saved_state { Tx }
import ./access
import ./backups
import ./changes { Change, Terms }
import ./instructions { Instruction }
import ./link_counts { LinkCounts }
import ./losses
import ./network { Impact, Network }
import ./reality { acts_in, are_harmless_together }
import ./rooftops { RouterName }
import ./slots
import ./state { database, State }
import ./survey { Survey }
import ./timetable { is_still_to_come, time_of }
import ./waves { Forecast }

pub fn run() {
  jobs.when_due(
    database,
    state => state.changes.times(it => it.review_at),
    (state, tx, id) => {
      if state.changes.read(id, change => change.is_overdue(tx.now)) == true {
        losses.end_change(edit state, tx, id)
      } else {
        _ = review_alone(edit state, tx, id)
      }
    },
  )
}

// If the change is going ahead, then by the saved check-ins and hours, it harms nobody, and its
// rollout isn't halted.
spec fn is_safe(state: State, id: Text, now: Moment) -> Bool {
  change = state.changes.row(id) else return false
  not change.is_going_ahead(now)
    or (change.is_harmless(state.survey(now), state.list_named_by(change))
      and not is_halted(state, change))
}

spec fn is_halted(state: State, change: Change) -> Bool {
  change.rollout is some(id)
    and state.rollouts.row(id) is some(rollout)
    and rollout.halted_by.size > 0
}

spec fn are_in_one_rollout(state: State, id: Text, other: Text) -> Bool {
  state.changes.row(id)?.rollout is some(rollout) and state.changes.row(other)?.rollout == rollout
}

pub fn review_alone(edit state: State, tx: Tx, id: Str) -> Impact {
  claim is_safe(state, id, tx.now)

  var forecast = Forecast(state.network(tx.now))
  review(edit state, tx, id, edit forecast)
}

// Returns the impact that it went by. Reading the network is most of the work, so reviews that are
// made together share a forecast.
pub fn review(edit state: State, tx: Tx, id: Str, edit forecast: Forecast) -> Impact {
  claim identical(forecast.network, old forecast.network)
  claim if identical(forecast.network.roster.survey, (old state).survey(tx.now)) {
    is_safe(state, id, tx.now)
  }

  claim state.changes.differs_only_at(old state.changes, id)
  claim state.only_moves_changes_on(old state)

  // It never takes another change's time, unless they're in the same rollout.
  claim if time_of(state, id) is some(switch_at) and switch_at != time_of(old state, id) {
    every other: Text {
      other == id or time_of(state, other) != switch_at or are_in_one_rollout(state, id, other)
    }
  }

  claim if is_still_to_come(old state, id, tx.now) { is_still_to_come(state, id, tx.now) }
  claim identical(state.rooftops, old state.rooftops)

  var change = state.change(id)
  access.recheck_roles(tx, edit change)

  // Its ends vouched for the fallback as what their link ran on, so they're asked again.
  if was_retuned_meanwhile(state, change, tx.now)
      and change.proposal.action.actors().any(end => change.relies_on(end, tx.now)) {
    change.start_over(tx.now)
  }

  impact = backups.impact_on(forecast.network, change.proposal.action)
  terms = Terms {
    shared_list: state.shared_list_of(change),
    is_held: is_held(state, change, edit forecast, tx.now),
    is_halted: state.halts(change),
  }

  var taken = timetable.times_taken(state, tx.now, id)
  if change.rollout is some(rollout) {
    times = change.usable_times(taken, impact, tx.now, terms)
    wave = first_wave_to_join(state, rollout, id, times, edit forecast)
    taken.retain(time => time != wave)
  }

  old_slot = change.plan()?.slot
  change.review(impact, taken, tx.now, terms)
  if change.rollout is some(rollout)
      and change.stage is :preparing(plan)
      and plan.slot != old_slot {
    note_links(edit state, rollout, forecast.network)
  }

  if state.changes.read(id, saved => saved == change) != true { state.changes.put(id, change) }
  impact
}

fn note_links(edit state: State, rollout: Str, network: Network) {
  is_lower = state.planned_on.read(rollout, counts => counts.has_more_than(network))
  if is_lower is none { state.planned_on.insert(rollout, LinkCounts(network)) }
  if is_lower == true {
    _ = state.planned_on.update(rollout, counts => counts.lower_to(network))
  }
}

// The first of these times that the restart may share with all that have it.
fn first_wave_to_join(
  state: State,
  rollout: Str,
  id: Str,
  times: [Moment],
  edit forecast: Forecast,
) -> Moment? {
  claim every other: Text {
    if result is not none and time_of(state, other) == result {
      state.changes.row(other)?.rollout == rollout
    }
  }

  wave_size = state.rollout(rollout).wave_size
  for time in Set.of(times) {
    var wave = state.changes_at(time)
    wave.push_unique(id)
    if wave.size <= wave_size
        and wave.all(each => state.rollout_of(each) == rollout)
        and forecast.can_share_time(wave.map(each => state.router_of(each))) {
      return time
    }
  }

  none
}

// Whether it's due for release, but can't go with the restarts that are under way.
fn is_held(state: State, change: Change, edit forecast: Forecast, now: Moment) -> Bool {
  :preparing(plan) = change.stage else return false
  if change.rollout is none or now < plan.slot.opens_at() { return false }

  // The wave before ends just as this one's slot opens, and may turn out to have lost a router.
  if losses.has_unchecked_wave(state, now) { return true }

  own = RouterName(change.proposal.action.router())
  not forecast.can_share_time(routers_under_way(state, plan.slot.switch_at) + [own])
}

// A recalled restart counts, since its router may not have heard.
fn routers_under_way(state: State, switch_at: Moment) -> List<RouterName> {
  ids = state.changes.all_with_key(it => it.under_way_at, switch_at).keys()
  ids.map(id => state.router_of(id))
}

spec fn only_stops_changes(state: State, before: State, now: Moment) -> Bool {
  every id: Text {
    identical(state.changes.row(id), before.changes.row(id))
      or (state.changes.row(id) is some(change) and not change.is_going_ahead(now))
  }
}

// Recalls the wave that's about to switch, if its restarts can no longer share their time.
pub fn recall_unsafe_wave(edit state: State, edit forecast: Forecast, now: Moment) {
  claim state.only_moves_changes_on(old state)
  claim only_stops_changes(state, old state, now)
  claim is_wave_safe(state, (old forecast).network.roster.survey, now)

  coming = state.changes.all_by(it => it.under_way_at).after(now).through(now + slots.notice).keys()
  routers = coming.map(id => state.router_of(id))
  prove every id in coming {
    state.changes.row(id) is some(change) and is_in_coming_wave(change, now)
  }

  prove every id: Text {
    if state.changes.row(id) is some(change) and is_in_coming_wave(change, now) { coming.has(id) }
  }

  prove is_coming_wave(state, routers, now)

  if forecast.can_share_time(routers) { return }
  for done, id in coming {
    invariant every other: Text {
      if state.changes.row(other) is some(change)
          and is_in_coming_wave(change, now)
          and change.is_going_ahead(now) {
        coming[done..].has(other)
      }
    }

    invariant only_stops_changes(state, old state, now)

    _ = state.changes.update(id, change => change.start_over(now))
  }
}

// The order in which changes get times. No confirmed route is farthest, and equals go by name.
pub fn farthest_first(state: State, network: Network, ids: [Text]) -> List<Text> {
  ids.sorted_by(id => {
    router = state.router_of(id)
    (-(network.hops_of(router) else network.roster.nodes.size), router)
  })
}

// Whether a retune that may have changed one of its links has ended since its last review.
fn was_retuned_meanwhile(state: State, change: Change, now: Moment) -> Bool {
  if change.proposal.action is :restart(_) { return false }
  by_time = state.changes.all_by(it => it.switch_at)
  ended = by_time.after(change.reviewed_at - slots.recovery).through(now - slots.recovery)
  ended.values().any(other => {
    action = other.proposal.action
    other.may_have_acted(action.router(), now) and action.shares_link_with(change.proposal.action)
  })
}

// For a router whose key has been revoked. Whoever held it may not have been the router that's
// there now.
pub fn void_acknowledgments(edit state: State, router: Str, now: Moment) {
  is_retired = state.rooftop(router).is_retired
  for id in state.changes.all_by(it => it.open).keys() {
    is_void = state.changes.read(id, change => {
      change.relies_on(router, now)
        and (not is_retired or change.proposal.action.actors().has(router))
    })

    if is_void == true {
      _ = state.changes.update(id, change => change.distrust(router, now))
    }
  }
}

// The router's instructions, soonest first.
pub fn instruct(edit state: State, tx: Tx, router: Str) -> List<Instruction> {
  claim losses.halts_for_every_loss(state, old state)
  claim losses.only_marks_and_halts(state, old state)
  claim every told in result { is_for_saved_change(state, router, told, tx.now) }
  claim every told in result {
    if told.order is :go {
      state.changes.row(told.change) is some(change)
        and change.is_harmless(state.survey(tx.now), state.list_named_by(change))
        and not is_halted(state, change)
        and (change.rollout is none or has_harmless_wave(state, state.survey(tx.now), tx.now))
    }
  }

  losses.look_before_instructing(edit state, tx, router)
  review_imminent(edit state, tx, router)
  saved_instructions(state, router, tx.now)
}

// Makes sure that a go-ahead rests on the latest links, hours and approval.
fn review_imminent(edit state: State, tx: Tx, router: Str) {
  claim identical(state.rooftops, old state.rooftops)
  claim state.only_moves_changes_on(old state)
  claim every id: Text {
    if is_about_to_act(state, router, id, tx.now) {
      is_safe(state, id, tx.now) and is_wave_safe(state, state.survey(tx.now), tx.now)
    }
  }

  if not timetable.acts_soon(state, router, tx.now) { return }

  // They're all reviewed, so that those that have missed their time get new ones in order.
  var forecast = Forecast(state.network(tx.now))
  ids = farthest_first(state, forecast.network, timetable.imminent(state, tx.now))
  for done, id in ids {
    invariant every later in ids { is_still_to_come(state, later, tx.now) }
    invariant every other: Text {
      if is_about_to_act(state, router, other, tx.now) {
        ids[done..].has(other) or is_safe(state, other, tx.now)
      }
    }

    _ = review(edit state, tx, id, edit forecast)
  }

  recall_unsafe_wave(edit state, edit forecast, tx.now)
}

spec fn is_about_to_act(state: State, router: Text, id: Text, now: Moment) -> Bool {
  state.changes.row(id) is some(change)
    and acts_in(change.proposal.action, router)
    and time_of(state, id) is some(switch_at)
    and now < switch_at <= now + slots.notice
}

fn saved_instructions(state: State, router: Str, now: Moment) -> List<Instruction> {
  claim every told in result { is_for_saved_change(state, router, told, now) }

  current = state.changes.all_by(it => it.switch_at).after(now - slots.recovery)
  var all = List<Instruction>()
  for id in current.keys() {
    found = state.changes.read(id, change => instructions.for_router(router, id, change, now))
    if found is some(some(instruction)) { all.push(instruction) }
  }

  all
}

spec fn is_for_saved_change(state: State, router: Text, told: Instruction, now: Moment) -> Bool {
  state.changes.row(told.change) is some(change) and told.is_true_to(change, router, now)
}
