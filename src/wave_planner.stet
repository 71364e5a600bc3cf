// The part of planning that's only for a rollout's restarts: which wave each joins, and whether a
// wave may go ahead.
part proofs/wave_planner

import ./changes { Change, Terms }
import ./forecasts { Forecast }
import ./impacts { Impact }
import ./losses
import ./network { Network }
import ./reality { are_harmless_together }
import ./rooftops { RouterName }
import ./slots
import ./state { State }
import ./survey { Survey }
import ./timetable { time_of }

// The other changes' times, apart from that of the first wave that this change could join.
pub fn times_to_avoid(
  state: State,
  id: Str,
  change: Change,
  impact: Impact,
  terms: Terms,
  edit forecast: Forecast,
  now: Moment,
) -> List<Moment> {
  claim identical(forecast.network, old forecast.network)
  claim every other: Text {
    if other != id and time_of(state, other) is some(switch_at) and switch_at > now {
      result.has(switch_at)
        or (change.rollout is not none and state.changes.row(other)?.rollout == change.rollout)
    }
  }

  var taken = timetable.times_taken(state, now, id)
  if change.rollout is some(rollout) {
    times = change.usable_times(taken, impact, now, terms)
    wave = first_wave_to_join(state, rollout, id, times, edit forecast)
    taken.retain(time => time != wave)
  }

  taken
}

// The first of these times that the restart may share with all that have it.
fn first_wave_to_join(
  state: State,
  rollout: Str,
  id: Str,
  times: [Moment],
  edit forecast: Forecast,
) -> Moment? {
  claim every other: Text {
    if result is not none and time_of(state, other) == result {
      state.changes.row(other)?.rollout == rollout
    }
  }

  wave_size = state.rollout(rollout).wave_size
  for time in Set.of(times) {
    var wave = state.changes_at(time)
    wave.push_unique(id)
    if wave.size <= wave_size
        and wave.all(each => state.rollout_of(each) == rollout)
        and forecast.can_share_time(wave.map(each => state.router_of(each))) {
      return time
    }
  }

  none
}

// Whether it's due for release, but can't go with the restarts that are under way.
pub fn is_held(state: State, change: Change, edit forecast: Forecast, now: Moment) -> Bool {
  :preparing(plan) = change.stage else return false
  if change.rollout is none or now < plan.slot.opens_at() { return false }

  // The wave before ends just as this one's slot opens, and may turn out to have lost a router.
  if losses.has_unchecked_wave(state, now) { return true }

  own = RouterName(change.proposal.action.router())
  not forecast.can_share_time(routers_under_way(state, plan.slot.switch_at) + [own])
}

// A recalled restart counts, since its router may not have heard.
fn routers_under_way(state: State, switch_at: Moment) -> List<RouterName> {
  ids = state.changes.all_with_key(it => it.under_way_at, switch_at).keys()
  ids.map(id => state.router_of(id))
}

pub spec fn only_stops_changes(state: State, before: State, now: Moment) -> Bool {
  every id: Text {
    identical(state.changes.row(id), before.changes.row(id))
      or (state.changes.row(id) is some(change) and not change.is_going_ahead(now))
  }
}

// Recalls the wave that's about to switch, if its restarts can no longer share their time.
pub fn recall_unsafe_wave(edit state: State, edit forecast: Forecast, now: Moment) {
  claim state.only_moves_changes_on(old state)
  claim only_stops_changes(state, old state, now)
  claim is_wave_safe(state, (old forecast).network.roster.survey, now)

  coming = state.changes.all_by(it => it.under_way_at).after(now).through(now + slots.notice).keys()
  routers = coming.map(id => state.router_of(id))
  prove every id in coming {
    state.changes.row(id) is some(change) and is_in_coming_wave(change, now)
  }

  prove every id: Text {
    if state.changes.row(id) is some(change) and is_in_coming_wave(change, now) { coming.has(id) }
  }

  prove is_coming_wave(state, routers, now)

  if forecast.can_share_time(routers) { return }
  for done, id in coming {
    invariant every other: Text {
      if state.changes.row(other) is some(change)
          and is_in_coming_wave(change, now)
          and change.is_going_ahead(now) {
        coming[done..].has(other)
      }
    }

    invariant only_stops_changes(state, old state, now)

    _ = state.changes.update(id, change => change.start_over(now))
  }
}

// The order in which changes get times. No confirmed route is farthest, and equals go by name.
pub fn farthest_first(state: State, network: Network, ids: [Text]) -> List<Text> {
  ids.sorted_by(id => {
    router = state.router_of(id)
    (-(network.hops_of(router) else network.roster.nodes.size), router)
  })
}
