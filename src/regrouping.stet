// An outage can spread a rollout's restarts out, since they get their times on fewer links than
// usual. So the service remembers the fewest links that they've been planned on. Once there are
// more, the restarts are planned again as if they were newly ready.
import ./changes { Change }
import ./forecasts { Forecast }
import ./link_counts { LinkCounts }
import ./network { Network }
import ./slots { Slot }
import ./state { State }

// Remembers the links that are missing, if a review has just given a rollout's restart a new time.
pub fn note_review(edit state: State, change: Change, old_slot: Slot?, network: Network) {
  rollout = change.rollout else return
  if not (change.stage is :preparing(plan) and plan.slot != old_slot) { return }

  if state.planned_on.read(rollout, counts => counts.has_more_than(network))
      is some(has_lost_links) {
    if has_lost_links {
      _ = state.planned_on.update(rollout, counts => counts.lower_to(network))
    }
  } else {
    state.planned_on.insert(rollout, LinkCounts(network))
  }
}

// With nothing remembered, as for a rollout from an older build, any link may have been missing.
fn have_links_returned(state: State, rollout: Str, network: Network) -> Bool {
  state.planned_on.read(rollout, counts => counts.has_fewer_than(network)) else true
}

// If links have returned, takes the times from those of these restarts that could get one again.
// Returns each with the plan that it had, for the caller to review in order.
pub fn free_times(
  edit state: State,
  rollout: Str,
  restarts: [Text],
  forecast: Forecast,
  now: Moment,
) -> List<(Text, Change)> {
  claim state.only_moves_changes_on(old state)
  claim every freed in result { (old state).changes.row(freed.0) == freed.1 }

  if not have_links_returned(state, rollout, forecast.network) { return [] }
  state.planned_on.put(rollout, LinkCounts(forecast.network))

  movable = restarts.map(id => (id, state.change(id))).filter(((_, change)) => {
    change.is_movable(forecast.impact(change.proposal.action), now, state.terms_of(change))
  })

  for (id, _) in movable {
    _ = state.changes.update(id, change => change.start_over(now))
  }

  movable
}

// A restart that has got the same time keeps its plan and its acknowledgments, or a flapping link
// could stop it ever being prepared.
pub fn restore_if_unmoved(edit state: State, id: Str, take was: Change) {
  if state.changes.read(id, change => change.plan()?.slot == was.plan()?.slot) == true {
    state.changes.put(id, was)
  }
}

pub fn forget(edit state: State, rollout: Str) { state.planned_on.remove(rollout) }
