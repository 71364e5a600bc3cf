// When an acknowledgment stops counting, so that the routers have to be asked again.
import ./changes { Change }
import ./slots
import ./state { State }

// The ends of a retune vouched for its fallback as what their link ran on, which may have changed.
pub fn recheck_fallback(state: State, edit change: Change, now: Moment) {
  if was_retuned_meanwhile(state, change, now)
      and change.proposal.action.actors().any(end => change.relies_on(end, now)) {
    change.start_over(now)
  }
}

// Whether a retune that may have changed one of its links has ended since its last review.
fn was_retuned_meanwhile(state: State, change: Change, now: Moment) -> Bool {
  if change.proposal.action is :restart(_) { return false }
  by_time = state.changes.all_by(it => it.switch_at)
  ended = by_time.after(change.reviewed_at - slots.recovery).through(now - slots.recovery)
  ended.values().any(other => {
    action = other.proposal.action
    other.may_have_acted(action.router(), now) and action.shares_link_with(change.proposal.action)
  })
}

// For a router whose key has been revoked. Whoever held it may not have been the router that's
// there now.
pub fn void_those_of(edit state: State, router: Str, now: Moment) {
  is_retired = state.rooftop(router).is_retired
  for id in state.changes.all_by(it => it.open).keys() {
    is_void = state.changes.read(id, change => {
      change.relies_on(router, now)
        and (not is_retired or change.proposal.action.actors().has(router))
    })

    if is_void == true {
      _ = state.changes.update(id, change => change.distrust(router, now))
    }
  }
}
