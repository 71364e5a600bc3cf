// Reviews a rollout's restarts together, so that they get their times in order.
import server/jobs
import server/saved_state { Tx }
import ./access
import ./forecasts { Forecast }
import ./losses
import ./planner
import ./regrouping
import ./state { database, review_interval, State }
import ./wave_planner

pub fn run() {
  jobs.when_due(
    database,
    state => state.rollouts.times(it => it.review_at),
    (state, tx, id) => review(edit state, tx, id),
  )
}

pub fn review(edit state: State, tx: Tx, id: Str) {
  claim state.only_moves_changes_on(old state)

  losses.look(edit state, tx)

  var forecast = state.forecast(tx.now)
  restarts = wave_planner.farthest_first(state, forecast.network, state.open_restarts(id))
  for restart in restarts { _ = planner.review(edit state, tx, restart, edit forecast) }
  regroup(edit state, tx, id, restarts, edit forecast)
  wave_planner.recall_unsafe_wave(edit state, edit forecast, tx.now)

  is_over = state.open_restarts(id).is_empty() and not losses.is_watching(state, id, tx.now)
  if is_over { regrouping.forget(edit state, id) }
  next = if is_over { none } else { some(tx.now + review_interval) }
  _ = state.rollouts.update(id, rollout => { rollout.review_at = next })
}

fn regroup(edit state: State, tx: Tx, id: Str, restarts: [Text], edit forecast: Forecast) {
  claim state.only_moves_changes_on(old state)

  freed = regrouping.free_times(edit state, id, restarts, forecast, tx.now)
  for (restart, was) in take freed {
    _ = planner.review(edit state, tx, restart, edit forecast)
    regrouping.restore_if_unmoved(edit state, restart, was)
  }
}

// Approves each restart that has yet to be released, for the households on that saved list.
pub fn approve(edit state: State, tx: Tx, id: Str, list_id: Str) {
  claim every restart: Text {
    (now, was) = (state.changes.row(restart), (old state).changes.row(restart))
    now?.proposal == was?.proposal
      and now?.rollout == was?.rollout
      and (now?.approval is none
        or now?.approval == was?.approval
        or now?.approval?.coordinator_id == tx.user_id)
  }

  for restart in state.pending_restarts(id) {
    _ = state.changes.update(restart, change => change.approve_by_list(tx.user_id, list_id, tx.now))
  }

  review(edit state, tx, id)
}

pub fn cancel(edit state: State, id: Str, now: Moment) {
  _ = state.rollouts.update(id, rollout => { rollout.is_canceled = true })
  for restart in state.open_restarts(id) {
    _ = state.changes.update(restart, change => change.abandon(now))
  }
}

pub fn cancel_for_former_volunteers(edit state: State, tx: Tx) {
  for id in state.open_rollouts() {
    if not access.has_role(tx, state.rollout(id).proposer_id, :volunteer) {
      cancel(edit state, id, tx.now)
    }
  }
}
