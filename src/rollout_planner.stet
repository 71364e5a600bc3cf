// Reviews a rollout's restarts together, so that they get their times in order.
import server/jobs
import server/saved_state { Tx }
import ./planner
import ./state { database, review_interval, State }
import ./waves { Forecast }

pub fn run() {
  jobs.when_due(
    database,
    state => state.rollouts.times(it => it.review_at),
    (state, tx, id) => review(edit state, tx, id),
  )
}

pub fn review(edit state: State, tx: Tx, id: Str) {
  var forecast = Forecast(state.network(tx.now))
  for restart in planner.farthest_first(state, forecast.network, state.open_restarts(id)) {
    _ = planner.review(edit state, tx, restart, edit forecast)
  }

  planner.recall_unsafe_wave(edit state, edit forecast, tx.now)

  next = if state.open_restarts(id).is_empty() { none } else { some(tx.now + review_interval) }
  _ = state.rollouts.update(id, rollout => { rollout.review_at = next })
}
