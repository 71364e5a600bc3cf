// Reviews a rollout's restarts together, so that they get their times in order.
import server/jobs
import server/saved_state { Tx }
import ./access
import ./backups
import ./link_counts { LinkCounts }
import ./losses
import ./planner
import ./state { database, review_interval, State }
import ./wave_planner
import ./waves { Forecast }

pub fn run() {
  jobs.when_due(
    database,
    state => state.rollouts.times(it => it.review_at),
    (state, tx, id) => review(edit state, tx, id),
  )
}

pub fn review(edit state: State, tx: Tx, id: Str) {
  claim state.only_moves_changes_on(old state)

  losses.look(edit state, tx)

  var forecast = Forecast(state.network(tx.now))
  restarts = wave_planner.farthest_first(state, forecast.network, state.open_restarts(id))
  for restart in restarts { _ = planner.review(edit state, tx, restart, edit forecast) }

  if state.planned_on.read(id, counts => counts.has_fewer_than(forecast.network)) != false {
    state.planned_on.put(id, LinkCounts(forecast.network))
    regroup(edit state, tx, restarts, edit forecast)
  }

  wave_planner.recall_unsafe_wave(edit state, edit forecast, tx.now)

  is_over = state.open_restarts(id).is_empty() and not losses.is_watching(state, id, tx.now)
  if is_over { state.planned_on.remove(id) }
  next = if is_over { none } else { some(tx.now + review_interval) }
  _ = state.rollouts.update(id, rollout => { rollout.review_at = next })
}

// Plans these restarts again as if they were newly ready, so that an outage leaves no mark on them.
// One that gets the same time keeps its plan, or a flapping link could stop it ever being prepared.
fn regroup(edit state: State, tx: Tx, restarts: [Text], edit forecast: Forecast) {
  claim state.only_moves_changes_on(old state)

  movable = restarts.map(id => (id, state.change(id))).filter(((_, change)) => {
    terms = state.terms_of(change)
    change.is_movable(backups.impact_on(forecast.network, change.proposal.action), tx.now, terms)
  })

  for (id, _) in movable {
    _ = state.changes.update(id, change => change.start_over(tx.now))
  }

  for (id, was) in take movable {
    _ = planner.review(edit state, tx, id, edit forecast)
    if state.changes.read(id, change => change.plan()?.slot == was.plan()?.slot) == true {
      state.changes.put(id, was)
    }
  }
}

pub fn cancel(edit state: State, id: Str, now: Moment) {
  _ = state.rollouts.update(id, rollout => { rollout.is_canceled = true })
  for restart in state.open_restarts(id) {
    _ = state.changes.update(restart, change => change.abandon(now))
  }
}

pub fn cancel_for_former_volunteers(edit state: State, tx: Tx) {
  for id in state.open_rollouts() {
    if not access.has_role(tx, state.rollout(id).proposer_id, :volunteer) {
      cancel(edit state, id, tx.now)
    }
  }
}
