// Reviews a rollout's restarts together, so that they get their times in order.
import server/jobs
import server/saved_state { Tx }
import ./access
import ./planner
import ./state { database, review_interval, State }
import ./waves { Forecast }

pub fn run() {
  jobs.when_due(
    database,
    state => state.rollouts.times(it => it.review_at),
    (state, tx, id) => review(edit state, tx, id),
  )
}

pub fn review(edit state: State, tx: Tx, id: Str) {
  claim planner.only_moves_changes_on(state, old state)

  end_overdue_restarts(edit state, tx)

  var forecast = Forecast(state.network(tx.now))
  for restart in planner.farthest_first(state, forecast.network, state.open_restarts(id)) {
    _ = planner.review(edit state, tx, restart, edit forecast)
  }

  planner.recall_unsafe_wave(edit state, edit forecast, tx.now)

  next = if state.open_restarts(id).is_empty() { none } else { some(tx.now + review_interval) }
  _ = state.rollouts.update(id, rollout => { rollout.review_at = next })
}

spec fn halts_for_every_loss(state: State, before: State) -> Bool {
  every router: Text {
    if state.rooftops.row(router)?.lost_in_change is some(restart)
        and before.rooftops.row(router)?.lost_in_change != restart
        and state.changes.row(restart)?.rollout is some(id)
        and state.rollouts.row(id) is some(rollout) {
      rollout.halted_by.has(router)
    }
  }
}

// Halts their rollout if a router hasn't come back. No wave is released until this has run.
pub fn end_overdue_restarts(edit state: State, tx: Tx) {
  claim planner.only_moves_changes_on(state, old state)
  claim halts_for_every_loss(state, old state)

  overdue = planner.overdue_restarts(state, tx.now)
  if overdue.is_empty() { return }

  var forecast = Forecast(state.network(tx.now))
  for restart in overdue {
    invariant planner.only_moves_changes_on(state, old state)
    invariant halts_for_every_loss(state, old state)

    _ = planner.review(edit state, tx, restart, edit forecast)
    lost = state.rooftops.all_with_key(it => it.lost_in_change, restart).keys()
    prove every router: Text {
      if state.rooftops.row(router)?.lost_in_change == restart { lost.has(router) }
    }

    if not lost.is_empty() and state.rollout_of(restart) is some(id) {
      halt(edit state, id, lost, tx.now)
    }
  }
}

fn halt(edit state: State, id: Str, lost: [Text], now: Moment) {
  claim planner.only_moves_changes_on(state, old state)
  claim state.rollouts.differs_only_at(old state.rollouts, id)
  claim if state.rollouts.row(id) is some(rollout) {
    (old state).rollouts.row(id) is some(was) and every router: Text {
      rollout.halted_by.has(router) == (was.halted_by.has(router) or lost.has(router))
    }
  }

  _ = state.rollouts.update(id, rollout => {
    rollout.halted_by = Set.of(rollout.halted_by + lost).keys().sorted()
  })

  for restart in state.open_restarts(id) {
    _ = state.changes.update(restart, change => change.start_over(now))
  }
}

pub fn cancel(edit state: State, id: Str, now: Moment) {
  _ = state.rollouts.update(id, rollout => { rollout.is_canceled = true })
  for restart in state.open_restarts(id) {
    _ = state.changes.update(restart, change => change.abandon(now))
  }
}

pub fn cancel_for_former_volunteers(edit state: State, tx: Tx) {
  for id in state.open_rollouts() {
    if not access.has_role(tx, state.rollout(id).proposer_id, :volunteer) {
      cancel(edit state, id, tx.now)
    }
  }
}
