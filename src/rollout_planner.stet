// Reviews a rollout's restarts together, so that they get their times in order.
import server/jobs
import server/saved_state { Tx }
import ./access
import ./backups
import ./changes { Terms }
import ./link_counts { LinkCounts }
import ./planner
import ./rooftops { Rooftop }
import ./slots
import ./state { database, review_interval, State }
import ./waves { Forecast }

// A router that falls silent this soon after its restart may have been broken by it.
const watch_time = 30m

pub fn run() {
  jobs.when_due(
    database,
    state => state.rollouts.times(it => it.review_at),
    (state, tx, id) => review(edit state, tx, id),
  )
}

pub fn review(edit state: State, tx: Tx, id: Str) {
  claim planner.only_moves_changes_on(state, old state)

  end_overdue_restarts(edit state, tx)
  notice_late_losses(edit state, tx.now)

  var forecast = Forecast(state.network(tx.now))
  restarts = planner.farthest_first(state, forecast.network, state.open_restarts(id))
  for restart in restarts { _ = planner.review(edit state, tx, restart, edit forecast) }

  if state.planned_on.read(id, counts => counts.has_fewer_than(forecast.network)) != false {
    state.planned_on.put(id, LinkCounts(forecast.network))
    regroup(edit state, tx, restarts, edit forecast)
  }

  planner.recall_unsafe_wave(edit state, edit forecast, tx.now)

  is_over = state.open_restarts(id).is_empty()
    and not watched_restarts(state, tx.now).any(restart => state.rollout_of(restart) == id)
  if is_over { state.planned_on.remove(id) }
  next = if is_over { none } else { some(tx.now + review_interval) }
  _ = state.rollouts.update(id, rollout => { rollout.review_at = next })
}

// Plans these restarts again as if they were newly ready, so that an outage leaves no mark on them.
// One that gets the same time keeps its plan, or a flapping link could stop it ever being prepared.
fn regroup(edit state: State, tx: Tx, restarts: [Text], edit forecast: Forecast) {
  claim planner.only_moves_changes_on(state, old state)

  movable = restarts.map(id => (id, state.change(id))).filter(((_, change)) => {
    terms = Terms { shared_list: state.shared_list_of(change), is_halted: state.halts(change) }
    change.is_movable(backups.impact_on(forecast.network, change.proposal.action), tx.now, terms)
  })

  for (id, _) in movable {
    _ = state.changes.update(id, change => change.start_over(tx.now))
  }

  for (id, was) in take movable {
    _ = planner.review(edit state, tx, id, edit forecast)
    if state.changes.read(id, change => change.plan()?.slot == was.plan()?.slot) == true {
      state.changes.put(id, was)
    }
  }
}

spec fn halts_for_every_loss(state: State, before: State) -> Bool {
  every router: Text {
    if state.rooftops.row(router)?.lost_in_change is some(restart)
        and before.rooftops.row(router)?.lost_in_change != restart
        and state.changes.row(restart)?.rollout is some(id)
        and state.rollouts.row(id) is some(rollout) {
      rollout.halted_by.has(router)
    }
  }
}

// Halts their rollout if a router hasn't come back. No wave is released until this has run.
pub fn end_overdue_restarts(edit state: State, tx: Tx) {
  claim planner.only_moves_changes_on(state, old state)
  claim halts_for_every_loss(state, old state)

  overdue = planner.overdue_restarts(state, tx.now)
  if overdue.is_empty() { return }

  var forecast = Forecast(state.network(tx.now))
  for restart in overdue {
    invariant planner.only_moves_changes_on(state, old state)
    invariant halts_for_every_loss(state, old state)

    _ = planner.review(edit state, tx, restart, edit forecast)
    lost = state.rooftops.all_with_key(it => it.lost_in_change, restart).keys()
    prove every router: Text {
      if state.rooftops.row(router)?.lost_in_change == restart { lost.has(router) }
    }

    if not lost.is_empty() and state.rollout_of(restart) is some(id) {
      halt(edit state, id, lost, tx.now)
    }
  }
}

// The rollouts' restarts whose routers should be back, but might still fail.
fn watched_restarts(state: State, now: Moment) -> List<Text> {
  recent =
    state.changes.all_by(it => it.switch_at).from(now - watch_time).through(now - slots.recovery)
  recent.keys().filter(id => {
    state.changes.read(id, change => change.rollout is not none and change.may_have_been_made(now))
      == true
  })
}

// Halts their rollout if a router has come back from its restart, and then fallen silent.
pub fn notice_late_losses(edit state: State, now: Moment) {
  claim planner.only_moves_changes_on(state, old state)
  claim halts_for_every_loss(state, old state)

  suspects = watched_restarts(state, now).filter(restart => {
    rooftop = state.rooftop(state.router_of(restart))
    rooftop.is_missing(now) and rooftop.lost_in_change is none
  })

  if suspects.is_empty() { return }

  excused = being_disturbed(state, now)
  for restart in suspects {
    invariant planner.only_moves_changes_on(state, old state)
    invariant halts_for_every_loss(state, old state)

    router: Text = state.router_of(restart)
    if not excused.has(router) and state.rollout_of(restart) is some(id) {
      state.rooftops.put(router, Rooftop { ..state.rooftop(router), lost_in_change: restart })
      halt(edit state, id, [router], now)
    }
  }
}

// The routers that a change may be cutting off at present.
fn being_disturbed(state: State, now: Moment) -> Set<Text> {
  recent = state.changes.all_by(it => it.switch_at).from(now - watch_time).through(now).values()
  current = recent.filter(change => change.is_under_way() and change.may_have_been_made(now))
  var routers = Set<Text>()
  if current.is_empty() { return routers }

  network = state.network(now)
  for change in current {
    if change.plan() is some(plan) { routers.extend(plan.steps.map(step => step.router)) }
    routers.extend(network.impact(change.proposal.action).affected.map(each => each.router))
  }

  routers
}

// A watched router that hasn't come back from an ordinary change is its rollout's loss too.
pub fn halt_for_losses_in(edit state: State, change: Str, now: Moment) {
  for restart in watched_restarts(state, now) {
    router: Text = state.router_of(restart)
    if state.rooftop(router).lost_in_change == change and state.rollout_of(restart) is some(id) {
      halt(edit state, id, [router], now)
    }
  }
}

fn halt(edit state: State, id: Str, lost: [Text], now: Moment) {
  claim planner.only_moves_changes_on(state, old state)
  claim state.rollouts.differs_only_at(old state.rollouts, id)
  claim if state.rollouts.row(id) is some(rollout) {
    (old state).rollouts.row(id) is some(was) and every router: Text {
      rollout.halted_by.has(router) == (was.halted_by.has(router) or lost.has(router))
    }
  }

  _ = state.rollouts.update(id, rollout => {
    rollout.halted_by = Set.of(rollout.halted_by + lost).keys().sorted()
  })

  for restart in state.open_restarts(id) {
    _ = state.changes.update(restart, change => change.start_over(now))
  }
}

pub fn cancel(edit state: State, id: Str, now: Moment) {
  _ = state.rollouts.update(id, rollout => { rollout.is_canceled = true })
  for restart in state.open_restarts(id) {
    _ = state.changes.update(restart, change => change.abandon(now))
  }
}

pub fn cancel_for_former_volunteers(edit state: State, tx: Tx) {
  for id in state.open_rollouts() {
    if not access.has_role(tx, state.rollout(id).proposer_id, :volunteer) {
      cancel(edit state, id, tx.now)
    }
  }
}
