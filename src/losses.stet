// Rule 11: once a rollout has lost a router, it restarts no more until a coordinator resumes it.
//
// A router is lost if it's silent as a change ends, or soon after a rollout has restarted it. Both
// come to `lose`, which puts it on the list of visits and halts the rollout. Changes end nowhere
// but here, so none can end without its routers being counted. A router comes off the list when it
// checks in or is retired, but the halt stays.
import server/saved_state { Tx }
import ./access
import ./rooftops { Rooftop }
import ./slots
import ./state { State }
import ./timetable

// A router that falls silent this soon after its restart may have been broken by it.
const watch_time = 30m

pub spec fn halts_for_every_loss(state: State, before: State) -> Bool {
  every router: Text {
    if state.rooftops.row(router)?.lost_in_change is some(restart)
        and before.rooftops.row(router)?.lost_in_change != restart
        and state.changes.row(restart)?.rollout is some(id)
        and state.rollouts.row(id) is some(rollout) {
      rollout.halted_by.has(router)
    }
  }
}

// No halt is lifted, nothing about a router changes but whether it's lost, and changes only move
// on.
pub spec fn only_marks_and_halts(state: State, before: State) -> Bool {
  keeps_halts = every id: Text {
    if before.rollouts.row(id) is some(was) {
      state.rollouts.row(id) is some(now)
        and (now.is_halted() or not was.is_halted())
        and every router in was.halted_by { now.halted_by.has(router) }
    } else {
      state.rollouts.row(id) is none
    }
  }

  keeps_routers = every router: Text {
    if before.rooftops.row(router) is some(was) {
      state.rooftops.row(router) is some(now)
        and identical(now, Rooftop { ..was, lost_in_change: now.lost_in_change })
    } else {
      state.rooftops.row(router) is none
    }
  }

  keeps_halts and keeps_routers and state.only_moves_changes_on(before)
}

// Finds every router that a rollout has lost by now. Each review of a rollout begins with this.
pub fn look(edit state: State, tx: Tx) {
  claim halts_for_every_loss(state, old state) and only_marks_and_halts(state, old state)

  end_overdue_restarts(edit state, tx)
  notice_late_losses(edit state, tx.now)
}

// The same for a check-in, where it has to be cheap. A late loss can wait up to a minute for the
// rollout's review, unless this router might be told to go before then.
pub fn look_before_instructing(edit state: State, tx: Tx, router: Str) {
  claim halts_for_every_loss(state, old state) and only_marks_and_halts(state, old state)

  end_overdue_restarts(edit state, tx)
  if timetable.acts_soon(state, router, tx.now) { notice_late_losses(edit state, tx.now) }
}

// Whether a wave's slot is over, and nobody has looked for its routers yet.
pub fn has_unchecked_wave(state: State, now: Moment) -> Bool {
  not overdue_restarts(state, now).is_empty()
}

// Whether the rollout could still lose a router that it has restarted.
pub fn is_watching(state: State, rollout: Str, now: Moment) -> Bool {
  watched_restarts(state, now).any(restart => state.rollout_of(restart) == rollout)
}

// The rollouts' restarts that are still under way, though their slot is over.
fn overdue_restarts(state: State, now: Moment) -> List<Text> {
  state.changes.all_by(it => it.under_way_at).through(now - slots.recovery).keys()
}

fn end_overdue_restarts(edit state: State, tx: Tx) {
  claim halts_for_every_loss(state, old state) and only_marks_and_halts(state, old state)

  for restart in overdue_restarts(state, tx.now) {
    invariant halts_for_every_loss(state, old state) and only_marks_and_halts(state, old state)

    end_change(edit state, tx, restart)
  }
}

// Ends an overdue change, and loses each router in its plan that hasn't come back.
pub fn end_change(edit state: State, tx: Tx, id: Str) {
  claim halts_for_every_loss(state, old state) and only_marks_and_halts(state, old state)

  var change = state.change(id)
  access.recheck_roles(tx, edit change)  // A former volunteer's change isn't tried again.
  change.end(tx.now)

  var missing = List<Text>()
  if change.stage is :ended(plan, _) {
    missing =
      plan.steps.map(step => step.router).filter(router => is_newly_lost(state, router, tx.now))
  }

  state.changes.put(id, change)
  lose(edit state, missing, id, tx.now)
}

// One that's lost in a rollout's restart stays under that, or one loss could halt a rollout twice.
fn is_newly_lost(state: State, router: Str, now: Moment) -> Bool {
  rooftop = state.rooftop(router)
  rooftop.is_missing(now)
    and not (rooftop.lost_in_change is some(earlier) and state.rollout_of(earlier) is not none)
}

// The rollouts' restarts whose routers should be back, but might still fail.
fn watched_restarts(state: State, now: Moment) -> List<Text> {
  recent =
    state.changes.all_by(it => it.switch_at).from(now - watch_time).through(now - slots.recovery)
  recent.keys().filter(id => {
    state.changes.read(id, change => change.rollout is not none and change.may_have_been_made(now))
      == true
  })
}

// Loses each router that has come back from its restart, and then fallen silent.
fn notice_late_losses(edit state: State, now: Moment) {
  claim halts_for_every_loss(state, old state) and only_marks_and_halts(state, old state)

  suspects = watched_restarts(state, now).filter(restart => {
    rooftop = state.rooftop(state.router_of(restart))
    rooftop.is_missing(now) and rooftop.lost_in_change is none
  })

  if suspects.is_empty() { return }

  // The end of the change that's disturbing them decides for these.
  excused = being_disturbed(state, now)
  for restart in suspects {
    invariant halts_for_every_loss(state, old state) and only_marks_and_halts(state, old state)

    router: Text = state.router_of(restart)
    if not excused.has(router) { lose(edit state, [router], restart, now) }
  }
}

// The routers that a change may be cutting off at present.
fn being_disturbed(state: State, now: Moment) -> Set<Text> {
  recent = state.changes.all_by(it => it.switch_at).from(now - watch_time).through(now).values()
  current = recent.filter(change => change.is_under_way() and change.may_have_been_made(now))
  var routers = Set<Text>()
  if current.is_empty() { return routers }

  network = state.network(now)
  for change in current {
    if change.plan() is some(plan) { routers.extend(plan.steps.map(step => step.router)) }
    routers.extend(network.disturbance(change.proposal.action).affected.map(each => each.router))
  }

  routers
}

// Marks these routers as needing a visit under that change, and halts its rollout. An ordinary
// change has none, but a rollout that's watching one of them has lost it too.
fn lose(edit state: State, routers: [Text], change: Str, now: Moment) {
  claim halts_for_every_loss(state, old state) and only_marks_and_halts(state, old state)

  if routers.is_empty() { return }
  for router in routers {
    invariant every other: Text {
      routers.has(other) or identical(state.rooftops.row(other), (old state).rooftops.row(other))
    }

    invariant every other: Text {
      lost_in = state.rooftops.row(other)?.lost_in_change
      lost_in == change or lost_in == (old state).rooftops.row(other)?.lost_in_change
    }

    state.rooftops.put(router, Rooftop { ..state.rooftop(router), lost_in_change: change })
  }

  if state.rollout_of(change) is some(own) { return halt(edit state, own, routers, now) }
  for restart in watched_restarts(state, now) {
    invariant halts_for_every_loss(state, old state) and only_marks_and_halts(state, old state)

    watched: Text = state.router_of(restart)
    if routers.has(watched) and state.rollout_of(restart) is some(id) {
      halt(edit state, id, [watched], now)
    }
  }
}

// No review gives a halted rollout's restarts a time or a go-ahead, as `Change.review` claims.
fn halt(edit state: State, id: Str, lost: [Text], now: Moment) {
  claim only_marks_and_halts(state, old state)
  claim state.rollouts.differs_only_at(old state.rollouts, id)
  claim if state.rollouts.row(id) is some(rollout) {
    (old state).rollouts.row(id) is some(was) and every router: Text {
      rollout.halted_by.has(router) == (was.halted_by.has(router) or lost.has(router))
    }
  }

  _ = state.rollouts.update(id, rollout => {
    rollout.halted_by = Set.of(rollout.halted_by + lost).keys().sorted()
  })

  for restart in state.open_restarts(id) {
    _ = state.changes.update(restart, change => change.start_over(now))
  }
}
