// Reviews the saved changes against the network as it is now, and tells routers what to do.
import server/jobs
import server/saved_state { Tx }
import ./access
import ./acknowledgments
import ./changes { Change }
import ./forecasts { Forecast }
import ./impacts { Impact }
import ./instructions { Instruction }
import ./losses
import ./reality { acts_in }
import ./regrouping
import ./slots
import ./state { database, State }
import ./timetable { is_still_to_come, time_of }
import ./wave_planner { has_harmless_wave, is_wave_safe }

pub fn run() {
  jobs.when_due(
    database,
    state => state.changes.times(it => it.review_at),
    (state, tx, id) => {
      if state.changes.read(id, change => change.is_overdue(tx.now)) == true {
        losses.end_change(edit state, tx, id)
      } else {
        _ = review_alone(edit state, tx, id)
      }
    },
  )
}

// If the change is going ahead, then by the saved check-ins and hours, it harms nobody, and its
// rollout isn't halted.
spec fn is_safe(state: State, id: Text, now: Moment) -> Bool {
  change = state.changes.row(id) else return false
  not change.is_going_ahead(now)
    or (change.is_harmless(state.survey(now), state.list_named_by(change))
      and not is_halted(state, change))
}

spec fn is_halted(state: State, change: Change) -> Bool {
  change.rollout is some(id)
    and state.rollouts.row(id) is some(rollout)
    and rollout.halted_by.size > 0
}

spec fn are_in_one_rollout(state: State, id: Text, other: Text) -> Bool {
  state.changes.row(id)?.rollout is some(rollout) and state.changes.row(other)?.rollout == rollout
}

pub fn review_alone(edit state: State, tx: Tx, id: Str) -> Impact {
  claim is_safe(state, id, tx.now)

  var forecast = state.forecast(tx.now)
  review(edit state, tx, id, edit forecast)
}

// Returns the impact that it went by.
pub fn review(edit state: State, tx: Tx, id: Str, edit forecast: Forecast) -> Impact {
  claim identical(forecast.network, old forecast.network)
  claim if identical(forecast.network.roster.survey, (old state).survey(tx.now)) {
    is_safe(state, id, tx.now)
  }

  claim state.changes.differs_only_at(old state.changes, id)
  claim state.only_moves_changes_on(old state)

  // It never takes another change's time, unless they're in the same rollout.
  claim if time_of(state, id) is some(switch_at) and switch_at != time_of(old state, id) {
    every other: Text {
      other == id or time_of(state, other) != switch_at or are_in_one_rollout(state, id, other)
    }
  }

  claim if is_still_to_come(old state, id, tx.now) { is_still_to_come(state, id, tx.now) }
  claim identical(state.rooftops, old state.rooftops)

  var change = state.change(id)
  access.recheck_roles(tx, edit change)
  acknowledgments.recheck_fallback(state, edit change, tx.now)

  impact = forecast.impact(change.proposal.action)
  var terms = state.terms_of(change)
  terms.is_held = wave_planner.is_held(state, change, edit forecast, tx.now)
  taken = wave_planner.times_to_avoid(state, id, change, impact, terms, edit forecast, tx.now)

  old_slot = change.plan()?.slot
  change.review(impact, taken, tx.now, terms)
  regrouping.note_review(edit state, change, old_slot, forecast.network)

  if state.changes.read(id, saved => saved == change) != true { state.changes.put(id, change) }
  impact
}

// The router's instructions, soonest first.
pub fn instruct(edit state: State, tx: Tx, router: Str) -> List<Instruction> {
  claim losses.halts_for_every_loss(state, old state)
  claim losses.only_marks_and_halts(state, old state)
  claim every told in result { is_for_saved_change(state, router, told, tx.now) }
  claim every told in result {
    if told.order is :go {
      state.changes.row(told.change) is some(change)
        and change.is_harmless(state.survey(tx.now), state.list_named_by(change))
        and not is_halted(state, change)
        and (change.rollout is none or has_harmless_wave(state, state.survey(tx.now), tx.now))
    }
  }

  losses.look_before_instructing(edit state, tx, router)
  review_imminent(edit state, tx, router)
  saved_instructions(state, router, tx.now)
}

// Makes sure that a go-ahead rests on the latest links, hours and approval.
fn review_imminent(edit state: State, tx: Tx, router: Str) {
  claim identical(state.rooftops, old state.rooftops)
  claim state.only_moves_changes_on(old state)
  claim every id: Text {
    if is_about_to_act(state, router, id, tx.now) {
      is_safe(state, id, tx.now) and is_wave_safe(state, state.survey(tx.now), tx.now)
    }
  }

  if not timetable.acts_soon(state, router, tx.now) { return }

  // They're all reviewed, so that those that have missed their time get new ones in order.
  var forecast = state.forecast(tx.now)
  ids = wave_planner.farthest_first(state, forecast.network, timetable.imminent(state, tx.now))
  for done, id in ids {
    invariant every other: Text {
      if is_about_to_act(state, router, other, tx.now) {
        ids[done..].has(other) or is_safe(state, other, tx.now)
      }
    }

    _ = review(edit state, tx, id, edit forecast)
  }

  wave_planner.recall_unsafe_wave(edit state, edit forecast, tx.now)
}

spec fn is_about_to_act(state: State, router: Text, id: Text, now: Moment) -> Bool {
  state.changes.row(id) is some(change)
    and acts_in(change.proposal.action, router)
    and time_of(state, id) is some(switch_at)
    and now < switch_at <= now + slots.notice
}

fn saved_instructions(state: State, router: Str, now: Moment) -> List<Instruction> {
  claim every told in result { is_for_saved_change(state, router, told, now) }

  current = state.changes.all_by(it => it.switch_at).after(now - slots.recovery)
  var all = List<Instruction>()
  for id in current.keys() {
    found = state.changes.read(id, change => instructions.for_router(router, id, change, now))
    if found is some(some(instruction)) { all.push(instruction) }
  }

  all
}

spec fn is_for_saved_change(state: State, router: Text, told: Instruction, now: Moment) -> Bool {
  state.changes.row(told.change) is some(change) and told.is_true_to(change, router, now)
}
