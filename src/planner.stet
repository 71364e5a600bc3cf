// Reviews the saved changes against the network as it is now.
import server/jobs
import server/saved_state { Tx }
import ./access
import ./instructions { Instruction }
import ./network { Impact }
import ./plans { Plan }
import ./rooftops { Rooftop }
import ./slots
import ./state { database, State }

pub fn run() {
  jobs.when_due(
    database,
    state => state.changes.times(it => it.review_at),
    (state, tx, id) => { _ = review(edit state, tx, id) },
  )
}

// Returns the impact that it went by.
pub fn review(edit state: State, tx: Tx, id: Str) -> Impact {
  var change = state.change(id)

  // Neither a proposal nor an approval outlasts the role that allowed it.
  if not access.has_role(tx, change.proposal.proposer_id, :volunteer) { _ = change.cancel(tx.now) }
  if change.approval is some(approval)
      and change.can_be_stopped(tx.now)
      and not access.has_role(tx, approval.coordinator_id, :coordinator) {
    change.withdraw_approval()
  }

  impact = state.network(tx.now).impact(change.proposal.action)
  was_open = change.is_open()
  change.review(impact, times_taken(state, tx.now, id), tx.now)
  if was_open and change.stage is :ended(plan, _) {
    note_lost_routers(edit state, id, plan, tx.now)
  }

  state.changes.put(id, change)
  impact
}

fn note_lost_routers(edit state: State, id: Str, plan: Plan, now: Moment) {
  for step in plan.steps {
    rooftop = state.rooftop(step.router)
    if rooftop.is_silent(now) and not rooftop.is_retired {
      state.rooftops.put(step.router, Rooftop { ..rooftop, lost_in_change: id })
    }
  }
}

// The router's instructions, soonest first.
pub fn instruct(edit state: State, tx: Tx, router: Str) -> List<Instruction> {
  // Reviewing here means that a go-ahead always rests on the latest links, hours and approval.
  imminent = state.changes.all_by(it => it.switch_at).after(tx.now).through(tx.now + slots.notice)
  for id in imminent.keys() {
    if state.change(id).proposal.action.actors().has(router) { _ = review(edit state, tx, id) }
  }

  current = state.changes.all_by(it => it.switch_at).after(tx.now - slots.recovery)
  current.filter_map(row => {
    row.read(change => instructions.for_router(router, row.key(), change, tx.now))
  })
}

fn times_taken(state: State, now: Moment, own_id: Str) -> List<Moment> {
  state.changes.all_by(it => it.switch_at).from(now).filter_map(row => {
    if row.key() == own_id { none } else { row.read(change => change.plan()?.slot.switch_at) }
  })
}
