// What a router is told about a change when it checks in.
import json { Json }
import ./actions { Action }
import ./changes { Change }

pub type Order = acknowledge | wait | go | report

// Returns none if the router has nothing to do with this change at present.
pub fn order_for(router: Str, change: Change, now: Moment) -> Order? {
  // A router that has just restarted is never told to do it again, and one end of a link is never
  // told to switch unless the other has acknowledged.
  claim if result == :go {
    change.proposal.action.actors().has(router)
      and change.stage is :released(plan)
      and now < plan.slot.switch_at
      and plan.is_acknowledged_by(change.proposal.action.actors())
  }

  claim if result == :acknowledge {
    change.stage is :preparing(plan)
      and plan.step_of(router) is some(own)
      and every step in plan.steps {
        if step.hops > own.hops { step.is_acknowledged }
      }
  }

  plan = try change.plan()
  step = try plan.step_of(router)
  if change.reports.any(report => report.router == router) { return none }
  if change.may_have_acted(router, now) { return :report }
  if now >= plan.slot.switch_at { return none }

  match change.stage {
    :preparing(_) if step.is_acknowledged => :wait
    :preparing(_) if plan.is_turn_of(step) => :acknowledge
    :released(_) => if change.proposal.action.actors().has(router) { :go } else { :wait }
    else => none
  }
}

pub data Instruction is Json {
  change: Text,
  order: Order,
  action: Action,
  switch_at: Moment,
  fall_back_at: Moment?,  // only for a retune
}

pub fn for_router(router: Str, id: Str, change: Change, now: Moment) -> Instruction? {
  order = try order_for(router, change, now)
  (action, slot) = (change.proposal.action, try change.plan()?.slot)
  fall_back_at = if action is :retune(_) { some(slot.fall_back_at()) } else { none }
  Instruction { change: id, order, action, switch_at: slot.switch_at, fall_back_at }
}
