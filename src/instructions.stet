// What a router is told about a change when it checks in.
import json { Json }
import ./actions { Action }
import ./changes { Change }
import ./reality { acts_in }

pub type Order = acknowledge | wait | go | report

// Returns none if the router has nothing to do with this change at present.
pub fn order_for(router: Str, change: Change, now: Moment) -> Order? {
  // No router is told to go once the clock has reached its time, and one end of a link is never
  // told to switch unless the other has acknowledged.
  claim if result == :go {
    change.proposal.action.actors().has(router)
      and change.stage is :released(plan)
      and now < plan.slot.switch_at
      and plan.is_acknowledged_by(change.proposal.action.actors())
  }

  claim if result == :acknowledge {
    change.stage is :preparing(plan)
      and plan.step_of(router) is some(own)
      and every step in plan.steps {
        if step.hops > own.hops { step.is_acknowledged }
      }
  }

  plan = try change.plan()
  if change.stage is :preparing(_) and not plan.has_reached(router) { return none }
  step = try plan.step_of(router)
  if change.reports.any(report => report.router == router) { return none }
  if change.may_have_acted(router, now) { return :report }
  if now >= plan.slot.switch_at { return none }

  match change.stage {
    :preparing(_) if step.is_acknowledged => :wait
    :preparing(_) if plan.is_turn_of(step) => :acknowledge

    // The clock has been set back. A check-in reviews a change only once its slot has opened.
    :released(_) if now < plan.slot.opens_at() => :wait
    :released(_) => if change.proposal.action.actors().has(router) { :go } else { :wait }
    else => none
  }
}

pub data Instruction is Json {
  change: Text,
  order: Order,
  action: Action,
  switch_at: Moment,
  fall_back_at: Moment?,  // only for a retune
}

// It has the change's action and times. A go-ahead is only for an end, in the five minutes before
// the very time that every end acknowledged.
pub spec fn Instruction.is_true_to(self, change: Change, router: Text, now: Moment) -> Bool {
  is_as_planned = @action == change.proposal.action
    and @switch_at == change.plan()?.slot.switch_at
    and @fall_back_at == if @action is :retune(_) { some(@switch_at + 5m) } else { none }
  may_go = change.is_going_ahead(now) and @switch_at <= now + 5m and acts_in(@action, router)
  is_agreed = every end: Text {
    if acts_in(@action, end) { change.acknowledged_time(end) == @switch_at }
  }

  is_as_planned and (@order is not :go or (may_go and is_agreed))
}

pub fn for_router(router: Str, id: Str, change: Change, now: Moment) -> Instruction? {
  claim result?.order == order_for(router, change, now)
  claim if result is some(told) { told.change == id and told.is_true_to(change, router, now) }

  order = try order_for(router, change, now)
  (action, slot) = (change.proposal.action, try change.plan()?.slot)
  fall_back_at = if action is :retune(_) { some(slot.fall_back_at()) } else { none }
  Instruction { change: id, order, action, switch_at: slot.switch_at, fall_back_at }
}

// Whenever one end would be told to go, the other would be told just the same, unless it has
// already reported.
pub proof fn ends_are_told_the_same(near: Text, far: Text, id: Text, change: Change, now: Moment) {
  require acts_in(change.proposal.action, far)
  require every report in change.reports { report.router != far }
  claim if for_router(near, id, change, now) is some(told) and told.order is :go {
    for_router(far, id, change, now) == told
  }
}
