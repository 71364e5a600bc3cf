// A proposed change, and how it moves from one stage to the next. Nothing here uses a port.
import server/store
import ./actions { Action }
import ./impacts { Impact }
import ./network { Network }
import ./plans { Plan }
import ./reality { acts_in, is_end_in, may_disturb, may_lose_route }
import ./rooftops { Label }
import ./survey { Survey }

pub type Stage =
  | waiting
  | preparing(Plan)  // Routers are acknowledging their instructions.
  | released(Plan)   // The actors are being told to go ahead.
  | recalled(Plan)   // The go-ahead was withdrawn, but an actor may not hear that in time.
  | ended(plan: Plan, was_recalled: Bool)
  | canceled

pub data Proposal { action: Action, reason: Label, proposer_id: Text, at: Moment }

// `households` names each by its router. A rollout's approval leaves that empty and has the id of
// a SharedList, since 500 restarts would otherwise each save up to 5,000 names.
pub data Approval {
  coordinator_id: Text,
  households: List<Text>,
  at: Moment,
  shared_list: Text? = none,
}

pub data SharedList { households: Frozen<Set<Text>> = Frozen.of(Set()) }

pub type Outcome = applied | fell_back | skipped
pub data Report { router: Text, outcome: Outcome }

// What a change's rollout says of it. The defaults are for a change that has none.
pub data Terms {
  shared_list: SharedList = SharedList {},  // the one that its approval names
  is_held: Bool = false,  // It may keep its time, but can't be released at present.
  is_halted: Bool = false,  // It can't have a time.
}

pub type Change {
  pub readonly proposal: Proposal,
  pub readonly approval: Approval? = none,
  pub readonly stage: Stage = :waiting,
  pub readonly reports: List<Report> = [],
  pub readonly is_wanted: Bool = true,  // Nobody has canceled it.
  pub readonly reviewed_at: Moment,

  // A report names its attempt by its time, so none of these is used again.
  skipped_times: List<Moment> = [],
  pub readonly rollout: Text? = none,
}
  claim if @stage is :released(plan) { has_every_end(plan, @proposal.action) }
  // Nothing else makes up an acknowledgment, or carries one over to another action or time.
  claim every method except [acknowledge] {
    @proposal == old @proposal and every router: Text {
      @acknowledged_time(router) is none
        or @acknowledged_time(router) == (old self).acknowledged_time(router)
    }
  }
  // Nor does anything else make up a report, or carry one over to another attempt.
  claim every method except [record] {
    if (old self).has_no_early_report() and not @reports.is_empty() {
      @reports == old @reports and @plan()?.slot == (old self).plan()?.slot
    }
  }
  claim every method {
    if (old self).has_no_early_report() { @has_no_early_report() }
  }

pub Change is store.Row

spec fn Change.has_no_early_report(self) -> Bool { not @is_pending() or @reports.is_empty() }

// The store tests this as it reads a row. It mustn't build a list or a set, since that could panic,
// and proofs know nothing of a table whose rows may not read back.
spec fn has_every_end(plan: Plan, action: Action) -> Bool {
  match action {
    :restart(restart) => plan.has_answer_from(restart.router)
    :retune(retune) => plan.has_answer_from(retune.router)
      and every peer in retune.peers { plan.has_answer_from(peer) }
  }
}

pub proof fn every_end_is_every_actor(plan: Plan, action: Action) {
  claim has_every_end(plan, action) == plan.is_acknowledged_by(action.actors())

  prove action.actors().has(action.router())

  if action is :retune(retune) {
    prove every peer in retune.peers { action.actors().has(peer) }
  }
}

pub fn Change.new(take proposal: Proposal, take rollout: Text? = none) -> Change {
  claim result.has_no_early_report()

  Change { reviewed_at: proposal.at, proposal, rollout }
}

pub fn Change.plan(self) -> read Plan? {
  match @stage {
    :preparing(plan) | :released(plan) | :recalled(plan) | :ended(plan, _) => plan
    :waiting | :canceled => none
  }
}

// The switching time for which the router has acknowledged the proposed action, if it has.
pub spec fn Change.acknowledged_time(self, router: Text) -> Moment? {
  plan = try @plan()
  if plan.has_answer_from(router) { plan.slot.switch_at } else { none }
}

pub fn Change.is_open(self) -> Bool { not (@stage is :ended(_, _) | :canceled) }

// Whether it has yet to be released.
pub fn Change.is_pending(self) -> Bool { @stage is :waiting | :preparing(_) }

// Whether its routers may have a go-ahead, or be acting on one.
pub fn Change.is_under_way(self) -> Bool { @stage is :released(_) | :recalled(_) }

pub fn Change.can_be_stopped(self, now: Moment) -> Bool {
  @is_pending() or (@stage is :released(plan) and now < plan.slot.switch_at)
}

// Whether any of these routers acts in it, is in its plan, or would be cut off by it. A router may
// come to depend on it after its release, so the network counts for as long as it's open.
pub fn Change.concerns(self, routers: Set<Text>, network: Network) -> Bool {
  claim every mine in routers {
    if @is_open() and may_disturb(network.roster.survey, @proposal.action, mine) { result }
  }

  action = @proposal.action
  action.actors().any(actor => routers.has(actor))
    or (@plan() is some(plan) and plan.steps.any(step => routers.has(step.router)))
    or (@is_open() and network.disturbance(action).affected.any(each => routers.has(each.router)))
}

spec fn Approval.names(self, household: Text, list: SharedList) -> Bool {
  @households.has(household) or list.households.has(household)
}

fn Approval.covers(self, households: [Text], list: SharedList) -> Bool {
  claim result == every household in households { @names(household, list) }

  listed = Set.of(@households)
  households.all(household => listed.has(household) or list.households.has(household))
}

pub fn Change.needs_approval(self, impact: Impact, list: SharedList) -> Bool {
  bystanders = impact.bystanders(@proposal.action)
  if @approval is some(approval) {
    not approval.covers(bystanders, list)
  } else {
    not bystanders.is_empty()
  }
}

// Returns false if the approval leaves out a household that would be cut off.
pub fn Change.approve(edit self, take approval: Approval, impact: Impact) -> Bool {
  if not approval.covers(impact.bystanders(@proposal.action), SharedList {}) { return false }
  @approval = approval
  true
}

// Each review checks that the list still has everyone.
pub fn Change.approve_by_list(edit self, coordinator_id: Str, list_id: Str, at: Moment) {
  @approval = Approval { coordinator_id, households: [], at, shared_list: list_id }
}

pub fn Change.withdraw_approval(edit self) { @approval = none }

// Whether the plan still has every affected router, and is within their hours.
fn fits(plan: Plan, impact: Impact) -> Bool {
  planned = Set.of(plan.steps.map(step => step.router))
  impact.affected.all(each => planned.has(each.router)) and impact.hours.has(plan.slot.local_hour())
}

fn Change.may_go_ahead(self, plan: Plan, impact: Impact, terms: Terms) -> Bool {
  claim if result { @wrongs_nobody(plan, impact, terms.shared_list) }
  claim if result { has_every_end(plan, @proposal.action) }

  proof every_end_is_every_actor(plan, @proposal.action)
  fits(plan, impact)
    and not terms.is_halted
    and not @needs_approval(impact, terms.shared_list)
    and impact.restarting_backups.is_empty()
    and not impact.has_silent_end(@proposal.action)
    and plan.is_acknowledged_by(impact.affected.map(each => each.router))
    and plan.is_acknowledged_by(@proposal.action.actors())
}

// What each affected household is owed, in its own terms.
spec fn Change.wrongs_nobody(self, plan: Plan, impact: Impact, list: SharedList) -> Bool {
  impact.hours.has(plan.slot.local_hour()) and every mine in impact.affected {
    was_told = any step in plan.steps { step.router == mine.router and step.is_acknowledged }
    was_listed = @approval is some(approval) and approval.names(mine.router, list)
    is_missing_end = mine.is_silent and is_end_in(@proposal.action, mine.router)
    was_told
      and not is_missing_end
      and (not mine.is_cut_off or mine.router == @proposal.action.router() or was_listed)
  }
}

// Rules 1, 4, 5 and 8, for each router that may really be disturbed.
pub spec fn Change.is_harmless(self, survey: Survey, list: SharedList) -> Bool {
  opaque
  plan = @plan() else return false
  action = @proposal.action
  every mine: Text {
    may_lose = may_lose_route(survey, action, mine)
    was_told = @acknowledged_time(mine) == plan.slot.switch_at
    was_listed = @approval is some(approval) and approval.names(mine, list)
    if may_lose or acts_in(action, mine) {
      was_told
        and survey.accepts(mine, plan.slot.local_hour())
        and (not may_lose or mine == action.router() or was_listed)
        and (not is_end_in(action, mine) or survey.is_heard(mine))
    }
  }
}

pub spec fn Change.is_going_ahead(self, now: Moment) -> Bool {
  @stage is :released(plan) and now < plan.slot.switch_at
}

// Moves the change on as far as its release or recall, given what it would do to the network as
// that is now. `taken` has the switching times of the other changes, apart from any that it may
// share.
pub fn Change.review(
  edit self,
  impact: Impact,
  taken: [Moment],
  now: Moment,
  terms: Terms = Terms {},
) {
  claim if @stage is :released(plan) and now < plan.slot.switch_at {
    @wrongs_nobody(plan, impact, terms.shared_list)
  }

  claim every survey: Survey {
    if @is_going_ahead(now) and impact.misses_nobody(survey, @proposal.action) {
      @is_harmless(survey, terms.shared_list)
    }
  }

  claim if terms.is_halted { not @is_going_ahead(now) and @stage is not :preparing(_) }
  claim if @plan() is some(plan) and plan.slot != (old self).plan()?.slot {
    not taken.has(plan.slot.switch_at)
      and not @skipped_times.has(plan.slot.switch_at)
      and now < plan.slot.switch_at
  }

  claim @is_open() == (old self).is_open()

  // It only waits for routers that it affects.
  claim if @stage is :preparing(plan) {
    every step in plan.steps {
      step.is_acknowledged or any each in impact.affected { each.router == step.router }
    }
  }

  @stage = @next_stage(impact, taken, now, terms)
  if edit @stage is :preparing(plan) { plan.excuse_unaffected(impact) }
  @note_review(now)
}

// A rollout is reviewed as a whole, so its restarts needn't all be saved again every minute.
fn Change.note_review(edit self, now: Moment) {
  if @rollout is none { @reviewed_at = now }
}

fn Change.next_stage(self, impact: Impact, taken: [Moment], now: Moment, terms: Terms) -> Stage {
  if @needs_new_time(impact, now) and @new_attempt(impact, taken, now, terms) is some(attempt) {
    return attempt
  }

  // With no better plan, one that doesn't fit keeps its slot, since the trouble may pass. It often
  // does, when it's only the change before this one that has taken some links down.
  match @stage {
    :preparing(plan) if terms.is_halted or now > plan.slot.release_by() => :waiting
    :preparing(plan) if @is_ready(plan, impact, now, terms) => :released(plan)
    :released(plan) if now < plan.slot.switch_at and not @may_go_ahead(plan, impact, terms) =>
      :recalled(plan)
    else => @stage
  }
}

fn Change.needs_new_time(self, impact: Impact, now: Moment) -> Bool {
  @stage is :waiting
    or (@stage is :preparing(plan) and (now > plan.slot.release_by() or not fits(plan, impact)))
}

// Any unreachable router holds up a release, though only a silent end of a link recalls one.
fn Change.is_ready(self, plan: Plan, impact: Impact, now: Moment, terms: Terms) -> Bool {
  now >= plan.slot.opens_at()
    and impact.unreachable(@proposal.action).is_empty()
    and not terms.is_held
    and @may_go_ahead(plan, impact, terms)
}

fn Change.new_attempt(self, impact: Impact, taken: [Moment], now: Moment, terms: Terms) -> Stage? {
  claim result is none | some(:preparing(_))

  if not @can_be_planned(impact, terms) { return none }
  :preparing(try plans.draw_up(@proposal.action, impact, taken + @skipped_times, now))
}

fn Change.can_be_planned(self, impact: Impact, terms: Terms) -> Bool {
  not terms.is_halted
    and not @needs_approval(impact, terms.shared_list)
    and impact.restarting_backups.is_empty()
}

// Those of these times that a review could give it if they weren't taken. There are none unless it
// needs a new one.
pub fn Change.usable_times(
  self,
  times: [Moment],
  impact: Impact,
  now: Moment,
  terms: Terms,
) -> List<Moment> {
  if not @needs_new_time(impact, now) or not @can_be_planned(impact, terms) { return [] }
  plans.suitable(times, impact, now).filter(time => not @skipped_times.has(time))
}

// Whether it has a time that it could give up, and still be given again.
pub fn Change.is_movable(self, impact: Impact, now: Moment, terms: Terms) -> Bool {
  @stage is :preparing(plan)
    and @can_be_planned(impact, terms)
    and impact.unreachable(@proposal.action).is_empty()
    and not plans.suitable([plan.slot.switch_at], impact, now).is_empty()
}

// Whether it's still under way, though its slot is over.
pub fn Change.is_overdue(self, now: Moment) -> Bool {
  @stage is :released(plan) | :recalled(plan) and now >= plan.slot.ends_at()
}

// Ends the attempt if it's overdue. The change then waits for another, or is over.
pub fn Change.end(edit self, now: Moment) {
  claim @stage == old @stage or not (@is_under_way() or @stage is :preparing(_))
  claim if (old self).is_open() and @stage is :ended(plan, _) {
    plan.slot == (old self).plan()?.slot and plan.slot.switch_at < now
  }

  if not @is_overdue(now) { return }
  plan = @plan() else panic("a change that's under way has a plan")
  if @should_retry() {
    @skipped_times.push(plan.slot.switch_at)
    @reports.clear()
    @stage = :waiting
  } else {
    @stage = :ended(plan, was_recalled: @stage is :recalled(_))
  }

  @note_review(now)
}

// It's safe to try again only if every actor has said that it did nothing.
fn Change.should_retry(self) -> Bool { @is_wanted and @was_skipped() }

fn Change.was_skipped(self) -> Bool {
  @proposal.action.actors().all(router => @reports.has(Report { router, outcome: :skipped }))
}

// Returns false if it's too late.
pub fn Change.cancel(edit self, now: Moment) -> Bool {
  claim if @stage is :released(plan) { not result and now >= plan.slot.switch_at }

  match @stage {
    :waiting | :preparing(_) => @stage = :canceled
    :released(plan) if now < plan.slot.switch_at => @stage = :recalled(plan)
    :released(_) | :ended(_, _) => return false
    :recalled(_) | :canceled => {}
  }

  @is_wanted = false
  true
}

// Cancels it if there's still time, and either way it's never tried again.
pub fn Change.abandon(edit self, now: Moment) {
  claim not @is_wanted and not @can_be_stopped(now)

  _ = @cancel(now)
  @is_wanted = false
}

pub type AcknowledgmentRefusal = not_asked | different_instructions

// The router repeats its instructions, so a late answer to an earlier plan can't count for this
// one.
pub fn Change.acknowledge(edit self, router: Str, action: Action, switch_at: Moment) {
  claim if succeeds {
    action == @proposal.action and @plan()?.slot.switch_at == switch_at
  }

  claim if succeeds { @acknowledged_time(router) == switch_at }
  claim if fails { @stage == old @stage }
  claim @proposal == old @proposal and every other: Text {
    other == router or @acknowledged_time(other) == (old self).acknowledged_time(other)
  }

  current = @plan() else fail AcknowledgmentRefusal.not_asked
  if action != @proposal.action or switch_at != current.slot.switch_at {
    fail AcknowledgmentRefusal.different_instructions
  }

  if current.step_of(router) is some(step) and step.is_acknowledged { return }
  if edit @stage is :preparing(plan) and plan.acknowledge(router) { return }
  fail AcknowledgmentRefusal.not_asked
}

// Whether it can still be stopped, and counts on an acknowledgment from the router.
pub fn Change.relies_on(self, router: Str, now: Moment) -> Bool {
  @can_be_stopped(now)
    and @plan() is some(plan)
    and plan.steps.any(step => step.router == router and step.is_acknowledged)
}

pub fn Change.distrust(edit self, router: Str, now: Moment) {
  claim if @can_be_stopped(now) { @acknowledged_time(router) is none }

  if @relies_on(router, now) { @start_over(now) }
}

// Gives up this attempt, unless it's too late. The change is still wanted.
pub fn Change.start_over(edit self, now: Moment) {
  if not @can_be_stopped(now) { return }
  @stage = if @stage is :released(plan) { :recalled(plan) } else { :waiting }
}

// Whether the router was to act, and its time has come.
pub fn Change.may_have_acted(self, router: Str, now: Moment) -> Bool {
  is_past = match @stage {
    :released(plan) | :recalled(plan) => now >= plan.slot.switch_at
    :ended(_, _) => true
    :waiting | :preparing(_) | :canceled => false
  }

  is_past and @proposal.action.actors().has(router)
}

pub fn Change.may_have_been_made(self, now: Moment) -> Bool {
  @may_have_acted(@proposal.action.router(), now) and not @was_skipped()
}

pub type ReportRefusal = not_asked | no_time | different_instructions

// Replaces any earlier report by that router. `switch_at` says which attempt it's about, so a late
// copy of a report on an earlier one can't count for this one.
pub fn Change.record(edit self, take report: Report, switch_at: Moment?, now: Moment) {
  claim @reports == old @reports or switch_at == @plan()?.slot.switch_at
  claim @stage == old @stage
  claim if fails { identical(self, old self) }

  if not @may_have_acted(report.router, now) { fail ReportRefusal.not_asked }
  if switch_at is none { fail ReportRefusal.no_time }
  if switch_at != @plan()?.slot.switch_at { fail ReportRefusal.different_instructions }
  @reports.retain(earlier => earlier.router != report.router)
  @reports.push(report)
}
