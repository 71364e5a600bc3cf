// What people are shown of a change.
import format
import json { Json }
import ./changes { Change, Proposal, Report }
import ./impact_views { ImpactView }
import ./impacts { Impact }
import ./plans { Step }
import ./state { State }

pub type Status =
  | waiting
  | preparing
  | released
  | recalled
  | canceled
  | done
  | not_applied
  | mismatched
  | unconfirmed

fn status_of(change: Change) -> Status {
  match change.stage {
    :waiting => :waiting
    :preparing(_) => :preparing
    :released(_) => :released
    :recalled(_) => :recalled
    :canceled => :canceled
    :ended(_, was_recalled) => final_status(change, was_recalled)
  }
}

fn final_status(change: Change, was_recalled: Bool) -> Status {
  reports = change.reports
  applied = reports.count(report => report.outcome is :applied)
  if was_recalled and applied == 0 { return :recalled }
  if 0 < applied < reports.size { return :mismatched }
  if reports.size < change.proposal.action.actors().size { return :unconfirmed }
  if applied > 0 { :done } else { :not_applied }
}

pub type Obstacle =
  | approval
  | unreachable_routers
  | restarting_backups
  | common_hours
  | acknowledgments
  | rollout_halted

fn obstacles(state: State, change: Change, impact: Impact) -> List<Obstacle> {
  Obstacle.all.filter(obstacle => match obstacle {
    :approval => change.needs_approval(impact, state.shared_list_of(change))
    :unreachable_routers => not impact.unreachable(change.proposal.action).is_empty()
    :restarting_backups => not impact.restarting_backups.is_empty()
    :common_hours => impact.hours.is_empty()
    :acknowledgments =>
      change.plan() is some(plan) and plan.steps.any(step => not step.is_acknowledged)
    :rollout_halted => state.halts(change)
  })
}

pub data Summary {
  id: Text,
  status: Status,
  proposal: Proposal,
  switch_at: Moment?,
  rollout: Text?,
}

pub Summary is Json { writes_null = true }

pub fn Summary.new(id: Str, change: Change) -> Summary {
  switch_at = change.plan()?.slot.switch_at
  Summary {
    id,
    status: status_of(change),
    proposal: change.proposal,
    switch_at,
    rollout: change.rollout,
  }
}

pub data ApprovalView { coordinator_id: Text, households: List<Text>, at: Moment }

fn approval_of(state: State, change: Change) -> ApprovalView? {
  approval = try change.approval
  households = approval.households + state.shared_list_of(change).households.keys()
  ApprovalView { coordinator_id: approval.coordinator_id, households, at: approval.at }
}

pub data Details {
  summary: format.Flat<Summary>,
  waiting_for: List<Obstacle> = [],
  impact: ImpactView? = none,
  approval: ApprovalView?,
  steps: List<Step>,
  reports: List<Report>,
}

pub Details is Json { writes_null = true }

// `impact` is for the network as it is now, so it's shown only until the change is released.
pub fn Details.new(state: State, id: Str, impact: Impact) -> Details {
  change = state.change(id)
  var details = Details {
    summary: format.Flat { value: Summary(id, change) },
    approval: approval_of(state, change),
    steps: change.plan()?.steps else [],
    reports: change.reports,
  }

  if change.is_pending() {
    details.waiting_for = obstacles(state, change, impact)
    details.impact = ImpactView(state, change.proposal.action, impact)
  }

  details
}
