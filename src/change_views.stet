// What volunteers are shown of a change.
import format
import json { Json }
import ./changes { Approval, Change, Proposal, Stage }
import ./impact_routes { ImpactView }
import ./network { Impact }
import ./plans { Step }
import ./state { State }

pub type Status = waiting | preparing | released | recalled | ended | canceled

fn status_of(stage: Stage) -> Status {
  match stage {
    :waiting => :waiting
    :preparing(_) => :preparing
    :released(_) => :released
    :recalled(_) => :recalled
    :ended(_, _) => :ended
    :canceled => :canceled
  }
}

pub type Obstacle = approval | unreachable_routers | common_hours | acknowledgments

fn obstacles(change: Change, impact: Impact) -> List<Obstacle> {
  Obstacle.all.filter(obstacle => match obstacle {
    :approval => change.needs_approval(impact)
    :unreachable_routers => not impact.unreachable().is_empty()
    :common_hours => impact.hours.is_empty()
    :acknowledgments =>
      change.plan() is some(plan) and plan.steps.any(step => not step.is_acknowledged)
  })
}

pub data Summary { id: Text, status: Status, proposal: Proposal, switch_at: Moment? }
pub Summary is Json { writes_null = true }

pub fn Summary.new(id: Str, change: Change) -> Summary {
  switch_at = change.plan()?.slot.switch_at
  Summary { id, status: status_of(change.stage), proposal: change.proposal, switch_at }
}

pub data Details {
  summary: format.Flat<Summary>,
  waiting_for: List<Obstacle> = [],
  impact: ImpactView? = none,
  approval: Approval?,
  steps: List<Step>,
}

pub Details is Json { writes_null = true }

// `impact` is for the network as it is now, so it's shown only until the change is released.
pub fn Details.new(state: State, id: Str, impact: Impact) -> Details {
  change = state.change(id)
  var details = Details {
    summary: format.Flat { value: Summary(id, change) },
    approval: change.approval,
    steps: change.plan()?.steps else [],
  }

  if change.is_pending() {
    details.waiting_for = obstacles(change, impact)
    details.impact = ImpactView(state, change.proposal.action, impact)
  }

  details
}
