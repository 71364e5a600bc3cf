// What volunteers are shown of a rollout.
import format
import json { Json }
import ./actions { Action, Restart }
import ./change_views
import ./impact_views { Household }
import ./rollouts { Status }
import ./state { State }

pub data Summary is Json { id: Text, reason: Text, wave_size: Int, status: Status }

pub fn Summary.new(state: State, id: Str) -> Summary {
  rollout = state.rollout(id)
  Summary {
    id,
    reason: rollout.reason,
    wave_size: rollout.wave_size,
    status: state.rollout_status(id),
  }
}

pub data Details is Json {
  summary: format.Flat<Summary>,
  other_households: List<Household>,
  halted_by: List<Text>,
  changes: List<change_views.Summary>,
}

pub fn Details.new(state: State, id: Str, now: Moment) -> Details {
  var changes = List<change_views.Summary>()
  for row in state.changes.all_with_key(it => it.rollout, id) {
    changes.push(change_views.Summary(row.key(), row.value()))
  }

  changes.sort_by(change => change.proposal.action.router())
  Details {
    summary: format.Flat { value: Summary(state, id) },
    other_households: impact_views.households(state, bystanders(state, id, now)),
    halted_by: if state.rollout_status(id) is :halted { state.rollout(id).halted_by } else { [] },
    changes,
  }
}

// Everyone whom a restart lists that has yet to be released, by name.
pub fn bystanders(state: State, id: Str, now: Moment) -> List<Text> {
  network = state.network(now)
  var listed = Set<Text>()
  for restart in state.pending_restarts(id) {
    action = Action.restart(Restart { router: state.router_of(restart) })
    listed.extend(network.bystanders(action))
  }

  listed.keys().sorted()
}
