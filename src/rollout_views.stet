// What volunteers are shown of a rollout.
import format
import json { Json }
import ./actions { Action, Restart }
import ./change_views
import ./impact_routes { Household }
import ./state { State }

pub type Status = running | halted | finished | canceled

pub fn status_of(state: State, id: Str) -> Status {
  if state.changes.count_by(it => it.open_in_rollout, id) == 0 { return :finished }
  if state.rollout(id).is_halted() { :halted } else { :running }
}

pub fn Status.is_open(self) -> Bool { self is :running | :halted }

pub data Summary is Json { id: Text, reason: Text, wave_size: Int, status: Status }

pub fn Summary.new(state: State, id: Str) -> Summary {
  rollout = state.rollout(id)
  Summary { id, reason: rollout.reason, wave_size: rollout.wave_size, status: status_of(state, id) }
}

pub data Details is Json {
  summary: format.Flat<Summary>,
  other_households: List<Household>,
  halted_by: List<Text>,
  changes: List<change_views.Summary>,
}

pub fn Details.new(state: State, id: Str, now: Moment) -> Details {
  var changes = List<change_views.Summary>()
  for row in state.changes.all_with_key(it => it.rollout, id) {
    changes.push(change_views.Summary(row.key(), row.value()))
  }

  changes.sort_by(change => change.proposal.action.router())
  Details {
    summary: format.Flat { value: Summary(state, id) },
    other_households: impact_routes.households(state, bystanders(state, id, now)),
    halted_by: if status_of(state, id) is :halted { state.rollout(id).halted_by } else { [] },
    changes,
  }
}

// Everyone whom a restart lists that has yet to be released, by name.
pub fn bystanders(state: State, id: Str, now: Moment) -> List<Text> {
  network = state.network(now)
  var listed = Set<Text>()
  for restart in state.pending_restarts(id) {
    action = Action.restart(Restart { router: state.router_of(restart) })
    listed.extend(network.impact(action).bystanders(action))
  }

  listed.keys().sorted()
}
