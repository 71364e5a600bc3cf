// The checks and refusals that previews, changes and rollouts have in common.
import error
import json { Json }
import ./actions { Action }
import ./state { State }

pub fn check_actors(state: State, action: Action) {
  for name in action.actors() {
    is_in_service = state.rooftops.get(name) is some(rooftop) and not rooftop.is_retired
    error.check(is_in_service, "a router is unknown or retired", code: "unknown_router")
  }
}

// The coordinator sends back the list that they read, so they can't approve one that has since
// grown.
pub data Consent is Json { households: List<Text> }

pub fn Consent.known_households(self, state: State) -> Set<Text> {
  are_known = @households.all(name => state.rooftops.has(name))
  error.check(are_known, "a router is unknown", code: "unknown_router")
  Set.of(@households)
}

pub fn incomplete_list() -> error.Error {
  error.conflict("it leaves out a household that would be cut off", code: "incomplete_list")
}

pub fn too_late() -> error.Error {
  error.conflict("the change is past that stage", code: "too_late")
}
