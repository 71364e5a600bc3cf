// All that a review has to know of what an action would do. `Forecast.impact` works it out.
import time { Hour }
import ./actions { Action }
import ./network { Affected, Disturbance }
import ./survey { Survey }

// The action's Disturbance, and the backups that it has to wait for.
pub data Impact { affected: List<Affected>, hours: List<Hour>, restarting_backups: List<Text> }

pub spec fn Impact.misses_nobody(self, survey: Survey, action: Action) -> Bool {
  Disturbance { affected: @affected, hours: @hours }.misses_nobody(survey, action)
}

pub fn Impact.bystanders(self, action: Action) -> List<Text> {
  network.bystanders_among(@affected, action)
}

// The routers that nobody could repair from afar if the action went wrong.
pub fn Impact.at_risk(self, action: Action) -> List<Text> {
  actors = Set.of(action.actors())
  @affected.filter(each => each.is_cut_off and actors.has(each.router)).map(each => each.router)
}

// The affected routers that can't be counted on to get instructions. One that's checking in can,
// whatever its route, but a link is only retuned if its ends have confirmed routes.
pub fn Impact.unreachable(self, action: Action) -> List<Text> {
  ends = Set.of(action.link_ends())
  @affected
    .filter(each => each.is_silent or (each.hops is none and ends.has(each.router)))
    .map(each => each.router)
}

pub fn Impact.has_silent_end(self, action: Action) -> Bool {
  ends = Set.of(action.link_ends())
  @affected.any(each => each.is_silent and ends.has(each.router))
}
