// What people are shown of an impact, and of the households in it.
import json { Json }
import time { Hour }
import ./actions { Action }
import ./impacts { Impact }
import ./rooftops { Rooftop }
import ./state { State }

// A house's name says where it is, just as its address does, so a neighbor is shown neither.
pub data Household { router: Text, household: Text?, address: Text? }
pub Household is Json { writes_null = true }

fn Household.for_owner_of(self, own: Set<Text>) -> Household {
  if own.has(@router) {
    self
  } else {
    Household { router: @router, household: none, address: none }
  }
}

pub fn households(state: State, routers: [Text]) -> List<Household> {
  routers.map(router => {
    Rooftop { household, address, .. } = state.rooftop(router)
    Household { router, household, address }
  })
}

pub data ImpactView is Json {
  other_households: List<Household>,
  might_need_visit: List<Household>,
  unreachable: List<Text>,
  restarting_backups: List<Text>,
  order: List<Text>,
  common_hours: List<Hour>,
}

pub fn ImpactView.new(state: State, action: Action, impact: Impact) -> ImpactView {
  ImpactView {
    other_households: households(state, impact.bystanders(action)),
    might_need_visit: households(state, impact.at_risk(action)),
    unreachable: impact.unreachable(action),
    restarting_backups: impact.restarting_backups,
    order: impact.affected.map(each => each.router),
    common_hours: impact.hours,
  }
}

pub fn ImpactView.hide_homes_except(edit self, own: Set<Text>) {
  @other_households = @other_households.map(home => home.for_owner_of(own))
  @might_need_visit = @might_need_visit.map(home => home.for_owner_of(own))
}
