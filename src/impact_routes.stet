// The routes that show volunteers who would be cut off, before they propose anything.
import error
import json { Json }
import time { Hour }
import server/http { Request }
import server/verbs { Verbs }
import ./access { Volunteer }
import ./actions { Action }
import ./impacts { Impact }
import ./rooftops { Rooftop, RouterName }
import ./state { database, State }

pub fn add_routes(edit router: http.Router<Text>) {
  router.read("GET /routers/:name/dependents", show_dependents)
  router.read("POST /preview", preview)
}

// A house's name says where it is, just as its address does, so a neighbor is shown neither.
pub data Household { router: Text, household: Text?, address: Text? }
pub Household is Json { writes_null = true }

fn Household.for_owner_of(self, own: Set<Text>) -> Household {
  if own.has(@router) {
    self
  } else {
    Household { router: @router, household: none, address: none }
  }
}

pub fn households(state: State, routers: [Text]) -> List<Household> {
  routers.map(router => {
    Rooftop { household, address, .. } = state.rooftop(router)
    Household { router, household, address }
  })
}

pub data ImpactView is Json {
  other_households: List<Household>,
  might_need_visit: List<Household>,
  unreachable: List<Text>,
  restarting_backups: List<Text>,
  order: List<Text>,
  common_hours: List<Hour>,
}

pub fn ImpactView.new(state: State, action: Action, impact: Impact) -> ImpactView {
  ImpactView {
    other_households: households(state, impact.bystanders(action)),
    might_need_visit: households(state, impact.at_risk(action)),
    unreachable: impact.unreachable(action),
    restarting_backups: impact.restarting_backups,
    order: impact.affected.map(each => each.router),
    common_hours: impact.hours,
  }
}

pub fn ImpactView.hide_homes_except(edit self, own: Set<Text>) {
  @other_households = @other_households.map(home => home.for_owner_of(own))
  @might_need_visit = @might_need_visit.map(home => home.for_owner_of(own))
}

data Dependents { hops: Int?, dependents: List<Household> }
Dependents is Json { writes_null = true }

fn show_dependents(_: Volunteer, request: Request, name: RouterName) -> Dependents {
  now = Clock.now()
  database.read(request, state => {
    if not state.rooftops.has(name) { fail error.not_found() }
    (current, restart) = (state.network(now), Action.restart(actions.Restart { router: name }))
    dependents = households(state, current.bystanders(restart))
    Dependents { hops: current.hops_of(name), dependents }
  })
}

pub fn check_actors(state: State, action: Action) {
  for name in action.actors() {
    is_in_service = state.rooftops.get(name) is some(rooftop) and not rooftop.is_retired
    error.check(is_in_service, "a router is unknown or retired", code: "unknown_router")
  }
}

data Question is Json { action: Action }

fn preview(_: Volunteer, request: Request, question: Question) -> ImpactView {
  now = Clock.now()
  database.read(request, state => {
    check_actors(state, question.action)
    ImpactView(state, question.action, state.impact(question.action, now))
  })
}
