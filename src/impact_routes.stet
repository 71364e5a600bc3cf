// The routes that show volunteers who would be cut off, before they propose anything.
import error
import json { Json }
import server/http { Request }
import server/verbs { Verbs }
import ./access { Volunteer }
import ./actions { Action }
import ./change_requests { check_actors }
import ./impact_views { Household, ImpactView, households }
import ./rooftops { RouterName }
import ./state { database }

pub fn add_routes(edit router: http.Router<Text>) {
  router.read("GET /routers/:name/dependents", show_dependents)
  router.read("POST /preview", preview)
}

data Dependents { hops: Int?, dependents: List<Household> }
Dependents is Json { writes_null = true }

fn show_dependents(_: Volunteer, request: Request, name: RouterName) -> Dependents {
  now = Clock.now()
  database.read(request, state => {
    if not state.rooftops.has(name) { fail error.not_found() }
    (current, restart) = (state.network(now), Action.restart(actions.Restart { router: name }))
    dependents = households(state, current.bystanders(restart))
    Dependents { hops: current.hops_of(name), dependents }
  })
}

data Question is Json { action: Action }

fn preview(_: Volunteer, request: Request, question: Question) -> ImpactView {
  now = Clock.now()
  database.read(request, state => {
    check_actors(state, question.action)
    ImpactView(state, question.action, state.impact(question.action, now))
  })
}
