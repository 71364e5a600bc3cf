// The routes by which volunteers propose changes, coordinators approve them, and owners see them.
import error
import json { Json }
import server/http { Created, Reply, Request, Response, SignedIn }
import server/verbs { Verbs }
import ./access { Coordinator, Role, Volunteer }
import ./actions { Action }
import ./change_requests { Consent, check_actors, incomplete_list, too_late }
import ./change_views { Details, Summary }
import ./changes { Approval, Change, Proposal }
import ./network { Network }
import ./pages { PageQuery }
import ./planner
import ./reality { may_disturb }
import ./rooftops { Label, RouterName }
import ./state { database, State }

pub fn add_routes(edit router: http.Router<Text>) {
  router.write("POST /changes", propose)
  router.read("GET /changes", list)
  router.read("GET /changes/:id", show)
  router.write("POST /changes/:id/cancel", cancel)

  // An approval may name every router in the network.
  router.with(http.Options { max_body: 1 << 20 }, group => {
    group.write("POST /changes/:id/approve", approve)
  })
}

// It may search the network for each of 500 restarts, so main gives it a rollout's limits.
pub fn add_list_for_router(edit router: http.Router<Text>) {
  router.read("GET /routers/:name/changes", list_for_router)
}

data NewChange is Json { action: Action, reason: Label }

fn propose(by: Volunteer, request: Request, new: NewChange) -> Response {
  database.write(request, by.caller, (state, tx) => {
    check_actors(state, new.action)
    id = tx.new_id()
    proposal = Proposal {
      action: new.action,
      reason: new.reason,
      proposer_id: tx.user_id,
      at: tx.now,
    }

    state.changes.insert(id, Change(proposal))
    impact = planner.review_alone(edit state, tx, id)
    Created(Details(state, id, impact)).respond()
  })
}

data Filter is http.Query { open: Bool = false }

data ChangePage { changes: List<Summary>, next: Text? }
ChangePage is Json { writes_null = true }

fn list(_: Volunteer, request: Request, query: PageQuery, filter: Filter) -> ChangePage {
  database.read(request, state => {
    page = if filter.open {
      open = state.changes.all_by(it => it.open).reversed()
      open.page(query.from, query.limit, (id, change) => Summary(id, change))
    } else {
      state.changes.all()
        .reversed()
        .page(query.from, query.limit, (id, change) => Summary(id, change))
    }

    ChangePage { changes: page.items, next: page.next }
  })
}

fn list_for_router(
  caller: SignedIn<Text>,
  request: Request,
  name: RouterName,
  query: PageQuery,
) -> ChangePage {
  now = Clock.now()
  database.read(request, state => {
    _ = access.visible_rooftop(state, caller, name)
    network = state.network(now)
    open = state.changes.all_by(it => it.open).reversed()
    page = open.page(query.from, query.limit, (id, change) => entry_for(name, id, change, network))
    ChangePage { changes: page.items, next: page.next }
  })
}

// Returns none if the change doesn't belong on the router's list.
fn entry_for(router: Text, id: Str, change: Change, network: Network) -> Summary? {
  claim if change.is_open() and may_disturb(network.roster.survey, change.proposal.action, router) {
    result?.id == id
  }

  if change.concerns(Set.of([router]), network) { Summary(id, change) } else { none }
}

fn show(caller: SignedIn<Text>, request: Request, id: Str) -> Details {
  now = Clock.now()
  database.read(request, state => visible_details(state, caller, id, now))
}

fn visible_details(state: State, caller: SignedIn<Text>, id: Str, now: Moment) -> Details {
  // I can read every open change that may disturb my home.
  claim if state.changes.row(id) is some(change) and change.is_open() {
    every mine: Text {
      if state.is_owner(caller.id, mine)
          and may_disturb(state.survey(now), change.proposal.action, mine) {
        succeeds
      }
    }
  }

  // No neighbor learns where I live.
  claim if succeeds and caller.role < Role.volunteer.rank and result.impact is some(impact) {
    every home in impact.other_households + impact.might_need_visit {
      state.is_owner(caller.id, home.router) or (home.household is none and home.address is none)
    }
  }

  // Anyone can join and make up an id, so that mustn't cost a reading of the network.
  if not state.changes.has(id) { fail error.not_found() }

  forecast = state.forecast(now)
  change = access.visible_change(state, caller, id, forecast.network)
  var details = Details(state, id, forecast.impact(change.proposal.action))
  if not access.sees_every_router(caller) and edit details.impact is some(impact) {
    impact.hide_homes_except(state.routers_owned_by(caller.id))
  }

  details
}

fn approve(by: Coordinator, request: Request, id: Str, consent: Consent) -> Response {
  database.write(request, by, (state, tx) => {
    access.permit_coordinator(tx)
    var change = error.found(state.changes.get(id))
    if not change.is_pending() { fail too_late() }

    households = consent.known_households(state).keys()
    approval = Approval { coordinator_id: tx.user_id, households, at: tx.now }
    if not change.approve(approval, state.impact(change.proposal.action, tx.now)) {
      fail incomplete_list()
    }

    state.changes.put(id, change)
    impact = planner.review_alone(edit state, tx, id)
    http.json_of(200, Details(state, id, impact))
  })
}

fn cancel(by: Volunteer, request: Request, id: Str) -> Response {
  database.write(request, by.caller, (state, tx) => {
    var change = error.found(state.changes.get(id))
    access.permit_cancel(by, change.proposal.proposer_id)
    if not change.cancel(tx.now) { fail too_late() }
    state.changes.put(id, change)
    http.json_of(200, Summary(id, change))
  })
}
