// The routes by which a restart is rolled out to many routers.
import error
import json { Json }
import server/http { Created, Reply, Request, Response }
import server/verbs { Verbs }
import ./access { Coordinator, Volunteer }
import ./actions { Action, Restart }
import ./change_requests { Consent, check_actors, incomplete_list, too_late }
import ./changes { Change, Proposal, SharedList }
import ./pages { PageQuery }
import ./rollout_planner
import ./rollout_views { Details, Summary }
import ./rollouts { Rollout, WaveSize }
import ./rooftops { Label, RouterName }
import ./state { database }

pub fn add_routes(edit router: http.Router<Text>) {
  router.write("POST /rollouts", propose)
  router.read("GET /rollouts", list)
  router.read("GET /rollouts/:id", show)
  router.write("POST /rollouts/:id/resume", resume)
  router.write("POST /rollouts/:id/cancel", cancel)

  // An approval may name every router in the network.
  router.with(http.Options { max_body: 1 << 20 }, group => {
    group.write("POST /rollouts/:id/approve", approve)
  })
}

type Routers = List<RouterName>
  where 1 <= it.size <= 500, "must name 1 to 500 routers",
    Set.of(it).size == it.size, "can't name a router twice"

data NewRollout is Json { reason: Label, routers: Routers, wave_size: WaveSize = 20 }

fn propose(by: Volunteer, request: Request, new: NewRollout) -> Response {
  NewRollout { reason, routers, wave_size } = new
  restarts = routers.map(router => Action.restart(Restart { router }))
  database.write(request, by.caller, (state, tx) => {
    for action in restarts { check_actors(state, action) }
    if not state.open_rollouts().is_empty() {
      fail error.conflict("another rollout is running or halted", code: "rollout_open")
    }

    (id, proposer_id) = (tx.new_id(), tx.user_id)
    state.rollouts.insert(id, Rollout { reason, proposer_id, wave_size, review_at: tx.now })
    for action in restarts {
      proposal = Proposal { action, reason, proposer_id, at: tx.now }
      state.changes.insert(tx.new_id(), Change(proposal, rollout: id))
    }

    rollout_planner.review(edit state, tx, id)
    Created(Details(state, id, tx.now)).respond()
  })
}

data RolloutPage { rollouts: List<Summary>, next: Text? }
RolloutPage is Json { writes_null = true }

fn list(_: Volunteer, request: Request, query: PageQuery) -> RolloutPage {
  database.read(request, state => {
    newest_first = state.rollouts.all().reversed()
    page = newest_first.page(query.from, query.limit, (id, _) => Summary(state, id))
    RolloutPage { rollouts: page.items, next: page.next }
  })
}

fn show(_: Volunteer, request: Request, id: Str) -> Details {
  now = Clock.now()
  database.read(request, state => {
    if not state.rollouts.has(id) { fail error.not_found() }
    Details(state, id, now)
  })
}

fn approve(by: Coordinator, request: Request, id: Str, consent: Consent) -> Response {
  database.write(request, by, (state, tx) => {
    access.permit_coordinator(tx)
    if not state.rollouts.has(id) { fail error.not_found() }
    if not state.rollout_status(id).is_open() { fail too_late() }

    households = consent.known_households(state)
    if not rollout_views.bystanders(state, id, tx.now).all(name => households.has(name)) {
      fail incomplete_list()
    }

    list_id = tx.new_id()
    state.shared_lists.insert(list_id, SharedList { households: Frozen.of(households) })
    rollout_planner.approve(edit state, tx, id, list_id)
    http.json_of(200, Details(state, id, tx.now))
  })
}

fn resume(by: Coordinator, request: Request, id: Str) -> Response {
  database.write(request, by, (state, tx) => {
    access.permit_coordinator(tx)
    if not state.rollouts.has(id) { fail error.not_found() }
    if state.rollout_status(id) is not :halted {
      fail error.conflict("the rollout isn't halted", code: "not_halted")
    }

    _ = state.rollouts.update(id, rollout => rollout.halted_by.clear())
    rollout_planner.review(edit state, tx, id)
    http.json_of(200, Details(state, id, tx.now))
  })
}

fn cancel(by: Volunteer, request: Request, id: Str) -> Response {
  database.write(request, by.caller, (state, tx) => {
    access.permit_cancel(by, error.found(state.rollouts.get(id)).proposer_id)
    if not state.rollout_status(id).is_open() { fail too_late() }
    rollout_planner.cancel(edit state, id, tx.now)
    http.json_of(200, Details(state, id, tx.now))
  })
}
