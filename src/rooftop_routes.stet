// The routes by which people register routers and look after them.
import error
import json { Json }
import server/api_keys
import server/auth
import server/http { Created, Reply, Request, Response, SignedIn }
import server/saved_state { Tx }
import server/verbs { Verbs }
import ./access { Coordinator, Role, Volunteer }
import ./acknowledgments
import ./pages { PageQuery }
import ./rooftops { Label, Rooftop, RouterName }
import ./slots { Hours }
import ./state { database, State }

pub fn add_routes(edit router: http.Router<Text>) {
  router.write("POST /routers", register)
  router.read("GET /routers", list)
  router.read("GET /routers/:name", show)
  router.write("PATCH /routers/:name", correct)
  router.write("PUT /routers/:name/hours", set_hours)
  router.read("GET /visits", list_visits)

  // These may rewrite every open change, which takes about a fifth of a second at the limits.
  router.with(http.Options { cpu: 2s }, group => {
    group.write("POST /routers/:name/key", replace_key)
    group.write("DELETE /routers/:name/key", retire)
  })
}

data RooftopView {
  name: Text,
  owner_id: Text,
  household: Text,
  address: Text,
  is_gateway: Bool,
  is_retired: Bool,
  hours: Hours,
  checked_in_at: Moment?,
  links: List<RouterName>,
  lost_in_change: Text?,
}

RooftopView is Json { writes_null = true }

fn view(name: Str, rooftop: Rooftop) -> RooftopView {
  RooftopView {
    name,
    owner_id: rooftop.owner_id,
    household: rooftop.household,
    address: rooftop.address,
    is_gateway: rooftop.is_gateway,
    is_retired: rooftop.is_retired,
    hours: rooftop.accepted_hours(),
    checked_in_at: rooftop.last_check_in?.at,
    links: rooftop.last_check_in?.links else [],
    lost_in_change: rooftop.lost_in_change,
  }
}

data Registration is Json {
  name: RouterName,
  owner: Text,  // a member's name
  household: Label,
  address: Label,
  is_gateway: Bool = false,
}

fn register(by: Volunteer, request: Request, registration: Registration) -> Response {
  Registration { name, owner, household, address, is_gateway } = registration
  database.write(request, by.caller, (state, tx) => {
    if state.rooftops.has(name) { fail error.conflict("a router has that name", code: "taken") }
    rooftop = Rooftop { owner_id: id_of_owner(tx, owner), household, address, is_gateway }
    state.rooftops.insert(name, rooftop)
    with_new_key(Created(view(name, rooftop)).respond(), edit tx, by.caller, name)
  })
}

// Gives the router a key in place of any that it had. This response is the only copy.
fn with_new_key(
  take response: Response,
  edit tx: Tx,
  caller: SignedIn<Text>,
  name: Str,
) -> Response {
  token = auth.new_prefixed_token("router_")
  api_keys.revoke_team_keys(edit tx, name)
  _ = api_keys.add(edit tx, caller, name, token, rights: :team(name))
  response.with_token("key", token)
}

fn id_of_owner(tx: Tx, name: Str) -> Text {
  member = tx.members.by_name(name)
    else fail error.bad_request("the owner has to join first", code: "unknown_owner")
  member.id
}

data RooftopPage { routers: List<RooftopView>, next: Text? }
RooftopPage is Json { writes_null = true }

fn list(caller: SignedIn<Text>, request: Request, query: PageQuery) -> RooftopPage {
  database.read(request, state => visible_page(state, caller, query))
}

fn visible_page(state: State, caller: SignedIn<Text>, query: PageQuery) -> RooftopPage {
  claim if succeeds and caller.role < Role.volunteer.rank {
    every shown in result.routers { shown.owner_id == caller.id }
  }

  page = if access.sees_every_router(caller) {
    state.rooftops.all().page(query.from, query.limit, (name, rooftop) => view(name, rooftop))
  } else {
    owned = state.rooftops.all_with_key(it => it.owner_id, caller.id)
    owned.page(query.from, query.limit, (name, rooftop) => view(name, rooftop))
  }

  RooftopPage { routers: page.items, next: page.next }
}

fn list_visits(_: Volunteer, request: Request, query: PageQuery) -> RooftopPage {
  database.read(request, state => {
    lost = state.rooftops.all_by(it => it.lost_in_change)
    page = lost.page(query.from, query.limit, (name, rooftop) => view(name, rooftop))
    RooftopPage { routers: page.items, next: page.next }
  })
}

fn show(caller: SignedIn<Text>, request: Request, name: RouterName) -> RooftopView {
  database.read(request, state => view(name, access.visible_rooftop(state, caller, name)))
}

data Correction { owner: Text?, household: Label?, address: Label?, is_gateway: Bool? }
Correction is Json { null_is_none = false }

fn correct(
  by: Coordinator,
  request: Request,
  name: RouterName,
  correction: Correction,
) -> Response {
  database.write(request, by, (state, tx) => {
    var rooftop = error.found(state.rooftops.get(name))
    if correction.owner is some(owner) { rooftop.give_to(id_of_owner(tx, owner)) }
    if correction.household is some(household) { rooftop.household = household }
    if correction.address is some(address) { rooftop.address = address }
    if correction.is_gateway is some(is_gateway) { rooftop.is_gateway = is_gateway }
    state.rooftops.put(name, rooftop)
    http.json_of(200, view(name, rooftop))
  })
}

data NewHours is Json { hours: Hours }

fn set_hours(
  caller: SignedIn<Text>,
  request: Request,
  name: RouterName,
  new: NewHours,
) -> Response {
  database.write(request, caller, (state, tx) => {
    rooftop = Rooftop { ..access.own_rooftop(state, tx, caller, name), hours: new.hours }
    state.rooftops.put(name, rooftop)
    http.json_of(200, view(name, rooftop))
  })
}

// Whoever has a router's key can invent backup routes for it, and so avoid the need for an
// approval. That's why a volunteer can't replace one.
fn replace_key(by: Coordinator, request: Request, name: RouterName) -> Response {
  database.write(request, by, (state, tx) => {
    var rooftop = Rooftop { ..error.found(state.rooftops.get(name)), is_retired: false }
    if edit rooftop.last_check_in is some(last) { last.is_revoked = true }
    state.rooftops.put(name, rooftop)
    acknowledgments.void_those_of(edit state, name, tx.now)
    with_new_key(Created(view(name, rooftop)).respond(), edit tx, http.caller_of_staff(by), name)
  })
}

fn retire(by: Coordinator, request: Request, name: RouterName) -> Response {
  database.write(request, by, (state, tx) => {
    rooftop = error.found(state.rooftops.get(name))
    state.rooftops.put(name, Rooftop {
      ..rooftop,
      is_retired: true,
      last_check_in: none,
      lost_in_change: none,
    })

    api_keys.revoke_team_keys(edit tx, name)
    acknowledgments.void_those_of(edit state, name, tx.now)
    http.empty(204)
  })
}
