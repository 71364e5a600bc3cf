// The routes by which people register routers and look after them.
import error
import json { Json }
import server/http { Created, Reply, Request, Response, SignedIn }
import server/saved_state { Tx }
import server/verbs { Verbs }
import ./access { Coordinator, Volunteer }
import ./pages { PageQuery }
import ./rooftops { Label, Rooftop, RouterName }
import ./state { database }

pub fn add_routes(edit router: http.Router<Text>) {
  router.write("POST /routers", register)
  router.read("GET /routers", list)
  router.read("GET /routers/:name", show)
  router.write("PATCH /routers/:name", correct)
}

data RooftopView { name: Text, owner_id: Text, household: Text, address: Text, is_gateway: Bool }
RooftopView is Json { writes_null = true }

fn view(name: Str, rooftop: Rooftop) -> RooftopView {
  Rooftop { owner_id, household, address, is_gateway } = rooftop
  RooftopView { name, owner_id, household, address, is_gateway }
}

data Registration is Json {
  name: RouterName,
  owner: Text,  // a member's name
  household: Label,
  address: Label,
  is_gateway: Bool = false,
}

fn register(by: Volunteer, request: Request, registration: Registration) -> Response {
  Registration { name, owner, household, address, is_gateway } = registration
  database.write(request, by.caller, (state, tx) => {
    if state.rooftops.has(name) { fail error.conflict("a router has that name", code: "taken") }
    rooftop = Rooftop { owner_id: id_of_owner(tx, owner), household, address, is_gateway }
    state.rooftops.insert(name, rooftop)
    Created(view(name, rooftop)).respond()
  })
}

fn id_of_owner(tx: Tx, name: Str) -> Text {
  member = tx.members.by_name(name)
    else fail error.bad_request("the owner has to join first", code: "unknown_owner")
  member.id
}

data RooftopPage { routers: List<RooftopView>, next: Text? }
RooftopPage is Json { writes_null = true }

fn list(caller: SignedIn<Text>, request: Request, query: PageQuery) -> RooftopPage {
  database.read(request, state => {
    page = if access.sees_every_router(caller) {
      state.rooftops.all().page(query.from, query.limit, (name, rooftop) => view(name, rooftop))
    } else {
      owned = state.rooftops.all_with_key(it => it.owner_id, caller.id)
      owned.page(query.from, query.limit, (name, rooftop) => view(name, rooftop))
    }

    RooftopPage { routers: page.items, next: page.next }
  })
}

fn show(caller: SignedIn<Text>, request: Request, name: RouterName) -> RooftopView {
  database.read(request, state => view(name, access.visible_rooftop(state, caller, name)))
}

data Correction { owner: Text?, household: Label?, address: Label?, is_gateway: Bool? }
Correction is Json { null_is_none = false }

fn correct(
  by: Coordinator,
  request: Request,
  name: RouterName,
  correction: Correction,
) -> Response {
  database.write(request, by, (state, tx) => {
    var rooftop = error.found(state.rooftops.get(name))
    if correction.owner is some(owner) { rooftop.owner_id = id_of_owner(tx, owner) }
    if correction.household is some(household) { rooftop.household = household }
    if correction.address is some(address) { rooftop.address = address }
    if correction.is_gateway is some(is_gateway) { rooftop.is_gateway = is_gateway }
    state.rooftops.put(name, rooftop)
    http.json_of(200, view(name, rooftop))
  })
}
