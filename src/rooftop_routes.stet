// The routes by which people register routers and look after them.
import error
import json { Json }
import server/http { Created, Reply, Request, Response }
import server/saved_state { Tx }
import server/verbs { Verbs }
import ./access { Volunteer }
import ./rooftops { Label, Rooftop, RouterName }
import ./state { database }

pub fn add_routes(edit router: http.Router<Text>) { router.write("POST /routers", register) }

data RooftopView { name: Text, owner_id: Text, household: Text, address: Text, is_gateway: Bool }
RooftopView is Json { writes_null = true }

fn view(name: Str, rooftop: Rooftop) -> RooftopView {
  Rooftop { owner_id, household, address, is_gateway } = rooftop
  RooftopView { name, owner_id, household, address, is_gateway }
}

data Registration is Json {
  name: RouterName,
  owner: Text,  // a member's name
  household: Label,
  address: Label,
  is_gateway: Bool = false,
}

fn register(by: Volunteer, request: Request, registration: Registration) -> Response {
  Registration { name, owner, household, address, is_gateway } = registration
  database.write(request, by.caller, (state, tx) => {
    if state.rooftops.has(name) { fail error.conflict("a router has that name", code: "taken") }
    rooftop = Rooftop { owner_id: id_of_owner(tx, owner), household, address, is_gateway }
    state.rooftops.insert(name, rooftop)
    Created(view(name, rooftop)).respond()
  })
}

fn id_of_owner(tx: Tx, name: Str) -> Text {
  member = tx.members.by_name(name)
    else fail error.bad_request("the owner has to join first", code: "unknown_owner")
  member.id
}
