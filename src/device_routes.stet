// The routes that routers call, each with its own key.
import json { Json }
import server/http { Request, Response, SignedIn }
import server/verbs { Verbs }
import ./access
import ./rooftops { CheckIn, Links }
import ./state { database }

pub fn add_routes(edit router: http.Router<Text>) {
  router.with(http.Options { caller_kinds: ["team_key"] }, group => {
    group.write("POST /device/check-in", check_in)
  })
}

data Status is Json { links: Links, has_uplink: Bool = false }

// Few routers have a clock that survives a restart, so each reply tells the time.
data Orders is Json { now: Moment }

fn check_in(caller: SignedIn<Text>, request: Request, status: Status) -> Response {
  database.write(request, caller, (state, tx) => {
    name = access.calling_router(tx, caller)
    var rooftop = state.rooftop(name)
    rooftop.last_check_in = CheckIn {
      at: tx.now,
      links: status.links,
      has_uplink: status.has_uplink,
    }

    state.rooftops.put(name, rooftop)
    http.json_of(200, Orders { now: tx.now })
  })
}
