// The routes that routers call, each with its own key.
import error
import json { Json }
import server/http { Request, Response, SignedIn }
import server/verbs { Verbs }
import ./access
import ./actions { Action }
import ./changes { Change, Outcome, Report }
import ./instructions { Instruction }
import ./planner
import ./rooftops { CheckIn, Links }
import ./state { database }

pub fn add_routes(edit router: http.Router<Text>) {
  router.with(http.Options { caller_kinds: ["team_key"] }, group => {
    group.write("POST /device/check-in", check_in)
    group.write("POST /device/changes/:id/acknowledge", acknowledge)
    group.write("POST /device/changes/:id/report", report)
  })
}

data Status is Json { links: Links, has_uplink: Bool = false }

// Few routers have a clock that survives a restart, so each reply tells the time.
data Orders is Json { now: Moment, instructions: List<Instruction> }

fn check_in(caller: SignedIn<Text>, request: Request, status: Status) -> Response {
  claim before planner.instruct(_, _, router) {
    any access.calling_router(_, _) returned own { own == router }
  }

  database.write(request, caller, (state, tx) => {
    name = access.calling_router(tx, caller)
    var rooftop = state.rooftop(name)
    rooftop.lost_in_change = none
    rooftop.last_check_in = CheckIn {
      at: tx.now,
      links: status.links,
      has_uplink: status.has_uplink,
    }

    state.rooftops.put(name, rooftop)
    http.json_of(200, Orders { now: tx.now, instructions: planner.instruct(edit state, tx, name) })
  })
}

data Acknowledgment is Json { action: Action, switch_at: Moment }

fn acknowledge(
  caller: SignedIn<Text>,
  request: Request,
  id: Str,
  given: Acknowledgment,
) -> Response {
  // A key speaks only for its own router, and acknowledges only what it sent.
  claim before Change.acknowledge(_, router, action, switch_at) {
    action == given.action
      and switch_at == given.switch_at
      and any access.calling_router(_, _) returned own { own == router }
  }

  database.write(request, caller, (state, tx) => {
    name = access.calling_router(tx, caller)
    var change = access.change_affecting(state, name, id)
    change.acknowledge(name, given.action, given.switch_at) catch refusal {
      fail match refusal {
        :not_asked => error.conflict("it isn't this router's turn", code: "not_asked")
        :different_instructions => error.conflict("check in again", code: "different_instructions")
      }
    }

    state.changes.put(id, change)
    http.empty(204)
  })
}

// `switch_at` is needed, but a report without one gets any other refusal first.
data NewReport is Json { outcome: Outcome, switch_at: Moment? }

fn report(caller: SignedIn<Text>, request: Request, id: Str, new: NewReport) -> Response {
  claim before Change.record(_, saved, switch_at, _) {
    saved.outcome == new.outcome
      and switch_at == new.switch_at
      and any access.calling_router(_, _) returned own { own == saved.router }
  }

  database.write(request, caller, (state, tx) => {
    name = access.calling_router(tx, caller)
    var change = access.change_affecting(state, name, id)
    change.record(
      Report { router: name, outcome: new.outcome },
      new.switch_at,
      tx.now,
    ) catch refusal {
      fail match refusal {
        :not_asked => error.conflict("this router has nothing to report yet", code: "not_asked")
        :no_time => error.bad_request("a report needs its switch_at")
        :different_instructions =>
          error.conflict("that isn't the latest attempt's time", code: "different_instructions")
      }
    }

    state.changes.put(id, change)
    http.empty(204)
  })
}
