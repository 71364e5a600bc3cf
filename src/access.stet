// Who may do what. A handler's first parameter is one of the callers here.
import error
import json { Json }
import server/api_keys
import server/http { SignedIn }
import server/saved_state { Tx }
import server/verbs
import ./changes { Change }
import ./network { Network }
import ./rooftops { Rooftop }
import ./state { State }

const volunteer_rank = 1
const coordinator_rank = 2

// Each role includes those before it. `rank` is the number that's saved with a member.
pub table Role | rank: Int {
  resident     | 0
  volunteer    | volunteer_rank
  coordinator  | coordinator_rank
  admin        | 3
}

pub Role is Json

pub type Volunteer = verbs.HasRole<Text, volunteer_rank>
pub type Coordinator = http.Staff<Text>  // main sets the staff's role.

pub fn has_role(tx: Tx, member_id: Str, role: Role) -> Bool {
  tx.members.get(member_id) is some(member) and member.role >= role.rank
}

// Neither a proposal nor an approval outlasts the role that allowed it.
pub fn recheck_roles(tx: Tx, edit change: Change) {
  if not has_role(tx, change.proposal.proposer_id, :volunteer) { _ = change.cancel(tx.now) }
  if change.approval is some(approval)
      and change.can_be_stopped(tx.now)
      and not has_role(tx, approval.coordinator_id, :coordinator) {
    change.withdraw_approval()
  }
}

pub fn permit_cancel(by: Volunteer, proposer_id: Str) {
  if by.caller.id != proposer_id and by.caller.role < coordinator_rank {
    fail error.forbidden("only its proposer or a coordinator may", code: "not_proposer")
  }
}

// The route has tested its caller's role, but the proof of `State.rules` only knows the change's.
pub fn permit_coordinator(tx: Tx) {
  if tx.role < coordinator_rank { fail error.forbidden() }
}

pub fn sees_every_router(caller: SignedIn<Text>) -> Bool { caller.role >= volunteer_rank }

// To a resident, someone else's router gets 404, as if it didn't exist.
pub fn visible_rooftop(state: State, caller: SignedIn<Text>, name: Str) -> Rooftop {
  claim if succeeds {
    caller.role >= volunteer_rank or result.owner_id == caller.id
  }

  rooftop = error.found(state.rooftops.get(name))
  if not sees_every_router(caller) and rooftop.owner_id != caller.id { fail error.not_found() }
  rooftop
}

type Lookup = found(Rooftop) | refused(error.Error)

fn look_up(state: State, caller: SignedIn<Text>, name: Str) -> Lookup {
  :found(visible_rooftop(state, caller, name) catch refusal { return :refused(refusal) })
}

// Whatever a resident looks up, the answer or the refusal is the same as if someone else's router
// didn't exist. Nothing calls this, since it's only here to be proved.
pub fn hides_other_routers(
  edit state: State,
  caller: SignedIn<Text>,
  asked: Str,
  hidden: Str,
) -> ProofOnly<Bool> fails nothing {
  claim result

  rooftop = state.rooftops.get(hidden) else return proof_only(true)
  if caller.role > Role.resident.rank or rooftop.owner_id == caller.id { return proof_only(true) }

  before = look_up(state, caller, asked)
  state.rooftops.remove(hidden)
  after = look_up(state, caller, asked)
  proof_only(identical(before, after))
}

pub fn own_rooftop(state: State, tx: Tx, caller: SignedIn<Text>, name: Str) -> Rooftop {
  claim if succeeds { result.owner_id == tx.user_id }

  rooftop = visible_rooftop(state, caller, name)
  if rooftop.owner_id != tx.user_id {
    fail error.forbidden("only its owner may", code: "not_owner")
  }

  rooftop
}

// To a resident, a change that concerns none of their routers gets 404, as if it didn't exist.
pub fn visible_change(state: State, caller: SignedIn<Text>, id: Str, network: Network) -> Change {
  change = error.found(state.changes.get(id))
  if not sees_every_router(caller)
      and not change.concerns(state.routers_owned_by(caller.id), network) {
    fail error.not_found()
  }

  change
}

// The name of the router whose key signed this request in. To server/api_keys, each router is a
// team.
pub fn calling_router(tx: Tx, caller: SignedIn<Text>) -> Text {
  api_keys.team_of(tx.members, caller) else fail error.new(401, code: "key_revoked")
}

// To a router, a change whose plan doesn't include it gets 404.
pub fn change_affecting(state: State, router: Str, id: Str) -> Change {
  change = error.found(state.changes.get(id))
  if change.plan()?.step_of(router) is none { fail error.not_found() }
  change
}
