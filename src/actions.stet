// What a volunteer can propose.
import json { Json }
import ./rooftops { Links, RouterName }

pub type Action = restart(Restart) | retune(Retune)
pub Action is Json { tag = :member("type") }

pub data Restart { router: RouterName }

pub type Megahertz = Int where it > 0
pub data Radio { frequency_mhz: Megahertz, width_mhz: Megahertz }

// Gives new settings to the links between `router` and its peers. A sector antenna has several
// peers. An end that can't reach the other afterward goes to `fallback`.
pub data Retune { router: RouterName, peers: Links, settings: Radio, fallback: Radio }
  where not peers.is_empty(), "needs a peer",
    not peers.has(router), "a router can't be its own peer",
    settings != fallback, "the fallback has to differ from the new settings"

// The router that the action is for. Every other household is a bystander.
pub fn Action.router(self) -> Str {
  match self {
    :restart(restart) => restart.router
    :retune(retune) => retune.router
  }
}

// The routers that carry the action out.
pub fn Action.actors(self) -> List<Text> {
  claim every name: Text {
    result.has(name)
      == (name == @router() or (self is :retune(retune) and retune.peers.any(peer => peer == name)))
  }

  var actors: List<Text> = [@router()]
  if self is :retune(retune) {
    for peer in retune.peers { actors.push_unique(peer) }
  }

  actors
}

// The ends of the links that it retunes. A restart has none.
pub fn Action.link_ends(self) -> List<Text> {
  if self is :retune(_) { @actors() } else { [] }
}

// Whether some link is retuned by both.
pub fn Action.shares_link_with(self, other: Action) -> Bool {
  :retune(ours) = self else return false
  :retune(theirs) = other else return false
  if ours.router == theirs.router { return ours.peers.any(peer => theirs.peers.has(peer)) }
  ours.peers.has(theirs.router) and theirs.peers.has(ours.router)
}
