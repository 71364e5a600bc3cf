// The network at one moment, as the routers' check-ins describe it, and what an action would do to
// it.
//
// Doubt counts against a change. A link is a route only if both ends have reported it lately. But a
// router that has no such route may still be online, so it's counted as cut off along with any
// router that it might be linked to.
import graph
import time { Hour }
import ./actions { Action }
import ./mesh { Mesh, Outage }
import ./rooftops { Rooftop }
import ./roster { Roster }
import ./slots
import ./survey

pub type Network { roster: Roster, mesh: Mesh, hops: List<Int?>, doubtful_links: List<List<Size>> }

pub fn Network.new(rooftops: [(Text, Rooftop)], now: Moment) -> Network {
  proved require survey.are_distinct(rooftops)

  roster = Roster(rooftops, now)
  Roster { numbers, nodes, .. } = roster
  var gateways = List<Size>()
  var neighbors = List.filled(numbers.size, List<Size>())
  var doubtful_links = List.filled(numbers.size, List<Size>())
  for near, node in nodes {
    if node.has_uplink and not node.is_silent { gateways.push(near) }
    for far in node.links {
      is_heard = far < nodes.size and not nodes[far].is_silent
      is_seconded = is_heard and nodes[far].reports(near)
      if is_seconded and not node.is_silent {
        neighbors[near].push(far)
      } else if is_seconded or not is_heard or not node.is_silent {
        doubtful_links[near].push(far)
        doubtful_links[far].push(near)
      }
    }
  }

  confirmed = Mesh { gateways, neighbors }
  Network { roster, hops: confirmed.hops(:nothing), mesh: confirmed, doubtful_links }
}

// How far the router is from a gateway, or none if it has no confirmed route.
pub fn Network.hops_of(self, name: Str) -> Int? { @hops[try @roster.numbers.get(name)] }

// A router that acts in a change, or is cut off by it.
pub data Affected { router: Text, hops: Int?, is_cut_off: Bool }

// `affected` is in order, with the far ends first. `hours` are those that all their owners accept.
pub data Impact { affected: List<Affected>, hours: List<Hour> }

pub fn Network.impact(self, action: Action) -> Impact {
  actors = Set.of(action.actors())
  during = @mesh.hops(@outage(action))

  // A retired router has no node, and no route.
  var affected = actors.filter_map(name => {
    if @roster.has_node(name) {
      none
    } else {
      Affected { router: name, hops: none, is_cut_off: true }
    }
  })

  var stranded = List<Size>()
  for name, number in @roster.numbers {
    if during[number] is none and (@hops[number] is not none or actors.has(name)) {
      stranded.push(number)
    }
  }

  cut_off = graph.reachable(stranded, number => @unrouted_neighbors(number))
  var hours: List<Hour> = slots.any_hour
  for number, node in @roster.nodes {
    is_cut_off = cut_off.has(number)
    if is_cut_off or actors.has(node.name) {
      affected.push(Affected { router: node.name, hops: @hops[number], is_cut_off })
      hours.retain(hour => node.hours.has(hour))
    }
  }

  affected.sort_by_int(each => -(each.hops else @roster.nodes.size))
  Impact { affected, hours }
}

fn Network.unrouted_neighbors(self, number: Size) -> List<Size> {
  (@mesh.neighbors[number] + @doubtful_links[number]).filter(neighbor => @hops[neighbor] is none)
}

fn Network.outage(self, action: Action) -> Outage {
  number = @roster.numbers.get(action.router()) else return :nothing
  match action {
    :restart(_) => :router(number)
    :retune(retune) =>
      :links(hub: number, peers: retune.peers.filter_map(peer => @roster.numbers.get(peer)))
  }
}

// The households that would be cut off for someone else's router.
pub fn Impact.bystanders(self, action: Action) -> List<Text> {
  @affected
    .filter(each => each.is_cut_off and each.router != action.router())
    .map(each => each.router)
}

// The routers that nobody could repair from afar if the action went wrong.
pub fn Impact.at_risk(self, action: Action) -> List<Text> {
  actors = Set.of(action.actors())
  @affected.filter(each => each.is_cut_off and actors.has(each.router)).map(each => each.router)
}

// The affected routers that have no confirmed route, and so can't be counted on to get
// instructions.
pub fn Impact.unreachable(self) -> List<Text> {
  @affected.filter(each => each.hops is none).map(each => each.router)
}
