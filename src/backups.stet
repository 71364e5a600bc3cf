// Slots keep two restarts from beginning together, but a restart can outlast its slot. It isn't
// over until its router is heard from again.
import ./actions { Restart }
import ./mesh { Mesh, Outage }
import ./network { Affected, Network }
import ./rooftops { Rooftop }
import ./roster { Roster }
import ./slots
import ./state { State }

// Those of these routers that fell silent during their own restarts.
pub fn restarting(state: State, rooftops: [(Text, Rooftop)], now: Moment) -> List<Text> {
  rooftops.filter_map(((name, rooftop)) => {
    last = try rooftop.last_check_in
    if rooftop.is_missing(now) and was_restarting(state, name, last.at) { name } else { none }
  })
}

// Whether `at` is in the slot of a restart that the router may have carried out.
fn was_restarting(state: State, router: Str, at: Moment) -> Bool {
  latest = at + slots.notice
  near = state.changes.all_by(it => it.switch_at).after(at - slots.recovery).through(latest)
  near.keys().any(id => {
    is_own = state.changes.read(id, change => {
      change.proposal.action is :restart(_) and change.may_have_acted(router, latest)
    })

    is_own == true
  })
}

// The routers that are still restarting, and the links around them. Both lists of links count the
// outsiders as one.
pub type Backups { restarting: List<Size>, last_links: List<List<Size>>, hopeful: Mesh }

// Returns none if no router is restarting, as is usual.
pub fn Backups.among(network: Network, names: [Text]) -> Backups? {
  numbers = names.filter_map(name => network.roster.numbers.get(name))
  if numbers.is_empty() { return none }
  Backups {
    last_links: last_links(network, numbers),
    hopeful: hopeful_mesh(network),
    restarting: numbers,
  }
}

// Nobody reports the links between outsiders, so any two might be linked, and here they all count
// as one. This is its number.
fn any_outsider(roster: Roster) -> Size { roster.nodes.size }

// A list with an item for each node, and one for `any_outsider`.
fn by_number<T>(roster: Roster, take for_outsider: T, for_node: fn(Size) -> T) -> List<T> {
  var items = List.filled_by(roster.nodes.size, number => for_node(number))
  items.insert(any_outsider(roster), for_outsider)
  items
}

// The confirmed links, and those that heard routers report to outsiders, supposing that they work.
fn hopeful_mesh(network: Network) -> Mesh {
  roster = network.roster
  var neighbors = by_number(roster, [], number => network.backbone.neighbors[number])
  outsider = any_outsider(roster)
  for number, node in roster.nodes {
    if not node.is_silent and roster.is_beside_outsider(node) {
      neighbors[number].push(outsider)
      neighbors[outsider].push(number)
    }
  }

  // If none of its neighbors could be giving it a route, it has an uplink of its own.
  var gateways = copy network.backbone.gateways
  beside = neighbors[outsider]
  if not beside.is_empty() and beside.all(number => network.hops[number] is none) {
    gateways.push(outsider)
  }

  Mesh { gateways, neighbors }
}

// Their neighbors no longer see the restarting routers, so this goes by their own last word. Other
// silent routers may only be cut off, so each area of those leads from one restarting router to
// another, as the outsiders do.
fn last_links(network: Network, restarting: [Size]) -> List<List<Size>> {
  roster = network.roster
  (nodes, outsider, still_down) = (roster.nodes, any_outsider(roster), Set.of(restarting))
  silent_areas = network.areas_within(
    number => nodes.get(number)?.is_silent == true and not still_down.has(number)
  )

  var neighbors = by_number(roster, [], _ => List<Size>())
  for near in restarting {
    for link in Set.of(nodes[near].links) {
      if roster.is_outsider(link) {
        neighbors[near].push(outsider)  // once for each, since a route may use two of them
        neighbors[outsider].push_unique(near)
      } else if link != near {
        far = silent_areas[link]
        neighbors[near].push_unique(far)
        if nodes[far].is_silent { neighbors[far].push_unique(near) }
      }
    }
  }

  neighbors
}

// The routers that are still restarting, and that might otherwise give a route to someone whom
// this restart cuts off, alone or together.
pub fn Backups.awaited_by(
  self,
  restart: Restart,
  affected: [Affected],
  roster: Roster,
) -> List<Text> {
  (nodes, neighbors) = (roster.nodes, @last_links)
  has_route = @might_keep_route(restart, roster)
  needs_route = might_need_route(restart, affected, roster)
  beside_route = @restarting.filter(number => {
    nodes[number].has_uplink or neighbors[number].any(link => has_route[link])
  })

  beside_need = @restarting.filter(number => neighbors[number].any(link => needs_route[link]))
  from_route = Mesh { gateways: beside_route, neighbors }.hops(:nothing)
  from_need = Mesh { gateways: beside_need, neighbors }.hops(:nothing)
  var between = Set<Size>()
  for number, links in neighbors {
    if not links.is_empty() and from_route[number] is not none and from_need[number] is not none {
      between.add(number)
    }
  }

  // A route has to come in by one link and go on by another, so it takes in no dead end.
  loop {
    dead_ends = between.filter(number => {
      open =
        neighbors[number].count(link => has_route[link] or needs_route[link] or between.has(link))
      open < if nodes.get(number)?.has_uplink == true { 1 } else { 2 }
    })

    if dead_ends.is_empty() { break }
    for number in dead_ends { _ = between.swap_remove(number) }
  }

  @restarting.filter(number => between.has(number)).map(number => nodes[number].name)
}

// Says for each number whether it has a route during the restart, supposing that outsiders work.
fn Backups.might_keep_route(self, restart: Restart, roster: Roster) -> List<Bool> {
  // A retired router's restart doesn't stop every other outsider.
  outage: Outage = if roster.numbers.get(restart.router) is some(number)
      and not roster.is_outsider(number) {
    :router(number)
  } else {
    :nothing
  }

  @hopeful.hops(outage).map(distance => distance is not none)
}

// Says for each node whether it's cut off, and for the outsiders whether they might lead to a
// household that is.
fn might_need_route(restart: Restart, affected: [Affected], roster: Roster) -> List<Bool> {
  cut_off = Set.of(affected.filter(each => each.is_cut_off).map(each => each.router))
  is_outsider_needed = roster.nodes.any(node => {
    cut_off.has(node.name) and node.name != restart.router and roster.is_beside_outsider(node)
  })

  by_number(roster, is_outsider_needed, number => cut_off.has(roster.nodes[number].name))
}
