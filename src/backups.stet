// Slots keep two restarts from beginning together, but a restart can outlast its slot. It isn't
// over until its router is heard from again.
import ./actions { Action, Restart }
import ./mesh { Mesh }
import ./network { Impact, Network }
import ./rooftops { Rooftop }
import ./roster { Roster }
import ./slots
import ./state { State }

// Those of these routers that fell silent during their own restarts.
pub fn restarting(state: State, rooftops: [(Text, Rooftop)], now: Moment) -> List<Text> {
  rooftops.filter_map(((name, rooftop)) => {
    last = try rooftop.last_check_in
    if rooftop.is_missing(now) and was_restarting(state, name, last.at) { name } else { none }
  })
}

// The action's impact, along with the backups that a restart has to wait for.
pub fn impact_on(network: Network, action: Action) -> Impact {
  claim result.misses_nobody(network.roster.survey, action)

  var found = network.impact(action)
  if action is :restart(restart) {
    found.restarting_backups = still_restarting(network, restart, found)
  }

  found
}

// The routers that are still restarting, and that might otherwise give a route to someone whom
// this impact cuts off, alone or together.
fn still_restarting(network: Network, restart: Restart, impact: Impact) -> List<Text> {
  if network.restarting.is_empty() { return [] }
  nodes = network.roster.nodes
  (has_route, needs_route) =
    (network.might_keep_route(restart), might_need_route(network.roster, restart, impact))

  neighbors = last_links(network)
  beside_route = network.restarting.filter(number => {
    nodes[number].has_uplink or neighbors[number].any(link => has_route[link])
  })

  beside_need =
    network.restarting.filter(number => neighbors[number].any(link => needs_route[link]))
  from_route = Mesh { gateways: beside_route, neighbors }.hops(:nothing)
  from_need = Mesh { gateways: beside_need, neighbors }.hops(:nothing)
  var between = Set<Size>()
  for number, links in neighbors {
    if not links.is_empty() and from_route[number] is not none and from_need[number] is not none {
      between.add(number)
    }
  }

  // A route has to come in by one link and go on by another, so it takes in no dead end.
  loop {
    dead_ends = between.filter(number => {
      open =
        neighbors[number].count(link => has_route[link] or needs_route[link] or between.has(link))
      open < if nodes.get(number)?.has_uplink == true { 1 } else { 2 }
    })

    if dead_ends.is_empty() { break }
    for number in dead_ends { _ = between.swap_remove(number) }
  }

  network.restarting.filter(number => between.has(number)).map(number => nodes[number].name)
}

// Their neighbors no longer see the restarting routers, so this goes by their own last word. Other
// silent routers may only be cut off, so each area of those leads from one restarting router to
// another. So do the retired and unregistered relays, which come last, as one.
fn last_links(network: Network) -> List<List<Size>> {
  nodes = network.roster.nodes
  relay = nodes.size
  var neighbors = List.filled(relay + 1, List<Size>())
  for near in network.restarting {
    for link in Set.of(nodes[near].links) {
      if network.roster.is_outsider(link) {
        neighbors[near].push(relay)
        neighbors[relay].push_unique(near)
      } else if link != near {
        far = network.silent_areas[link]
        neighbors[near].push_unique(far)
        if nodes[far].is_silent { neighbors[far].push_unique(near) }
      }
    }
  }

  neighbors
}

// Says for each node whether it's cut off, and last, whether a retired or unregistered relay might
// lead to a household that is.
fn might_need_route(roster: Roster, restart: Restart, impact: Impact) -> List<Bool> {
  cut_off = Set.of(impact.affected.filter(each => each.is_cut_off).map(each => each.router))
  is_relay_needed = roster.nodes.any(node => {
    cut_off.has(node.name) and node.name != restart.router and roster.is_beside_outsider(node)
  })

  roster.nodes.map(node => cut_off.has(node.name)) + [is_relay_needed]
}

// Whether `at` is in the slot of a restart that the router may have carried out.
fn was_restarting(state: State, router: Str, at: Moment) -> Bool {
  latest = at + slots.notice
  near = state.changes.all_by(it => it.switch_at).after(at - slots.recovery).through(latest)
  near.keys().any(id => {
    is_own = state.changes.read(id, change => {
      change.proposal.action is :restart(_) and change.may_have_acted(router, latest)
    })

    is_own == true
  })
}
