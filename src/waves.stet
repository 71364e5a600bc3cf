// Which routers may restart at the same time.
import ./actions { Restart }
import ./network { Network }
import ./reality { are_harmless_together }
import ./rooftops { RouterName }

// The routers that one restart affects. A relay here is one that's retired or unregistered.
data Footprint {
  is_only_backup: List<Bool>,  // for each node
  affected: List<Size> = [],
  is_beside_relay: Bool = false,
  has_bystander_beside_relay: Bool = false,
}

fn Footprint.new(network: Network, router: RouterName) -> Footprint {
  nodes = network.roster.nodes
  cut_off = network.cut_off_by(:restart(Restart { router }))
  var footprint = Footprint { is_only_backup: network.only_backups_of(router) }
  for number, node in nodes {
    if not cut_off[number] { continue }
    footprint.affected.push(number)
    if node.links.any(link => link >= nodes.size) {
      footprint.is_beside_relay = true
      if node.name != router { footprint.has_bystander_beside_relay = true }
    }
  }

  footprint
}

// A network, and what has been worked out about it so far. Planning a rollout asks about each
// router hundreds of times.
pub type Forecast { pub readonly network: Network, footprints: Map<Text, Footprint> = Map() }

pub fn Forecast.new(take network: Network) -> Forecast { Forecast { network } }

pub fn Forecast.can_share_time(edit self, routers: [RouterName]) -> Bool {
  claim identical(@network, old @network)
  claim if result { are_harmless_together(@network.roster.survey, routers) }

  if routers.size <= 1 { return true }
  if are_any_linked(@network, routers) { return false }
  for router in routers {
    if not @footprints.has(router) { @footprints[router] = Footprint(@network, router) }
  }

  not @is_any_affected_twice(routers)
    and not @are_any_only_backups(routers)
    and not @might_be_backups_by_relays(routers)
    and @network.are_independent(routers)
}

fn are_any_linked(network: Network, routers: [RouterName]) -> Bool {
  numbers = routers.filter_map(router => network.roster.numbers.get(router))
  numbers.any(near => {
    network.roster.nodes.get(near) is some(node)
      and numbers.any(far => far != near and node.reports(far))
  })
}

fn Forecast.is_any_affected_twice(self, routers: [RouterName]) -> Bool {
  var is_affected = List.filled(@network.roster.nodes.size, false)
  for router in routers {
    for number in @footprints[router].affected {
      if is_affected[number] { return true }
      is_affected[number] = true
    }
  }

  false
}

// `are_independent` would find these too, but it searches the whole network. On a ring, where every
// router is tried with every other, those searches would take ten seconds.
fn Forecast.are_any_only_backups(self, routers: [RouterName]) -> Bool {
  numbers = routers.filter_map(router => @network.roster.numbers.get(router))
  routers.any(router => {
    footprint = @footprints[router]
    numbers.any(number => footprint.is_only_backup.get(number) == true)
  })
}

// Nobody reports the links between relays, so a household that one of the routers cuts off might
// have a route by them through another.
fn Forecast.might_be_backups_by_relays(self, routers: [RouterName]) -> Bool {
  routers.any(router => @footprints[router].has_bystander_beside_relay)
    and routers.count(router => @footprints[router].is_beside_relay) > 1
}
