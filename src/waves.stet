// Which routers may restart at the same time.
import ./actions { Restart }
import ./network { Network }
import ./reality { are_harmless_together }
import ./rooftops { RouterName }

// The routers that one restart affects.
data Footprint {
  affected: List<Size> = [],
  is_beside_outsider: Bool = false,
  has_bystander_beside_outsider: Bool = false,
}

fn Footprint.new(network: Network, router: RouterName) -> Footprint {
  cut_off = network.cut_off_by(:restart(Restart { router }))
  var footprint = Footprint {}
  for number, node in network.roster.nodes {
    if not cut_off[number] { continue }
    footprint.affected.push(number)
    if network.roster.is_beside_outsider(node) {
      footprint.is_beside_outsider = true
      if node.name != router { footprint.has_bystander_beside_outsider = true }
    }
  }

  footprint
}

// What has been worked out about one network's waves so far. Planning a rollout asks about each
// router hundreds of times.
pub type WaveJudge {
  footprints: Map<Text, Footprint> = Map(),
  // for each wave that has refused a router
  only_backups: Map<List<RouterName>, List<Bool>> = Map(),
}

pub fn WaveJudge.new() -> WaveJudge { WaveJudge {} }

pub fn WaveJudge.can_share_time(edit self, network: Network, routers: [RouterName]) -> Bool {
  claim if result { are_harmless_together(network.roster.survey, routers) }

  if routers.size <= 1 { return true }
  if are_any_linked(network, routers) { return false }
  for router in routers {
    if not @footprints.has(router) { @footprints[router] = Footprint(network, router) }
  }

  if @is_any_affected_twice(network, routers) or @might_be_backups_by_outsiders(routers) {
    return false
  }

  // `are_independent` searches the whole network, and on a ring every router is tried with every
  // wave. So once a wave has refused one, a single search finds the others that it will refuse.
  (wave, last) = (copy routers[..routers.size - 1], routers[routers.size - 1])
  if @is_known_backup(network, last, wave) { return false }
  if network.are_independent(routers) { return true }
  if not @only_backups.has(wave) { @only_backups[wave] = network.only_backups_of(wave) }
  false
}

fn are_any_linked(network: Network, routers: [RouterName]) -> Bool {
  numbers = routers.filter_map(router => network.roster.numbers.get(router))
  numbers.any(near => {
    network.roster.nodes.get(near) is some(node)
      and numbers.any(far => far != near and node.reports(far))
  })
}

fn WaveJudge.is_any_affected_twice(self, network: Network, routers: [RouterName]) -> Bool {
  var is_affected = List.filled(network.roster.nodes.size, false)
  for router in routers {
    for number in @footprints[router].affected {
      if is_affected[number] { return true }
      is_affected[number] = true
    }
  }

  false
}

fn WaveJudge.is_known_backup(self, network: Network, router: Str, wave: [RouterName]) -> Bool {
  @only_backups.get(wave) is some(backups)
    and network.roster.numbers.get(router) is some(number)
    and backups.get(number) == true
}

// Nobody reports the links between outsiders, so a household that one of the routers cuts off might
// have a route by them through another.
fn WaveJudge.might_be_backups_by_outsiders(self, routers: [RouterName]) -> Bool {
  routers.any(router => @footprints[router].has_bystander_beside_outsider)
    and routers.count(router => @footprints[router].is_beside_outsider) > 1
}
