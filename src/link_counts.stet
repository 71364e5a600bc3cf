// What regrouping.stet remembers of a network. Saving the links themselves could take a million
// names, so this counts each router's.
import ./network { Network }

pub data LinkCounts { by_router: Map<Text, Int> }

pub fn LinkCounts.new(network: Network) -> LinkCounts {
  LinkCounts {
    by_router: Map.of(network.roster.nodes, node => (node.name, network.link_count(node.name))),
  }
}

pub fn LinkCounts.has_fewer_than(self, network: Network) -> Bool {
  network.roster.nodes.any(
    node => (@by_router.get(node.name) else 0) < network.link_count(node.name)
  )
}

pub fn LinkCounts.has_more_than(self, network: Network) -> Bool {
  @by_router.any((router, count) => count > network.link_count(router))
}

pub fn LinkCounts.lower_to(edit self, network: Network) {
  for router, edit count in @by_router { count = min(count, network.link_count(router)) }
}
