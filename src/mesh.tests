const ring = Mesh { gateways: [0], neighbors: [[1, 3], [0, 2], [1, 3], [2, 0]] }

expect ring.hops(:nothing) == [0, 1, 2, 1]
expect ring.hops(:router(1)) == [0, none, 2, 1]
expect ring.hops(:router(0)) == [none, none, none, none]
expect ring.hops(:links(hub: 1, peers: [0])) == [0, 3, 2, 1]
expect ring.hops(:links(hub: 2, peers: [1, 3])) == [0, 1, none, 1]
expect Mesh { gateways: [], neighbors: [] }.hops(:nothing).is_empty()

type Number = Int where 0 <= it < 7

// The claims say that each count is the length of a route, but not that it's the shortest.
test "hops are as few as possible" (gateways: List<Number>, links: List<(Number, Number)>) {
  neighbors = List.filled_by(7, a => links.filter(link => link.0 == a).map(link => Size(link.1)))
  hops = Mesh { gateways: gateways.map(gateway => Size(gateway)), neighbors }.hops(:nothing)
  for gateway in gateways { expect hops[gateway] == 0 }
  for (a, b) in links {
    if hops[a] is some(near) { expect hops[b] is some(far) and far <= near + 1 }
  }
}

fn two_way(gateways: [Number], links: [(Number, Number)]) -> Mesh {
  var neighbors = List.filled(7, List<Size>())
  for (a, b) in links {
    neighbors[a].push(b)
    neighbors[b].push(a)
  }

  Mesh { gateways: gateways.map(gateway => Size(gateway)), neighbors }
}

test "one router's outage cuts off the same routers on the backbone" (
  gateways: List<Number>,
  links: List<(Number, Number)>,
) {
  drawn = two_way(gateways.first_items(2), links)
  for router in 0..7 {
    expect drawn.backbone().hops(:router(router)).map(hops => hops is none)
      == drawn.hops(:router(router)).map(hops => hops is none)
  }
}

test "a router's dependents are those that have no route without it" (
  gateways: List<Number>,
  links: List<(Number, Number)>,
  off: List<Number>,
) {
  (drawn, stopped) = (two_way(gateways, links), off.first_items(3).map(router => Size(router)))
  before = drawn.hops(:routers(List.filled_by(7, each => stopped.has(each))))
  for router, count in drawn.dependent_counts(stopped) {
    after = drawn.hops(:routers(List.filled_by(7, each => stopped.has(each) or each == router)))
    others = List.filled_by(7, each => each).filter(each => each != router)
    expect count == others.count(each => before[each] is not none and after[each] is none)
  }
}
