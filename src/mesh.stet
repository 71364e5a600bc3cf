// Which routers have a route to the internet, and which would lose it. Routers are numbered here,
// and network.stet gives them their names.

// `neighbors[a]` lists the routers that can relay through router a.
pub data Mesh { gateways: List<Size>, neighbors: List<List<Size>> }
  where every gateway in gateways { gateway < neighbors.size },
    every list in neighbors {
      every neighbor in list { neighbor < neighbors.size }
    }

// What isn't working.
pub type Outage =
  | nothing
  | router(Size)
  | routers(are_stopped: List<Bool>)
  | links(hub: Size, peers: List<Size>)

pub fn Outage.stops(self, router: Int) -> Bool {
  match self {
    :router(stopped) => stopped == router
    :routers(are_stopped) => are_stopped.get(router) == true
    :nothing | :links(_, _) => false
  }
}

pub fn Outage.breaks(self, a: Size, b: Size) -> Bool {
  match self {
    :nothing => false
    :router(stopped) => a == stopped or b == stopped
    :routers(_) => @stops(a) or @stops(b)
    :links(hub, peers) => (a == hub and peers.has(b)) or (b == hub and peers.has(a))
  }
}

// Whether a chain of `hops` working links leads to this router from a working gateway.
pub spec fn Mesh.has_route(self, outage: Outage, router: Size, hops: Int) -> Bool {
  if hops <= 0 {
    return hops == 0 and @gateways.has(router) and not outage.stops(router)
  }

  any relay in 0..@neighbors.size {
    @neighbors[relay].has(router)
      and not outage.breaks(relay, router)
      and @has_route(outage, relay, hops - 1)
  }
}

// Whether the search has gone on from `relay` to each router that it can serve.
pub spec fn Mesh.is_followed(self, outage: Outage, hops: [Int?], relay: Size) -> Bool {
  relay < @neighbors.size and every next in @neighbors[relay] {
    outage.breaks(relay, next) or (next < hops.size and hops[next] is not none)
  }
}

// How many hops each router is from a gateway during the outage, or none if it has no route.
pub fn Mesh.hops(self, outage: Outage) -> List<Int?> {
  claim result.size == @neighbors.size
  claim every router in 0..result.size {
    if result[router] is some(count) { @has_route(outage, router, count) }
  }

  claim every router in 0..result.size {
    every count: Int {
      if @has_route(outage, router, count) { result[router] is not none }
    }
  }

  claim every relay in 0..result.size {
    result[relay] is none or @is_followed(outage, result, relay)
  }

  var hops: List<Int?> = List.filled(@neighbors.size, none), found = List<Size>(), done = 0
  for gateway in @gateways {
    if not outage.stops(gateway) {
      hops[gateway] = 0
      found.push(gateway)
    }
  }

  while done < found.size {
    relay = found[done]
    count = hops[relay] else panic("a router that was found has a route")
    for position, next in @neighbors[relay] {
      invariant every router in 0..hops.size { hops[router] is none or found.has(router) }
      invariant every at in 0..done { @is_followed(outage, hops, found[at]) }
      invariant every router in @neighbors[relay][..position] {
        outage.breaks(relay, router) or hops[router] is not none
      }

      if hops[next] is none and not outage.breaks(relay, next) {
        hops[next] = count + 1
        found.push(next)
      }
    }

    done += 1
  }

  prove every router in 0..hops.size {
    every count: Int {
      if @has_route(outage, router, count) { hops[router] is not none }
    }
  } by {
    misses_no_route(self, outage, hops, router, count)
  }

  hops
}

// The same routers with at most four links each on average. If every link works both ways, any one
// router's outage cuts off the same routers here, so 500 searches needn't each read a million
// links. This is Cheriyan, Kao and Thurimella's sparse certificate.
pub fn Mesh.backbone(self) -> Mesh {
  claim result.is_part_of(self)

  first = @forest(without: List.filled_by(@neighbors.size, router => router))
  second = @forest(without: first)
  neighbors = List.filled_by(@neighbors.size, a => {
    @neighbors[a].filter(b => first[a] == b or first[b] == a or second[a] == b or second[b] == a)
  })

  Mesh { gateways: @gateways, neighbors }
}

pub spec fn Mesh.is_part_of(self, whole: Mesh) -> Bool {
  @gateways == whole.gateways
    and @neighbors.size == whole.neighbors.size
    and every a, list in @neighbors {
      every b in list { whole.neighbors[a].has(b) }
    }
}

// Each router's parent in a search that uses no link of another forest. A root is its own parent.
fn Mesh.forest(self, without: [Size]) -> List<Size> {
  var parents = List.filled_by(@neighbors.size, router => Size(router))
  var is_found = List.filled(@neighbors.size, false)
  for root in 0..@neighbors.size {
    if is_found[root] { continue }
    is_found[root] = true
    var pending: List<Size> = [root]
    while pending.pop() is some(near) {
      for far in @neighbors[near] {
        if is_found[far] or without[near] == far or without[far] == near { continue }
        is_found[far] = true
        parents[far] = near
        pending.push(far)
      }
    }
  }

  parents
}

// For each router, how many others have no route but through it while `stopped` are off. Every link
// has to work both ways. This is the depth-first search for cut vertices, with the internet as
// place 0.
pub fn Mesh.dependent_counts(self, stopped: [Size]) -> List<Int> {
  var counts = List.filled(@neighbors.size, 0), places = List.filled(@neighbors.size, 0)
  var path = List<Visit>(), last_place = 0
  gateways = Set.of(@gateways)
  for gateway in @gateways {
    if places[gateway] == 0 and not stopped.has(gateway) { path.push(Visit { router: gateway }) }
    while path.pop() is some(visit) {
      var lowest = visit.lowest
      if visit.followed == 0 {
        last_place += 1
        places[visit.router] = last_place
        lowest = if gateways.has(visit.router) { 0 } else { last_place }
      }

      if @neighbors[visit.router].get(visit.followed) is some(next) {
        if places[next] > 0 { lowest = min(lowest, places[next]) }
        path.push(Visit { router: visit.router, followed: visit.followed + 1, lowest })
        if places[next] == 0 and not stopped.has(next) { path.push(Visit { router: next }) }
      } else if path.pop() is some(relay) {
        if lowest >= places[relay.router] {
          counts[relay.router] += last_place - places[visit.router] + 1
        }

        path.push(Visit { ..relay, lowest: min(relay.lowest, lowest) })
      }
    }
  }

  counts
}

// `lowest` is the earliest place that the router, or any found through it, is linked to.
data Visit { router: Size, followed: Int = 0, lowest: Int = 0 }

// A search that starts from every gateway and follows every link finds each route, by induction on
// the route's length.
proof fn misses_no_route(mesh: Mesh, outage: Outage, hops: [Int?], router: Size, count: Int) {
  require hops.size == mesh.neighbors.size, router < hops.size
  require every gateway in mesh.gateways { outage.stops(gateway) or hops[gateway] is not none }
  require every relay in 0..hops.size {
    hops[relay] is none or mesh.is_followed(outage, hops, relay)
  }

  claim if mesh.has_route(outage, router, count) { hops[router] is not none }

  if count > 0 {
    prove every relay in 0..hops.size {
      if mesh.has_route(outage, relay, count - 1) { hops[relay] is not none }
    } by {
      misses_no_route(mesh, outage, hops, relay, count - 1)
    }
  }
}

pub proof fn route_is_in_whole(
  sparse: Mesh,
  whole: Mesh,
  outage: Outage,
  router: Size,
  count: Int,
) {
  require sparse.is_part_of(whole)
  claim if sparse.has_route(outage, router, count) { whole.has_route(outage, router, count) }

  if count > 0 {
    prove every relay in 0..sparse.neighbors.size {
      if sparse.has_route(outage, relay, count - 1) { whole.has_route(outage, relay, count - 1) }
    } by {
      route_is_in_whole(sparse, whole, outage, relay, count - 1)
    }
  }
}
