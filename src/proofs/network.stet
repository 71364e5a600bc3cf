// Why `Network.disturbance` misses nobody.
part of network

spec fn is_heard_at(nodes: [Node], number: Int) -> Bool {
  0 <= number < nodes.size and not nodes[number].is_silent
}

spec fn is_confirmed(nodes: [Node], a: Size, b: Size) -> Bool {
  is_heard_at(nodes, a)
    and is_heard_at(nodes, b)
    and nodes[a].links.has(b)
    and nodes[b].links.has(a)
}

spec fn lists(links: [List<Size>], a: Size, b: Size) -> Bool { a < links.size and links[a].has(b) }

// Whether a link that `a` has reported is where it belongs.
spec fn is_filed(
  nodes: [Node],
  neighbors: [List<Size>],
  doubtful: [List<Size>],
  a: Size,
  b: Size,
) -> Bool {
  if is_confirmed(nodes, a, b) { return lists(neighbors, a, b) }
  is_gone = not is_heard_at(nodes, a) and is_heard_at(nodes, b) and not nodes[b].links.has(a)
  is_gone or (lists(doubtful, a, b) and lists(doubtful, b, a))
}

spec fn JudgedLinks.are_of(self, nodes: [Node], count: Int) -> Bool {
  @confirmed.neighbors.size == count
    and @doubtful.size == count
    and every gateway in @confirmed.gateways {
      is_heard_at(nodes, gateway) and nodes[gateway].has_uplink
    }
    and every a, list in @confirmed.neighbors {
      every b in list { is_confirmed(nodes, a, b) }
    }
    and every a in 0..min(nodes.size, @doubtful.size) {
      every b in nodes[a].links { is_filed(nodes, @confirmed.neighbors, @doubtful, a, b) }
    }
}

spec fn JudgedLinks.join(self, a: Size, b: Size) -> Bool {
  lists(@confirmed.neighbors, a, b) or lists(@doubtful, a, b)
}

spec fn is_two_way(links: [List<Size>]) -> Bool {
  every a, list in links {
    every b in list { lists(links, b, a) }
  }
}

spec fn JudgedLinks.are_two_way(self) -> Bool {
  is_two_way(@confirmed.neighbors) and is_two_way(@doubtful)
}

// A confirmed link from a router with a route leads to another.
spec fn JudgedLinks.keep_routes_together(self, hops: [Int?]) -> Bool {
  every near, found in hops {
    found is none or @confirmed.is_followed(:nothing, hops, near)
  }
}

// The routers before `done` have areas, and each area is named after one of those.
spec fn are_named(is_inside: [Bool], areas: [Size?], done: Int) -> Bool {
  areas.size == is_inside.size and every a, found in areas {
    if found is some(area) {
      area < done and area < areas.size and if is_inside[a] { is_inside[area] } else { area == a }
    } else {
      a >= done
    }
  }
}

spec fn JudgedLinks.stays_in_area(
  self,
  is_inside: [Bool],
  areas: [Size?],
  a: Size,
  b: Size,
) -> Bool {
  if is_inside.get(a) == true and is_inside.get(b) == true and @join(a, b) {
    areas.get(a) is some(none) or areas.get(a) == areas.get(b)
  } else {
    true
  }
}

// If a router with a route is reached, so is the area of this neighbor that has none.
spec fn Network.is_spread(self, is_reached: [Bool], near: Size, far: Size) -> Bool {
  if is_reached.get(near) == true
      and @hops.get(near) is some(some(_))
      and @hops.get(far) is some(none) {
    @areas.get(far) is some(area) and is_reached.get(area) == true
  } else {
    true
  }
}

// No link joins two areas from inside, and a router that's outside has an area to itself.
spec fn JudgedLinks.are_divided(self, is_inside: [Bool], areas: [Size]) -> Bool {
  areas.size == is_inside.size
    and every a, area in areas {
      area < areas.size and if is_inside[a] { is_inside[area] } else { area == a }
    }
    and every a in 0..areas.size {
      every b in 0..areas.size {
        if is_inside[a] and is_inside[b] and @join(a, b) { areas[a] == areas[b] }
      }
    }
}

spec fn Network.is_among(self, cut_off: [Bool], name: Text) -> Bool {
  @roster.numbers.get(name) is some(number) and cut_off.get(number) == true
}

// The outage takes down all that the action does.
spec fn Network.covers(self, outage: Outage, action: Action) -> Bool {
  every a, near in @roster.nodes {
    (not stops(action, near.name) or outage.stops(a)) and every b, far in @roster.nodes {
      if breaks(action, near.name, far.name) { outage.breaks(a, b) }
    }
  }
}

// A route over confirmed links really works.
proof fn route_is_real(
  network: Network,
  action: Action,
  outage: Outage,
  reality: Reality,
  number: Size,
  hops: Int,
) {
  require reality.fits(network.roster.survey), network.covers(outage, action)
  require network.links.confirmed.has_route(outage, number, hops)
  decreases hops
  claim number < network.roster.nodes.size
    and reality.has_route(action, network.roster.nodes[number].name, hops)

  (nodes, confirmed) = (network.roster.nodes, network.links.confirmed)
  if hops > 0 {
    prove every relay in 0..confirmed.neighbors.size {
      if confirmed.neighbors[relay].has(number)
          and not outage.breaks(relay, number)
          and confirmed.has_route(outage, relay, hops - 1) {
        number < nodes.size and reality.has_route(action, nodes[number].name, hops)
      }
    } by {
      route_is_real(network, action, outage, reality, relay, hops - 1)
    }
  }
}

// A link that may work is either confirmed or doubtful.
proof fn link_is_known(network: Network, a: Text, b: Text) {
  require network.roster.survey.allows_link(a, b)
  claim network.roster.numbers.get(a) is some(near)
    and network.roster.numbers.get(b) is some(far)
    and network.links.join(near, far)

  Roster { survey, numbers, nodes, registered, count } = network.roster
  prove if survey.in_service(a) is not none {
    numbers.get(a) is some(near)
      and near < nodes.size
      and nodes[near].name == a
      and nodes[near].agrees_with(survey, numbers, registered, count)
  }

  prove if survey.in_service(b) is not none {
    numbers.get(b) is some(far)
      and far < nodes.size
      and nodes[far].name == b
      and nodes[far].agrees_with(survey, numbers, registered, count)
  }
}

spec fn Network.is_accounted_for(
  self,
  action: Action,
  reality: Reality,
  cut_off: [Bool],
  name: Text,
) -> Bool {
  @is_among(cut_off, name) or reality.is_online(action, name)
}

// Walks a real route from its uplink. The action can only break it at an actor, and from there on
// each router is either marked or online by another route.
proof fn follow_route(
  network: Network,
  action: Action,
  reality: Reality,
  cut_off: [Bool],
  name: Text,
  hops: Int,
) {
  require reality.has_route(none, name, hops), network.roster.numbers.has(name)
  require every actor: Text {
    if acts_in(action, actor) and network.roster.numbers.has(actor) {
      network.is_accounted_for(action, reality, cut_off, actor)
    }
  }

  require every link in reality.links {
    network.roster.numbers.has(link.0)
      and (not network.is_among(cut_off, link.0)
        or network.is_accounted_for(action, reality, cut_off, link.1))
  }

  decreases hops
  claim network.is_accounted_for(action, reality, cut_off, name)

  if hops > 0 {
    prove every link in reality.links {
      if link.1 == name and reality.has_route(none, link.0, hops - 1) {
        network.is_accounted_for(action, reality, cut_off, name)
      }
    } by {
      follow_route(network, action, reality, cut_off, link.0, hops - 1)
      prove every detour: Hops {
        if reality.has_route(action, link.0, detour.count) {
          acts_in(action, name) or reality.is_online(action, name)
        }
      } by {
        prove not stops(action, link.0)
        route_brings_online(reality, action, name, Hops { count: detour.count + 1 })
      }
    }
  } else {
    route_brings_online(reality, action, name, Hops { count: 0 })
  }
}

// Each router in `during` has a confirmed route, and `cut_off` has spread as far as it can from the
// stranded ones.
spec fn Network.is_searched(
  self,
  action: Action,
  outage: Outage,
  during: [Int?],
  cut_off: [Bool],
) -> Bool {
  count = @hops.size
  if not @covers(outage, action) or during.size != count or cut_off.size != count { return false }

  are_routes = every number in 0..count {
    if during[number] is some(hops) { @links.confirmed.has_route(outage, number, hops) }
  }

  has_stranded = every name: Text {
    if @is_stranded(action, during, name) { @is_among(cut_off, name) }
  }

  has_spread = every near in 0..count {
    every far in 0..count {
      if cut_off[near] and @links.join(near, far) and @hops[far] is none { cut_off[far] }
    }
  }

  are_routes and has_stranded and has_spread
}

spec fn Network.is_stranded(self, action: Action, during: [Int?], name: Text) -> Bool {
  number = @roster.numbers.get(name) else return false
  during.get(number) is some(none) and (@hops[number] is not none or acts_in(action, name))
}

proof fn finds_loss(
  network: Network,
  action: Action,
  outage: Outage,
  during: [Int?],
  cut_off: [Bool],
  reality: Reality,
  name: Text,
) {
  require network.is_searched(action, outage, during, cut_off)
  require reality.fits(network.roster.survey), network.roster.numbers.has(name)
  claim if reality.is_online(none, name) {
    network.is_accounted_for(action, reality, cut_off, name)
  }

  numbers = network.roster.numbers
  prove every routed: Text {
    if numbers.get(routed) is some(number) and during[number] is not none {
      reality.is_online(action, routed)
    }
  } by {
    if numbers.get(routed) is some(at) and during[at] is some(count) {
      route_is_real(network, action, outage, reality, at, count)
    }
  }

  prove every link in reality.links {
    numbers.has(link.0)
      and (not network.is_among(cut_off, link.0)
        or network.is_accounted_for(action, reality, cut_off, link.1))
  } by {
    link_is_known(network, link.0, link.1)
  }

  prove every hops: Hops {
    if reality.has_route(none, name, hops.count) {
      network.is_accounted_for(action, reality, cut_off, name)
    }
  } by {
    follow_route(network, action, reality, cut_off, name, hops.count)
  }
}

proof fn finds_every_loss(
  network: Network,
  action: Action,
  outage: Outage,
  during: [Int?],
  cut_off: [Bool],
) {
  require network.is_searched(action, outage, during, cut_off)
  claim every name: Text {
    if may_lose_route(network.roster.survey, action, name) { network.is_among(cut_off, name) }
  } by {
    prove every reality: Reality {
      if reality.fits(network.roster.survey) and reality.is_online(none, name) {
        network.is_accounted_for(action, reality, cut_off, name)
      }
    } by {
      finds_loss(network, action, outage, during, cut_off, reality, name)
    }
  }
}
