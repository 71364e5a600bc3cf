// Why routers that `Network.are_independent` accepts are harmless together.
part of network

spec fn Reliance.includes(self, other: Reliance) -> Bool {
  other is :nobody or self is :several or self == other
}

// Whether what `near` relies on has been passed to `far`, if it has to be.
spec fn Network.is_passed_on(
  self,
  outage: Outage,
  during: [Int?],
  reliances: [Reliance],
  near: Size,
  far: Size,
) -> Bool {
  if @links.join(near, far) and during.get(far) is some(none) and not outage.stops(far) {
    reliances.get(far) is some(own) and reliances.get(near) is some(other) and own.includes(other)
  } else {
    true
  }
}

// The outage stops these routers and no others.
spec fn Network.stops_just(self, outage: Outage, routers: [RouterName]) -> Bool {
  outage is :routers(_) and every number in 0..@hops.size {
    outage.stops(number) == any router in routers { @roster.numbers.get(router) == number }
  }
}

// A stopped router relies on itself alone, and nobody relies on one that's on.
spec fn begin_at_stopped(outage: Outage, reliances: [Reliance]) -> Bool {
  every number, own in reliances {
    match own {
      :one(source) => source < reliances.size
        and outage.stops(source)
        and (source == number or not outage.stops(number))
      else => not outage.stops(number)
    }
  }
}

spec fn Network.is_traced(self, outage: Outage, during: [Int?], reliances: [Reliance]) -> Bool {
  during.size == @hops.size
    and reliances.size == @hops.size
    and begin_at_stopped(outage, reliances)
    and every near in 0..@hops.size {
      every far in 0..@hops.size { @is_passed_on(outage, during, reliances, near, far) }
    }
}

// A route over confirmed links really works.
proof fn route_is_real_without(
  network: Network,
  routers: [RouterName],
  outage: Outage,
  reality: Reality,
  number: Size,
  hops: Int,
) {
  require reality.fits(network.roster.survey), network.stops_just(outage, routers)
  require network.links.confirmed.has_route(outage, number, hops)
  decreases hops
  claim number < network.roster.nodes.size
    and reality.has_route_without(routers, network.roster.nodes[number].name, hops)

  (nodes, confirmed) = (network.roster.nodes, network.links.confirmed)
  if hops > 0 {
    prove every relay in 0..confirmed.neighbors.size {
      if confirmed.neighbors[relay].has(number)
          and not outage.breaks(relay, number)
          and confirmed.has_route(outage, relay, hops - 1) {
        number < nodes.size and reality.has_route_without(routers, nodes[number].name, hops)
      }
    } by {
      route_is_real_without(network, routers, outage, reality, relay, hops - 1)
    }
  }
}

// Walks a route that works during the action. Each router on it is online without all the routers,
// until the route meets one of them. From there on each is marked, or online by another route.
proof fn follow_route_without(
  reality: Reality,
  routers: [RouterName],
  action: Action?,
  numbers: Map<Text, Size>,
  reliances: [Reliance],
  allowed: Reliance,
  name: Text,
  hops: Int,
) {
  require reality.has_route(action, name, hops), numbers.has(name)
  require every off: Text {
    if is_off(routers, off) and numbers.has(off) and not stops(action, off) {
      exceeds(numbers, reliances, allowed, off)
    }
  }

  require every link in reality.links {
    numbers.has(link.0)
      and (not exceeds(numbers, reliances, allowed, link.0)
        or exceeds(numbers, reliances, allowed, link.1)
        or is_off(routers, link.1)
        or reality.is_online_without(routers, link.1))
  }

  decreases hops
  claim exceeds(numbers, reliances, allowed, name) or reality.is_online_without(routers, name)

  if hops > 0 {
    prove every link in reality.links {
      if link.1 == name
          and not breaks(action, link.0, name)
          and reality.has_route(action, link.0, hops - 1) {
        exceeds(numbers, reliances, allowed, name) or reality.is_online_without(routers, name)
      }
    } by {
      follow_route_without(reality, routers, action, numbers, reliances, allowed, link.0, hops - 1)
      prove every detour: Hops {
        if reality.has_route_without(routers, link.0, detour.count) {
          is_off(routers, name) or reality.is_online_without(routers, name)
        }
      } by {
        route_keeps_online(reality, routers, name, Hops { count: detour.count + 1 })
      }
    }
  } else {
    route_keeps_online(reality, routers, name, Hops { count: 0 })
  }
}

// Whether the router might rely on more than `allowed`.
spec fn exceeds(
  numbers: Map<Text, Size>,
  reliances: [Reliance],
  allowed: Reliance,
  name: Text,
) -> Bool {
  numbers.get(name) is some(number)
    and reliances.get(number) is some(own)
    and not allowed.includes(own)
}

// A router that's online during the action, which stops all that it might rely on, needs none of
// the routers.
proof fn needs_none(
  network: Network,
  routers: [RouterName],
  outage: Outage,
  during: [Int?],
  reliances: [Reliance],
  reality: Reality,
  action: Action?,
  allowed: Reliance,
  name: Text,
) {
  require network.stops_just(outage, routers), network.is_traced(outage, during, reliances)
  require network.are_routes(outage, during), reality.fits(network.roster.survey)
  require network.roster.numbers.has(name),
    not exceeds(network.roster.numbers, reliances, allowed, name)
  require every off: Text {
    if network.roster.numbers.get(off) is some(number) and allowed.includes(:one(number)) {
      stops(action, off)
    }
  }

  claim if reality.is_online(action, name) { reality.is_online_without(routers, name) }

  numbers = network.roster.numbers
  prove every routed: Text {
    if numbers.get(routed) is some(number) and during[number] is not none {
      reality.is_online_without(routers, routed)
    }
  } by {
    if numbers.get(routed) is some(at) and during[at] is some(count) {
      route_is_real_without(network, routers, outage, reality, at, count)
    }
  }

  prove every link in reality.links {
    numbers.has(link.0)
      and (not exceeds(numbers, reliances, allowed, link.0)
        or exceeds(numbers, reliances, allowed, link.1)
        or is_off(routers, link.1)
        or reality.is_online_without(routers, link.1))
  } by {
    link_is_known(network, link.0, link.1)
    prove network.is_passed_on(outage, during, reliances, numbers[link.0], numbers[link.1])
  }

  prove every hops: Hops {
    if reality.has_route(action, name, hops.count) { reality.is_online_without(routers, name) }
  } by {
    follow_route_without(reality, routers, action, numbers, reliances, allowed, name, hops.count)
  }
}

spec fn Network.are_routes(self, outage: Outage, during: [Int?]) -> Bool {
  every number, found in during {
    if found is some(hops) { @links.confirmed.has_route(outage, number, hops) }
  }
}

proof fn independent_routers_are_harmless(
  network: Network,
  routers: [RouterName],
  outage: Outage,
  during: [Int?],
  reliances: [Reliance],
) {
  require network.stops_just(outage, routers), network.is_traced(outage, during, reliances)
  require network.are_routes(outage, during)
  require every number in 0..network.roster.nodes.size { reliances[number] is not :several }
  require every router in routers {
    if network.roster.numbers.get(router) is some(number) { number < network.roster.registered }
  }

  claim are_harmless_together(network.roster.survey, routers)

  Roster { survey, numbers, .. } = network.roster
  prove every name: Text {
    if survey.in_service(name) is not none {
      every reality: Reality {
        if reality.fits(survey) and reality.outlasts_each(routers, name) {
          reality.is_online_without(routers, name)
        }
      }
    }
  } by {
    prove every reality: Reality {
      if reality.fits(survey) and reality.outlasts_each(routers, name) {
        reality.is_online_without(routers, name)
      }
    } by {
      own = reliances[numbers[name]]
      if own is :one(source) {
        prove every router in routers {
          if numbers.get(router) == source { reality.is_online_without(routers, name) }
        } by {
          needs_none(
            network,
            routers,
            outage,
            during,
            reliances,
            reality,
            Action.restart(Restart { router }),
            own,
            name,
          )
        }
      } else {
        needs_none(network, routers, outage, during, reliances, reality, none, own, name)
      }
    }
  }
}
