// The network at one moment, as the routers' check-ins describe it, and what an action would do to
// it.
//
// Doubt counts against a change. A link is a route only if both ends have reported it lately. But a
// router that has no such route may still be online, so it's counted as cut off along with any
// router that it might be linked to.
part proofs/network, proofs/waves

import time { Hour }
import ./actions { Action, Restart }
import ./mesh { Mesh, Outage, route_is_in_whole }
import ./reality {
  Hops, Reality, acts_in, are_harmless_together, breaks, is_off, may_lose_route,
  route_brings_online, route_keeps_online, stops,
}
import ./rooftops { Rooftop, RouterName }
import ./roster { Node, Roster }
import ./slots
import ./survey { Survey, are_distinct }

pub type Network {
  pub readonly roster: Roster,
  links: JudgedLinks,
  pub readonly hops: List<Int?>,
  pub readonly backbone: Mesh,  // enough of the confirmed links to judge any one restart
  areas: List<Size>,            // of those with no confirmed route
  hidden: List<Size>,           // those whose route may have a link that nobody reports
}
  claim @links.are_of(@roster.nodes, @roster.count) and @links.are_two_way()
  claim @hops.size == @roster.count
  claim @links.keep_routes_together(@hops)
  claim @backbone.is_part_of(@links.confirmed)
  claim @links.are_divided(@hops.map(distance => distance is none), @areas)

// For each router, the links that are surely routes, and those that only might be.
data JudgedLinks { confirmed: Mesh, doubtful: List<List<Size>> }

pub fn Network.new(rooftops: [(Text, Rooftop)], now: Moment) -> Network {
  proved require are_distinct(rooftops)
  claim identical(result.roster.survey, Survey { rooftops, now })

  roster = Roster(rooftops, now)
  links = JudgedLinks(roster.nodes, roster.count)
  hops = links.confirmed.hops(:nothing)
  Network {
    backbone: links.confirmed.backbone(),
    areas: links.areas(hops.map(distance => distance is none)),
    hidden: links.behind_unreported(roster.nodes, hops),
    roster,
    hops,
    links,
  }
}

fn is_heard(nodes: [Node], number: Size) -> Bool {
  nodes.get(number) is some(node) and not node.is_silent
}

type Verdict = confirmed | doubtful | gone

// What to make of a link that `near` has reported.
fn judge_link(nodes: [Node], near: Size, far: Size) -> Verdict {
  if not is_heard(nodes, far) { return :doubtful }
  match (nodes[near].is_silent, nodes[far].reports(near)) {
    (false, true) => :confirmed
    (true, false) => :gone
    else => :doubtful
  }
}

// `count` includes the routers that have no node.
fn JudgedLinks.new(nodes: [Node], count: Size) -> JudgedLinks {
  proved require nodes.size <= count and every node in nodes { node.links.is_sorted() }
  claim result.are_of(nodes, count) and result.are_two_way()

  var gateways = List<Size>()
  var neighbors = List.filled(count, List<Size>()), doubtful = List.filled(count, List<Size>())
  for near, node in nodes {
    invariant every a, list in neighbors {
      every b in list { is_confirmed(nodes, a, b) }
    }

    invariant is_two_way(doubtful)

    if node.has_uplink and not node.is_silent { gateways.push(near) }
    for done, far in node.links {
      invariant every a in 0..near {
        every b in nodes[a].links { is_filed(nodes, neighbors, doubtful, a, b) }
      }

      invariant every b in node.links[..done] { is_filed(nodes, neighbors, doubtful, near, b) }
      invariant is_two_way(doubtful)

      match judge_link(nodes, near, far) {
        :confirmed => neighbors[near].push(far)
        :doubtful => {
          doubtful[near].push(far)
          doubtful[far].push(near)
        }
        :gone => {}
      }
    }
  }

  JudgedLinks { confirmed: Mesh { gateways, neighbors }, doubtful }
}

// The routers that this one might be linked to.
fn JudgedLinks.possible(self, number: Size) -> List<Size> {
  @confirmed.neighbors[number] + @doubtful[number]
}

// The routers that check in with no confirmed route and report a relay that isn't heard, and those
// that may be behind them. A link may not work unless both its ends report it.
fn JudgedLinks.behind_unreported(self, nodes: [Node], hops: [Int?]) -> List<Size> {
  proved require hops.size == @doubtful.size and @are_two_way()

  var unrouted = List<Size>(), is_joined = hops.map(distance => distance is not none)
  for number, node in nodes {
    if node.is_silent {
      is_joined[number] =
        node.links.any(link => hops[link] is not none and nodes[link].reports(number))
    } else if hops[number] is none and node.links.any(link => not is_heard(nodes, link)) {
      unrouted.push(number)
    }
  }

  areas = @areas(is_joined.map(is_so => not is_so))
  reached = Set.of(unrouted.map(number => areas[number]))
  List.filled_by(nodes.size, number => Size(number)).filter(number => reached.has(areas[number]))
}

// Names each router's area by one of its members. Two routers are in one area if a chain of
// possible links joins them, and `is_inside` accepts each router on it.
fn JudgedLinks.areas(self, is_inside: [Bool]) -> List<Size> {
  proved require is_inside.size == @doubtful.size and @are_two_way()
  claim @are_divided(is_inside, result)

  var areas: List<Size?> = List.filled(is_inside.size, none)
  for first in 0..areas.size {
    invariant are_named(is_inside, areas, first)
    invariant every a in 0..areas.size {
      every b in 0..areas.size { @stays_in_area(is_inside, areas, a, b) }
    }

    if areas[first] is not none { continue }
    areas[first] = first
    var pending: List<Size> = if is_inside[first] { [first] } else { [] }
    while pending.pop() is some(near) {
      invariant every a in pending { a < areas.size and is_inside[a] and areas[a] == first }
      invariant every a in 0..areas.size {
        every b in 0..areas.size { @stays_in_area(is_inside, areas, a, b) or pending.has(a) }
      }

      for done, far in @possible(near) {
        invariant are_named(is_inside, areas, first + 1) and areas[near] == first
        invariant every a in 0..areas.size {
          every b in 0..areas.size {
            @stays_in_area(is_inside, areas, a, b)
              or pending.has(a)
              or (a == near and @possible(near)[done..].has(b))
          }
        }

        if is_inside[far] and areas[far] is none {
          areas[far] = first
          pending.push(far)
        }
      }
    }
  }

  areas.map(area => area else panic("every router has an area"))
}

// How far the router is from a gateway, or none if it has no confirmed route.
pub fn Network.hops_of(self, name: Str) -> Int? { @hops[try @roster.numbers.get(name)] }

// Its confirmed links, with one more each for its uplink and for being heard at all.
pub fn Network.link_count(self, name: Str) -> Int {
  number = @roster.numbers.get(name) else return 0
  if not is_heard(@roster.nodes, number) { return 0 }
  @links.confirmed.neighbors[number].size + if @roster.nodes[number].has_uplink { 2 } else { 1 }
}

// Names each router's area by one of its members. Two are in one area if they might be linked
// through routers that `is_inside` accepts.
pub fn Network.areas_within(self, is_inside: fn(Size) -> Bool) -> List<Size> {
  @links.areas(List.filled_by(@roster.count, number => is_inside(number)))
}

// A router that acts in a change, or is cut off by it. One that's retired counts as silent.
pub data Affected { router: Text, hops: Int?, is_cut_off: Bool, is_silent: Bool }

// `affected` is in order, with the far ends first. `hours` are those that all their owners accept.
pub data Disturbance { affected: List<Affected>, hours: List<Hour> }

// It has every router that acts, marks every one that may lose its route or is silent, and offers
// only hours that all their owners accept.
pub spec fn Disturbance.misses_nobody(self, survey: Survey, action: Action) -> Bool {
  opaque
  has_actors = every name: Text {
    if acts_in(action, name) { includes(@affected, name) }
  }

  has_losses = every name: Text {
    if may_lose_route(survey, action, name) { marks(@affected, name) }
  }

  has_actors
    and has_losses
    and marks_silence(survey, @affected)
    and all_accept(survey, @affected, @hours)
}

spec fn includes(affected: [Affected], name: Text) -> Bool {
  any each in affected { each.router == name }
}

spec fn marks(affected: [Affected], name: Text) -> Bool {
  any each in affected { each.router == name and each.is_cut_off }
}

spec fn marks_silence(survey: Survey, affected: [Affected]) -> Bool {
  every each in affected { each.is_silent or survey.is_heard(each.router) }
}

spec fn all_accept(survey: Survey, affected: [Affected], hours: [Hour]) -> Bool {
  every each in affected {
    every hour in hours { survey.accepts(each.router, hour) }
  }
}

// Whom the action would disturb. It takes a forecast's whole Impact to say if it may go ahead.
pub fn Network.disturbance(self, action: Action) -> Disturbance {
  claim result.misses_nobody(@roster.survey, action)

  actors = Set.of(action.actors())
  cut_off = @cut_off_by(action)
  spec survey = @roster.survey

  // A retired router has no node, and no route.
  var affected = action.actors().filter(name => not @roster.has_node(name)).map(name => {
    Affected { router: name, hops: none, is_cut_off: true, is_silent: true }
  })

  var hours: List<Hour> = slots.any_hour
  for number, node in @roster.nodes {
    invariant every name in actors { @roster.has_node(name) or includes(affected, name) }
    invariant every at in 0..number {
      not actors.has(@roster.nodes[at].name) or includes(affected, @roster.nodes[at].name)
    }

    invariant every at in 0..number { not cut_off[at] or marks(affected, @roster.nodes[at].name) }
    invariant all_accept(survey, affected, hours)
    invariant marks_silence(survey, affected)

    is_cut_off = cut_off[number]
    if is_cut_off or actors.has(node.name) {
      affected.push(Affected {
        router: node.name,
        hops: @hops[number],
        is_cut_off,
        is_silent: node.is_silent,
      })

      if hours != node.hours { hours.retain(hour => node.hours.has(hour)) }
    }
  }

  prove every name: Text {
    if acts_in(action, name) { includes(affected, name) }
  }

  prove every name: Text {
    if may_lose_route(survey, action, name) { marks(affected, name) }
  }

  affected.sort_by_int(each => -(each.hops else @roster.nodes.size))
  Disturbance { affected, hours }
}

// The households that would be cut off for someone else's router.
pub fn bystanders_among(affected: [Affected], action: Action) -> List<Text> {
  affected
    .filter(each => each.is_cut_off and each.router != action.router())
    .map(each => each.router)
}

pub fn Network.bystanders(self, action: Action) -> List<Text> {
  bystanders_among(@disturbance(action).affected, action)
}

// Says for each number whether that router is cut off.
pub fn Network.cut_off_by(self, action: Action) -> List<Bool> {
  claim result.size == @hops.size
  claim every name: Text {
    if may_lose_route(@roster.survey, action, name) { @is_among(result, name) }
  }

  outage = @outage(action)
  during = @routes_during(outage)
  var cut_off = @spread_from(@stranded(action, during))
  proof finds_every_loss(self, action, outage, during, cut_off)

  // A link that nobody reports could begin at any router that isn't heard.
  cuts_off_unheard = action.actors().any(name => not @roster.has_node(name))
    or any number, is_cut_off in cut_off { is_cut_off and not is_heard(@roster.nodes, number) }
  if cuts_off_unheard {
    for number in @hidden { cut_off[number] = true }
  }

  cut_off
}

// The length of some confirmed route for each router that keeps one.
fn Network.routes_during(self, outage: Outage) -> List<Int?> {
  claim result.size == @hops.size and @are_routes(outage, result)

  if outage is not :router(_) { return @links.confirmed.hops(outage) }
  during = @backbone.hops(outage)
  prove every number, found in during {
    if found is some(hops) { @links.confirmed.has_route(outage, number, hops) }
  } by {
    if found is some(count) {
      route_is_in_whole(@backbone, @links.confirmed, outage, number, count)
    }
  }

  during
}

// Marks these routers, and each that has no confirmed route and might be linked to a marked one.
fn Network.spread_from(self, sources: [Size]) -> List<Bool> {
  claim result.size == @hops.size and every number in sources { result.get(number) == true }
  claim every near in 0..result.size {
    every far in 0..result.size {
      if result[near] and @links.join(near, far) and @hops[far] is none { result[far] }
    }
  }

  var is_reached = List.filled(@areas.size, false)
  for done, near in sources {
    invariant every a in sources[..done] { is_reached[@areas[a]] }

    is_reached[@areas[near]] = true
    for followed, far in @links.doubtful[near] {
      invariant every a in 0..@hops.size {
        every at, b in @links.doubtful[a] {
          @is_spread(is_reached, a, b) or (a == near and at >= followed)
        }
      }

      if @hops[far] is none { is_reached[@areas[far]] = true }
    }
  }

  @areas.map(area => is_reached[area])
}

// The routers that have no confirmed route during the action, and either have one now or act in it.
fn Network.stranded(self, action: Action, during: [Int?]) -> List<Size> {
  proved require during.size == @hops.size
  claim every name: Text {
    if @is_stranded(action, during, name) { result.has(@roster.numbers[name]) }
  }

  actors = Set.of(action.actors().filter_map(name => @roster.numbers.get(name)))
  var stranded = List<Size>()
  for number, hops in during {
    if hops is none and (@hops[number] is not none or actors.has(number)) { stranded.push(number) }
  }

  stranded
}

fn Network.outage(self, action: Action) -> Outage {
  claim @covers(result, action)

  number = @roster.numbers.get(action.router()) else return :nothing
  match action {
    :restart(_) => :router(number)
    :retune(retune) =>
      :links(hub: number, peers: retune.peers.filter_map(peer => @roster.numbers.get(peer)))
  }
}

// Says for each node whether it's someone's only backup for these routers, going by the confirmed
// links.
pub fn Network.only_backups_of(self, routers: [RouterName]) -> List<Bool> {
  usual = @backbone.dependent_counts([])
  without =
    @links.confirmed.dependent_counts(routers.filter_map(router => @roster.numbers.get(router)))
  List.filled_by(@roster.nodes.size, number => without[number] > usual[number])
}

// Which of several stopped routers someone might get their route through.
type Reliance = nobody | one(Size) | several

fn Reliance.along_with(self, other: Reliance) -> Reliance {
  if self is :nobody { other } else if other is :nobody or other == self { self } else { :several }
}

// Whether each household that has no confirmed route while all these routers are off might rely on
// only one of them. If so, they cut off together only those whom one would cut off alone.
pub fn Network.are_independent(self, routers: [RouterName]) -> Bool {
  claim if result { are_harmless_together(@roster.survey, routers) }

  stopped = routers.filter_map(router => @roster.numbers.get(router))

  // An unregistered router can't restart, and its number may stand for others that stay on.
  if stopped.any(number => number >= @roster.registered) { return false }

  var are_stopped = List.filled(@hops.size, false)
  for number in stopped { are_stopped[number] = true }
  outage = Outage.routers(are_stopped)

  during = @links.confirmed.hops(outage)
  reliances = @reliances(stopped, outage, during)
  if reliances[..@roster.nodes.size].has(:several) { return false }
  proof independent_routers_are_harmless(self, routers, outage, during, reliances)
  true
}

// Spreads from each stopped router, through those that are on but have no confirmed route.
fn Network.reliances(self, stopped: [Size], outage: Outage, during: [Int?]) -> List<Reliance> {
  proved require during.size == @hops.size
  proved require every number in 0..@hops.size { outage.stops(number) == stopped.has(number) }
  claim @is_traced(outage, during, result)

  var reliances = List.filled_by(@hops.size, number => if outage.stops(number) {
    Reliance.one(number)
  } else {
    :nobody
  })

  var pending = copy stopped
  while pending.pop() is some(near) {
    invariant every a in 0..@hops.size {
      every b in 0..@hops.size {
        @is_passed_on(outage, during, reliances, a, b) or pending.has(a)
      }
    }

    for done, far in @links.possible(near) {
      invariant begin_at_stopped(outage, reliances)
      invariant every a in 0..@hops.size {
        every b in 0..@hops.size {
          @is_passed_on(outage, during, reliances, a, b)
            or pending.has(a)
            or (a == near and @links.possible(near)[done..].has(b))
        }
      }

      if during[far] is not none or outage.stops(far) { continue }
      both = reliances[far].along_with(reliances[near])
      if both != reliances[far] {
        reliances[far] = both
        pending.push(far)
      }
    }
  }

  reliances
}
