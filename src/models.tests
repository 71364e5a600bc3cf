// Slow, plain models of a network of seven routers. They judge network.stet and waves.stet, so they
// mustn't call any of their functions.
import random
import ./actions { Action }
import ./network { Affected, Disturbance }
import ./rooftops { Rooftop }
import ./samples { restart, retune, roof }
import ./slots

pub const names = ["gate-1", "gate-2", "a", "b", "c", "d", "e"]
pub type Number = Int where 0 <= it < 7

// Being online spreads along links.
pub fn online(gateways: [Number], links: [(Number, Number)]) -> Set<Number> {
  var reached = Set.of(gateways)
  for _ in names {
    for (a, b) in links {
      if reached.has(a) or reached.has(b) { reached.extend([a, b]) }
    }
  }

  reached
}

// A retune of the link to `peer`, or a restart if that's the target itself, and who stays online.
pub fn disturb(links: [(Number, Number)], target: Number, peer: Number) -> (Action, Set<Number>) {
  gateways: List<Number> = [0, 1]
  if peer == target {
    left = links.filter(((a, b)) => a != target and b != target)
    (restart(names[target]), online(gateways.filter(gateway => gateway != target), left))
  } else {
    left = links.filter(link => link != (target, peer) and link != (peer, target))
    (retune(names[target], [names[peer]]), online(gateways, left))
  }
}

// A Sketch has every kind of doubt at once, and its methods are a plain reading of NOTES.md.
pub type Condition = fresh | silent | never_heard | retired | unregistered

pub data Drawn {
  condition: Condition,
  is_gateway: Bool,
  has_uplink: Bool,
  hours: slots.Hours?,
  reported: Set<Text> = Set(),
}

pub data Sketch { routers: Map<Text, Drawn> }

pub fn draw_sketch(edit rng: random.Rng) -> Sketch {
  var routers = Map<Text, Drawn>()
  for name in names {
    routers[name] = Drawn {
      condition: if rng.below(2) == 0 { :fresh } else { Condition.all[rng.below(5)] },
      is_gateway: name.starts_with("gate"),
      has_uplink: rng.below(4) > 0,
      hours: if rng.below(2) == 0 {
        none
      } else {
        slots.Hours.of(slots.any_hour.filter(_ => rng.below(2) == 0))
      },
    }
  }

  for _ in 0..rng.below(16) {
    (near, far) = (names[rng.below(7)], names[rng.below(7)])
    routers[near].reported.add(far)
    if rng.below(5) > 0 { routers[far].reported.add(near) }
  }

  Sketch { routers }
}

pub fn Sketch.rooftops(self) -> List<(Text, Rooftop)> {
  @routers.filter_map((name, drawn) => {
    if drawn.condition is :unregistered { return none }
    links = drawn.reported.keys()
    var rooftop =
      roof(name, links.map(link => link[..]), if drawn.condition is :silent { 5m } else { 299s }).1
    rooftop.hours = drawn.hours
    rooftop.is_retired = drawn.condition is :retired
    if edit rooftop.last_check_in is some(check_in) { check_in.has_uplink = drawn.has_uplink }
    if drawn.condition is :never_heard { rooftop.last_check_in = none }
    (name, rooftop)
  })
}

pub fn Sketch.is_fresh(self, name: Str) -> Bool { @routers[name].condition is :fresh }

fn Sketch.is_in_service(self, name: Str) -> Bool {
  @routers[name].condition is :fresh | :silent | :never_heard
}

fn Sketch.reports(self, near: Str, far: Str) -> Bool {
  (@routers[near].condition is :fresh | :silent) and @routers[near].reported.has(far)
}

fn Sketch.is_confirmed(self, a: Str, b: Str) -> Bool {
  @is_fresh(a) and @is_fresh(b) and @reports(a, b) and @reports(b, a)
}

// If just one end is fresh, it has the last word. Otherwise either end's report will do.
fn Sketch.is_possible(self, a: Str, b: Str) -> Bool {
  match (@is_fresh(a), @is_fresh(b)) {
    (true, false) => @reports(a, b)
    (false, true) => @reports(b, a)
    else => @reports(a, b) or @reports(b, a)
  }
}

// How far each router that has a confirmed route is from a gateway.
fn Sketch.distances(
  self,
  is_off: fn(Str) -> Bool,
  is_broken: fn(Str, Str) -> Bool,
) -> Map<Text, Int> {
  var distances = Map<Text, Int>()
  for distance in 0..names.size {
    for name, drawn in @routers {
      is_reached = if distance == 0 {
        @is_fresh(name) and drawn.is_gateway and drawn.has_uplink
      } else {
        names.any(relay => {
          distances.get(relay) == distance - 1
            and @is_confirmed(relay, name)
            and not is_broken(relay, name)
        })
      }

      if is_reached and not is_off(name) and not distances.has(name) { distances[name] = distance }
    }
  }

  distances
}

// `during` has those that keep a confirmed route.
fn Sketch.cut_off(self, actors: [Str], during: Map<Text, Int>) -> List<Str> {
  before = @distances(_ => false, (_, _) => false)
  var cut_off =
    names.filter(name => not during.has(name) and (before.has(name) or actors.has(name)))
  joined = names.filter(name => {
    before.has(name) or before.any((other, _) => @reports(name, other) and @reports(other, name))
  })

  var hidden = names.filter(name => {
    @is_fresh(name)
      and not joined.has(name)
      and names.any(relay => @reports(name, relay) and not @is_fresh(relay))
  })

  for _ in names {
    for name in names {
      if not before.has(name) and cut_off.any(other => @is_possible(name, other)) {
        cut_off.push_unique(name)
      }

      if not joined.has(name) and hidden.any(other => @is_possible(name, other)) {
        hidden.push_unique(name)
      }
    }
  }

  if cut_off.any(name => not @is_fresh(name)) { cut_off.extend(hidden) }
  cut_off
}

// For a retune of the links to `peers`, or a restart if there are none. It isn't put in order.
pub fn Sketch.disturbance(self, router: Str, peers: [Str]) -> Disturbance {
  before = @distances(_ => false, (_, _) => false)
  during = @distances(
    name => peers.is_empty() and name == router,
    (a, b) => (a == router and peers.has(b)) or (b == router and peers.has(a)),
  )

  actors = names.filter(name => name == router or peers.has(name))
  cut_off = @cut_off(actors, during)
  listed = names.filter(name => actors.has(name) or (cut_off.has(name) and @is_in_service(name)))
  Disturbance {
    affected: listed.map(name => {
      Affected {
        router: name,
        hops: before.get(name),
        is_cut_off: cut_off.has(name),
        is_silent: not @is_fresh(name),
      }
    }),
    hours: slots.any_hour.filter(hour => not listed.any(name => {
      @is_in_service(name) and @routers[name].hours is some(hours) and not hours.has(hour)
    })),
  }
}

// One router comes to hear another that doesn't report it.
pub fn Sketch.add_one_sided_report(edit self, edit rng: random.Rng) {
  (near, far) = (names[rng.below(7)], names[rng.below(7)])
  if not @reports(far, near) { @routers[near].reported.add(far) }
}

pub fn draw_links(edit rng: random.Rng) -> List<(Number, Number)> {
  List.filled_by(rng.below(12), _ => (Number(rng.below(7)), Number(rng.below(7))))
}

// Routers that report all these links, if they can, and some that don't work.
pub fn draw_reports(edit rng: random.Rng, links: [(Number, Number)]) -> Sketch {
  before = online([0, 1], links)
  var sketch = draw_sketch(edit rng)
  for number, name in names {
    edit drawn = sketch.routers[name]
    drawn.has_uplink = true
    drawn.reported = Set()
    if drawn.condition is :fresh and not before.has(number) { drawn.condition = :silent }
  }

  for (a, b) in links {
    sketch.routers[names[a]].reported.add(names[b])
    sketch.routers[names[b]].reported.add(names[a])
  }

  // A silent router's last report may have links that have gone since.
  for name in names {
    if sketch.routers[name].condition is :silent and rng.below(2) == 0 {
      for _ in 0..3 { sketch.routers[name].reported.add(names[rng.below(7)]) }
    }
  }

  for _ in 0..rng.below(4) { sketch.add_one_sided_report(edit rng) }
  sketch
}

// No router reports a link to another, none is affected by two restarts, and together they cut off
// nobody whom none cuts off alone.
pub fn Sketch.allows_wave(self, wave: [Str]) -> Bool {
  alone = wave.map(router => @disturbance(router, []).affected.map(each => each.router))
  together = @cut_off(wave, @distances(name => wave.has(name), (_, _) => false))
  not wave.any(near => wave.any(far => near != far and @reports(near, far)))
    and names.all(name => alone.count(affected => affected.has(name)) <= 1)
    and together.all(name => not @is_in_service(name) or alone.any(affected => affected.has(name)))
}
