import random
import ./forecasts { Forecast }
import ./rooftops { CheckIn, RouterName }
import ./samples { monday, restart, retune }

// A router whose last check-in was `age` ago. It's a gateway if its name begins with "gate".
fn roof(name: Str, links: [Str], age: Duration = 0s) -> (Text, Rooftop) {
  check_in = CheckIn {
    at: monday - age,
    links: links.map(link => RouterName(link)),
    has_uplink: true,
  }

  is_gateway = name.starts_with("gate")
  (
    name,
    Rooftop { owner_id: "", household: name, address: name, is_gateway, last_check_in: check_in },
  )
}

fn bystanders_of(action: Action, rooftops: [(Text, Rooftop)]) -> Text {
  Network(rooftops, monday).bystanders(action).join(" ")
}

test "everyone down a chain depends on a relay, and the far end comes first" {
  chain = [roof("gate", ["a"]), roof("a", ["gate", "b"]), roof("b", ["a", "c"]), roof("c", ["b"])]
  expect bystanders_of(restart("gate"), chain) == "c b a"
  expect bystanders_of(restart("c"), chain) == ""
  expect bystanders_of(retune("a", ["b"]), chain) == "c b"
  expect bystanders_of(retune("b", ["a", "a"]), chain) == "c"
}

fn diamond(take spare: (Text, Rooftop)) -> List<(Text, Rooftop)> {
  [roof("gate", ["a", "spare"]), roof("a", ["gate", "far"]), roof("far", ["a", "spare"]), spare]
}

test "a backup counts only if both ends have reported it lately" {
  both = ["gate", "far"]
  expect bystanders_of(restart("a"), diamond(roof("spare", both, 299s))) == ""
  expect bystanders_of(restart("a"), diamond(roof("spare", ["gate"]))) == "far"
  expect bystanders_of(restart("a"), diamond(roof("spare", both, each(5m, -1h)))) == "spare far"
}

test "a silent household is listed until its neighbor stops seeing it" {
  quiet = roof("quiet", ["gate"], 1h)
  expect bystanders_of(restart("gate"), [roof("gate", ["quiet"]), quiet]) == "quiet"
  expect bystanders_of(restart("gate"), [roof("gate", ["quiet"], 1h), quiet]) == "quiet"
  expect bystanders_of(restart("gate"), [roof("gate", []), quiet]) == ""
}

test "a newcomer is listed before its relay has reported it" {
  expect bystanders_of(restart("gate"), [roof("gate", []), roof("new", ["gate"])]) == "new"
}

test "a household behind a retired or unregistered relay is listed" {
  var gone = roof("gone", ["gate", "far"])
  gone.1.is_retired = true
  relay = each("gone", "stranger")
  expect bystanders_of(restart("gate"), [roof("gate", [relay]), roof("far", [relay]), gone])
    == "far"
}

test "a household that checks in from behind two such relays is listed" {
  var gone = roof("gone", [])
  gone.1.is_retired = true
  rooftops = [roof("gate", ["gone"]), gone, roof("far", ["stranger"]), roof("gate-2", [])]
  expect bystanders_of(restart("gate"), rooftops) == "far"
  expect bystanders_of(restart("gate-2"), rooftops) == ""

  // Even a retired router that nobody reports may be one of them.
  expect bystanders_of(restart("gone"), rooftops[1..]) == "far"
}

test "a link that only a silent router reports spares nobody from being listed" {
  rooftops = [
    roof("gate", ["mill", "old"]),
    roof("mill", ["gate", "ghost-1"]),
    roof("mas", ["ghost-2"]),
    roof("old", ["gate", "ghost-2"], 1h),
  ]
  expect bystanders_of(restart("mill"), rooftops) == "mas"
}

test "a silent household is listed if its relay can't say that their link is gone" {
  (gate, quiet) = (roof("gate", ["relay"]), roof("quiet", ["relay"], 1h))
  expect bystanders_of(restart("gate"), [gate, quiet]) == "quiet"
  expect bystanders_of(restart("gate"), [gate, quiet, roof("relay", ["gate"], 2h)]) == "quiet relay"
}

test "a household stays listed when the router that's to act is retired" {
  var gone = roof("gone", [])
  gone.1.is_retired = true
  rooftops = [roof("gate", ["gone"]), roof("far", ["gone"]), gone]
  expect bystanders_of(each(restart("gone"), retune("gone", ["gate"])), rooftops) == "far"
}

test "strangers and retired routers aren't listed, and a link to oneself is harmless" {
  var gone = roof("gone", ["gate"])
  gone.1.is_retired = true
  rooftops = [roof("gate", ["gate", "stranger", "gone"]), gone]
  expect bystanders_of(restart("gate"), rooftops) == ""
  expect Network(rooftops, monday).disturbance(restart("gone")).affected
    == [Affected { router: "gone", hops: none, is_cut_off: true, is_silent: true }]
}

test "the hours are those that every affected owner accepts" {
  var rooftops = [roof("gate", ["a"]), roof("a", ["gate", "b"]), roof("b", ["a"])]
  rooftops[0].1.hours = [12]
  rooftops[1].1.hours = [4, 2, 3]
  rooftops[2].1.hours = [3, 4, 5]
  expect Network(rooftops, monday).disturbance(restart("a")).hours == [3, 4]
  expect Network(rooftops, monday).disturbance(retune("a", ["gate"])).hours.is_empty()
}

const names = ["gate-1", "gate-2", "a", "b", "c", "d", "e"]
type Number = Int where 0 <= it < 7

// A plain model, in which being online spreads along links.
fn online(gateways: [Number], links: [(Number, Number)]) -> Set<Number> {
  var reached = Set.of(gateways)
  for _ in names {
    for (a, b) in links {
      if reached.has(a) or reached.has(b) { reached.extend([a, b]) }
    }
  }

  reached
}

// A retune of the link to `peer`, or a restart if that's the target itself, and who stays online.
fn disturb(links: [(Number, Number)], target: Number, peer: Number) -> (Action, Set<Number>) {
  gateways: List<Number> = [0, 1]
  if peer == target {
    left = links.filter(((a, b)) => a != target and b != target)
    (restart(names[target]), online(gateways.filter(gateway => gateway != target), left))
  } else {
    left = links.filter(link => link != (target, peer) and link != (peer, target))
    (retune(names[target], [names[peer]]), online(gateways, left))
  }
}

test "the routers that are cut off are those that a plain model finds" (
  links: List<(Number, Number)>,
  target: Number,
  peer: Number,
) {
  rooftops = List.filled_by(names.size, a => {
    linked =
      List.filled_by(7, b => b).filter(b => links.any(link => link == (a, b) or link == (b, a)))
    roof(names[a], linked.map(b => names[b]))
  })

  (action, after) = disturb(links, target, peer)
  before = online([0, 1], links)
  affected = Network(rooftops, monday).disturbance(action).affected
  listed = Set.of(affected.filter(each => each.is_cut_off).map(each => each.router))
  lost = Set.of(before.difference(after).map(number => "{names[number]}"))
  if before.has(target) and before.has(peer) {
    expect listed == lost
  } else {
    expect listed.has_all(lost) and affected.any(each => each.hops is none)
  }
}

// The rest of this file draws every kind of doubt at once, and compares the whole impact with a
// plain reading of NOTES.md.
type Condition = fresh | silent | never_heard | retired | unregistered

data Drawn {
  condition: Condition,
  is_gateway: Bool,
  has_uplink: Bool,
  hours: slots.Hours?,
  reported: Set<Text> = Set(),
}

data Sketch { routers: Map<Text, Drawn> }

fn draw_sketch(edit rng: random.Rng) -> Sketch {
  var routers = Map<Text, Drawn>()
  for name in names {
    routers[name] = Drawn {
      condition: if rng.below(2) == 0 { :fresh } else { Condition.all[rng.below(5)] },
      is_gateway: name.starts_with("gate"),
      has_uplink: rng.below(4) > 0,
      hours: if rng.below(2) == 0 {
        none
      } else {
        slots.Hours.of(slots.any_hour.filter(_ => rng.below(2) == 0))
      },
    }
  }

  for _ in 0..rng.below(16) {
    (near, far) = (names[rng.below(7)], names[rng.below(7)])
    routers[near].reported.add(far)
    if rng.below(5) > 0 { routers[far].reported.add(near) }
  }

  Sketch { routers }
}

fn Sketch.rooftops(self) -> List<(Text, Rooftop)> {
  @routers.filter_map((name, drawn) => {
    if drawn.condition is :unregistered { return none }
    links = drawn.reported.keys()
    var rooftop =
      roof(name, links.map(link => link[..]), if drawn.condition is :silent { 5m } else { 299s }).1
    rooftop.hours = drawn.hours
    rooftop.is_retired = drawn.condition is :retired
    if edit rooftop.last_check_in is some(check_in) { check_in.has_uplink = drawn.has_uplink }
    if drawn.condition is :never_heard { rooftop.last_check_in = none }
    (name, rooftop)
  })
}

fn Sketch.is_fresh(self, name: Str) -> Bool { @routers[name].condition is :fresh }

fn Sketch.is_in_service(self, name: Str) -> Bool {
  @routers[name].condition is :fresh | :silent | :never_heard
}

fn Sketch.reports(self, near: Str, far: Str) -> Bool {
  (@routers[near].condition is :fresh | :silent) and @routers[near].reported.has(far)
}

fn Sketch.is_confirmed(self, a: Str, b: Str) -> Bool {
  @is_fresh(a) and @is_fresh(b) and @reports(a, b) and @reports(b, a)
}

// If just one end is fresh, it has the last word. Otherwise either end's report will do.
fn Sketch.is_possible(self, a: Str, b: Str) -> Bool {
  match (@is_fresh(a), @is_fresh(b)) {
    (true, false) => @reports(a, b)
    (false, true) => @reports(b, a)
    else => @reports(a, b) or @reports(b, a)
  }
}

// How far each router that has a confirmed route is from a gateway.
fn Sketch.distances(
  self,
  is_off: fn(Str) -> Bool,
  is_broken: fn(Str, Str) -> Bool,
) -> Map<Text, Int> {
  var distances = Map<Text, Int>()
  for distance in 0..names.size {
    for name, drawn in @routers {
      is_reached = if distance == 0 {
        @is_fresh(name) and drawn.is_gateway and drawn.has_uplink
      } else {
        names.any(relay => {
          distances.get(relay) == distance - 1
            and @is_confirmed(relay, name)
            and not is_broken(relay, name)
        })
      }

      if is_reached and not is_off(name) and not distances.has(name) { distances[name] = distance }
    }
  }

  distances
}

// `during` has those that keep a confirmed route.
fn Sketch.cut_off(self, actors: [Str], during: Map<Text, Int>) -> List<Str> {
  before = @distances(_ => false, (_, _) => false)
  var cut_off =
    names.filter(name => not during.has(name) and (before.has(name) or actors.has(name)))
  joined = names.filter(name => {
    before.has(name) or before.any((other, _) => @reports(name, other) and @reports(other, name))
  })

  var hidden = names.filter(name => {
    @is_fresh(name)
      and not joined.has(name)
      and names.any(relay => @reports(name, relay) and not @is_fresh(relay))
  })

  for _ in names {
    for name in names {
      if not before.has(name) and cut_off.any(other => @is_possible(name, other)) {
        cut_off.push_unique(name)
      }

      if not joined.has(name) and hidden.any(other => @is_possible(name, other)) {
        hidden.push_unique(name)
      }
    }
  }

  if cut_off.any(name => not @is_fresh(name)) { cut_off.extend(hidden) }
  cut_off
}

// For a retune of the links to `peers`, or a restart if there are none. It isn't put in order.
fn Sketch.disturbance(self, router: Str, peers: [Str]) -> Disturbance {
  before = @distances(_ => false, (_, _) => false)
  during = @distances(
    name => peers.is_empty() and name == router,
    (a, b) => (a == router and peers.has(b)) or (b == router and peers.has(a)),
  )

  actors = names.filter(name => name == router or peers.has(name))
  cut_off = @cut_off(actors, during)
  listed = names.filter(name => actors.has(name) or (cut_off.has(name) and @is_in_service(name)))
  Disturbance {
    affected: listed.map(name => {
      Affected {
        router: name,
        hops: before.get(name),
        is_cut_off: cut_off.has(name),
        is_silent: not @is_fresh(name),
      }
    }),
    hours: slots.any_hour.filter(hour => not listed.any(name => {
      @is_in_service(name) and @routers[name].hours is some(hours) and not hours.has(hour)
    })),
  }
}

test "the whole impact is a plain model's, whatever is in doubt" (seed: u32) {
  var rng = random.new(seed)
  for _ in 0..30 {
    sketch = draw_sketch(edit rng)
    router = names[rng.below(7)]
    peers = List.filled_by(rng.below(4), _ => names[rng.below(7)]).filter(peer => peer != router)
    action = if peers.is_empty() { restart(router) } else { retune(router, peers) }

    (found, expected) = (
      Forecast(Network(sketch.rooftops(), monday), []).impact(action),
      sketch.disturbance(router, peers),
    )
    expect found.affected.sorted_by(each => each.router[..])
      == expected.affected.sorted_by(each => each.router[..])
    expect found.affected.map(each => each.hops else names.size).reversed().is_sorted()
    expect found.hours == expected.hours

    // Whoever is checking in can be told, but a link's end needs a confirmed route too.
    for each in expected.affected {
      is_end = not peers.is_empty() and (each.router == router or peers.has(each.router))
      can_be_told = sketch.is_fresh(each.router) and (each.hops is not none or not is_end)
      expect found.unreachable(action).has(each.router) == not can_be_told
    }
  }
}

// One router comes to hear another that doesn't report it.
fn Sketch.add_one_sided_report(edit self, edit rng: random.Rng) {
  (near, far) = (names[rng.below(7)], names[rng.below(7)])
  if not @reports(far, near) { @routers[near].reported.add(far) }
}

test "no report that only one end makes takes anyone off a list" (seed: u32) {
  var rng = random.new(seed)
  for _ in 0..30 {
    var sketch = draw_sketch(edit rng)
    without = Network(sketch.rooftops(), monday)
    for _ in 0..=rng.below(3) { sketch.add_one_sided_report(edit rng) }
    current = Network(sketch.rooftops(), monday)

    for router in names {
      for peer in names {
        action = if peer == router { restart(router) } else { retune(router, [peer]) }
        listed = Set.of(current.bystanders(action))
        expect listed.has_all(Set.of(without.bystanders(action)))
      }
    }
  }
}

fn draw_links(edit rng: random.Rng) -> List<(Number, Number)> {
  List.filled_by(rng.below(12), _ => (Number(rng.below(7)), Number(rng.below(7))))
}

// Routers that report all these links, if they can, and some that don't work.
fn draw_reports(edit rng: random.Rng, links: [(Number, Number)]) -> Sketch {
  before = online([0, 1], links)
  var sketch = draw_sketch(edit rng)
  for number, name in names {
    edit drawn = sketch.routers[name]
    drawn.has_uplink = true
    drawn.reported = Set()
    if drawn.condition is :fresh and not before.has(number) { drawn.condition = :silent }
  }

  for (a, b) in links {
    sketch.routers[names[a]].reported.add(names[b])
    sketch.routers[names[b]].reported.add(names[a])
  }

  // A silent router's last report may have links that have gone since.
  for name in names {
    if sketch.routers[name].condition is :silent and rng.below(2) == 0 {
      for _ in 0..3 { sketch.routers[name].reported.add(names[rng.below(7)]) }
    }
  }

  for _ in 0..rng.below(4) { sketch.add_one_sided_report(edit rng) }
  sketch
}

// This goes by the links that really work, including those that neither end can report.
test "whoever is checking in and really loses their route is listed" (seed: u32) {
  var rng = random.new(seed)
  for _ in 0..30 {
    links = draw_links(edit rng)
    (before, sketch) = (online([0, 1], links), draw_reports(edit rng, links))
    current = Network(sketch.rooftops(), monday)
    for (a, b) in links {
      for (action, after) in [disturb(links, a, a), disturb(links, a, b)] {
        listed = current.disturbance(action).affected.filter(each => each.is_cut_off)
        for loser in before.difference(after) {
          expect not sketch.is_fresh(names[loser])
            or listed.any(each => each.router == names[loser])
        }
      }
    }
  }
}

// The tests of waves.stet are here, since they need the same models.
fn can_share_time(routers: [Str], rooftops: [(Text, Rooftop)]) -> Bool {
  var forecast = Forecast(Network(rooftops, monday), [])
  forecast.can_share_time(routers.map(router => RouterName(router)))
}

test "two of a home's three relays may restart together, but not all three" {
  rooftops = [roof("gate", ["a", "b", "c"]), roof("far", ["a", "b", "c"])]
    + ["a", "b", "c"].map(relay => roof(relay, ["gate", "far"]))
  expect can_share_time(["a", "c"], rooftops) and not can_share_time(["a", "b", "c"], rooftops)
}

test "a router doesn't restart with one that might be its dependent's only backup" {
  (seen_by_far, seen_by_b) = each(("b", "gate"), ("ghost", "ghost"), ("ghost-1", "ghost-2"))
  expect not can_share_time(
    ["a", "b"],
    [
      roof("gate", ["a", "b"]),
      roof("a", ["gate", "far"]),
      roof("b", ["gate", seen_by_b]),
      roof("far", ["a", seen_by_far]),
    ],
  )
}

test "homes that see strangers restart together, unless a home might be behind those" {
  rooftops = [
    roof("gate", ["a", "b", "ghost"]),
    roof("a", ["gate", "stranger", "a"]),
    roof("b", ["gate", "stranger"]),
  ]
  expect can_share_time(["a", "b"], rooftops)

  // The ghost may not hear the gateway, and may be linked to the stranger.
  expect not can_share_time(["a", "b"], rooftops + [roof("c", ["ghost"])])
}

fn draw_wave(edit rng: random.Rng) -> List<Number> {
  var numbers = List.filled_by(7, number => Number(number))
  rng.shuffle(edit numbers)
  numbers.truncate(2 + rng.below(2))
  numbers
}

// The ticket's three conditions, word for word.
fn Sketch.allows_wave(self, wave: [Str]) -> Bool {
  alone = wave.map(router => @disturbance(router, []).affected.map(each => each.router))
  together = @cut_off(wave, @distances(name => wave.has(name), (_, _) => false))
  not wave.any(near => wave.any(far => near != far and @reports(near, far)))
    and names.all(name => alone.count(affected => affected.has(name)) <= 1)
    and together.all(name => not @is_in_service(name) or alone.any(affected => affected.has(name)))
}

test "a wave meets the three conditions, which are enough unless a link is in doubt" (seed: u32) {
  var rng = random.new(seed)
  for _ in 0..30 {
    links = draw_links(edit rng)
    var certain = draw_sketch(edit rng)
    for number, name in names {
      linked =
        links.filter_map(((a, b)) => if a == number { b } else if b == number { a } else { none })
      certain.routers[name].condition = :fresh
      certain.routers[name].reported = Set.of(linked.map(other => "{names[other]}"))
    }

    wave = draw_wave(edit rng).map(number => names[number])
    expect can_share_time(wave, certain.rooftops()) == certain.allows_wave(wave)
    doubtful = draw_sketch(edit rng)
    if can_share_time(wave, doubtful.rooftops()) { expect doubtful.allows_wave(wave) }
  }
}

test "a wave really cuts off only those whom one of it would cut off alone" (seed: u32) {
  var rng = random.new(seed)
  for _ in 0..100 {
    (links, wave) = (draw_links(edit rng), draw_wave(edit rng))
    sketch = draw_reports(edit rng, links)

    // A restart isn't released while a router that it affects is silent.
    can_be_told = wave.all(number => {
      sketch.disturbance(names[number], []).affected.all(each => not each.is_silent)
    })

    if not can_be_told or not can_share_time(wave.map(number => names[number]), sketch.rooftops()) {
      continue
    }

    gateways: List<Number> = [0, 1]
    after = online(
      gateways.filter(gateway => not wave.has(gateway)),
      links.filter(((a, b)) => not wave.has(a) and not wave.has(b)),
    )

    for loser in online(gateways, links).difference(after) {
      // Nothing shows where a router is if it has never checked in, and only a relay sees it.
      if sketch.routers[names[loser]].condition is not (:fresh | :silent) { continue }
      expect wave.any(router => not disturb(links, router, router).1.has(loser))
    }
  }
}

// The routers that west's restart waits for, if these are silent with these last links. One
// whose name begins with "off" isn't restarting.
fn backups_for_west(silent: [(Str, List<Str>)]) -> Text {
  rooftops = [roof("gate", ["west"]), roof("west", ["gate", "farm"]), roof("farm", ["west"])]
    + silent.map(((name, links)) => roof(name, links, 1h))
  current = Forecast(
    Network(rooftops, monday),
    silent.map(((name, _)) => "{name}").filter(name => not name.starts_with("off")),
  )
  current.impact(restart("west")).restarting_backups.join(" ")
}

test "a restart waits for each restarting router on a backup route, and for no dead end" {
  // B last checked in after a had gone down.
  route: List<(Str, List<Str>)> = [("a", ["gate", "b", "leaf"]), ("b", ["c"]), ("c", ["b", "farm"])]
  expect backups_for_west(route + [("leaf", ["a", "twig"]), ("twig", ["leaf"])]) == "a b c"
  expect backups_for_west([("a", ["gate", "leaf"]), ("leaf", ["a"]), ("c", ["farm"])]) == ""
  expect backups_for_west([("gate-2", ["ghost-1"]), ("c", ["ghost-2", "farm"])]) == "gate-2 c"
}

test "a backup route may come in by one of a router's strangers, and go on by another" {
  strangers = List.filled_by(each(1, 2, 5), number => "stranger-{number}")
  rooftops = [
    roof("gate", ["west", "ghost-1"]),
    roof("west", ["gate", "farm"]),
    roof("farm", ["west", "ghost-2"]),
    roof("a", strangers.map(name => name[..]), 1h),
  ]
  awaited = Forecast(Network(rooftops, monday), ["a"]).impact(restart("west")).restarting_backups
  expect awaited.has("a") == (strangers.size > 1)
}

test "a silent router is on a backup route only if it lies between restarting ones" {
  cut_off: List<(Str, List<Str>)> = [("a", ["gate", "off-1"]), ("off-1", ["a", "off-2"])]
  expect backups_for_west(cut_off + [("off-2", ["off-1", "b"]), ("b", ["off-2", "farm"])]) == "a b"
  expect backups_for_west(cut_off + [("off-2", ["off-1", "farm"])]) == ""
  expect backups_for_west(cut_off + [("off-2", []), ("off-3", ["b"]), ("b", ["off-3", "farm"])])
    == ""
}

test "more strangers that only one router reports change no impact" (seed: u32) {
  var rng = random.new(seed)
  for _ in 0..30 {
    var few = draw_sketch(edit rng).rooftops(), many = copy few
    for at in 0..few.size {
      if rng.below(2) == 0 { continue }
      strangers = List.filled_by(2 + rng.below(4), other => RouterName("stranger-{at}-{other}"))
      if edit few[at].1.last_check_in is some(last) { last.links.extend(strangers[..2]) }
      if edit many[at].1.last_check_in is some(last) { last.links = strangers + last.links }
    }

    restarting = few.filter(((_, rooftop)) => rooftop.is_missing(monday)).map(((name, _)) => name)
    plain = Forecast(Network(few, monday), restarting)
    crowded = Forecast(Network(many, monday), restarting)
    for router in names {
      expect crowded.impact(restart(router)) == plain.impact(restart(router))
    }
  }
}
