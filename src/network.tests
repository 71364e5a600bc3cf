import random
import ./forecasts { Forecast }
import ./models { Number, disturb, draw_links, draw_reports, draw_sketch, names, online }
import ./samples { monday, restart, retune, roof }

fn bystanders_of(action: Action, rooftops: [(Text, Rooftop)]) -> Text {
  Network(rooftops, monday).bystanders(action).join(" ")
}

test "everyone down a chain depends on a relay, and the far end comes first" {
  chain = [roof("gate", ["a"]), roof("a", ["gate", "b"]), roof("b", ["a", "c"]), roof("c", ["b"])]
  expect bystanders_of(restart("gate"), chain) == "c b a"
  expect bystanders_of(restart("c"), chain) == ""
  expect bystanders_of(retune("a", ["b"]), chain) == "c b"
  expect bystanders_of(retune("b", ["a", "a"]), chain) == "c"
}

fn diamond(take spare: (Text, Rooftop)) -> List<(Text, Rooftop)> {
  [roof("gate", ["a", "spare"]), roof("a", ["gate", "far"]), roof("far", ["a", "spare"]), spare]
}

test "a backup counts only if both ends have reported it lately" {
  both = ["gate", "far"]
  expect bystanders_of(restart("a"), diamond(roof("spare", both, 299s))) == ""
  expect bystanders_of(restart("a"), diamond(roof("spare", ["gate"]))) == "far"
  expect bystanders_of(restart("a"), diamond(roof("spare", both, each(5m, -1h)))) == "spare far"
}

test "a silent household is listed until its neighbor stops seeing it" {
  quiet = roof("quiet", ["gate"], 1h)
  expect bystanders_of(restart("gate"), [roof("gate", ["quiet"]), quiet]) == "quiet"
  expect bystanders_of(restart("gate"), [roof("gate", ["quiet"], 1h), quiet]) == "quiet"
  expect bystanders_of(restart("gate"), [roof("gate", []), quiet]) == ""
}

test "a newcomer is listed before its relay has reported it" {
  expect bystanders_of(restart("gate"), [roof("gate", []), roof("new", ["gate"])]) == "new"
}

test "a household behind a retired or unregistered relay is listed" {
  var gone = roof("gone", ["gate", "far"])
  gone.1.is_retired = true
  relay = each("gone", "stranger")
  expect bystanders_of(restart("gate"), [roof("gate", [relay]), roof("far", [relay]), gone])
    == "far"
}

test "a household that checks in from behind two retired or unregistered relays is listed" {
  var gone = roof("gone", [])
  gone.1.is_retired = true
  rooftops = [roof("gate", ["gone"]), gone, roof("far", ["stranger"]), roof("gate-2", [])]
  expect bystanders_of(restart("gate"), rooftops) == "far"
  expect bystanders_of(restart("gate-2"), rooftops) == ""

  // Even a retired router that nobody reports may be one of them.
  expect bystanders_of(restart("gone"), rooftops[1..]) == "far"
}

test "a link that only a silent router reports spares nobody from being listed" {
  rooftops = [
    roof("gate", ["mill", "old"]),
    roof("mill", ["gate", "ghost-1"]),
    roof("mas", ["ghost-2"]),
    roof("old", ["gate", "ghost-2"], 1h),
  ]
  expect bystanders_of(restart("mill"), rooftops) == "mas"
}

test "a silent household is listed if its relay can't say that their link is gone" {
  (gate, quiet) = (roof("gate", ["relay"]), roof("quiet", ["relay"], 1h))
  expect bystanders_of(restart("gate"), [gate, quiet]) == "quiet"
  expect bystanders_of(restart("gate"), [gate, quiet, roof("relay", ["gate"], 2h)]) == "quiet relay"
}

test "a household stays listed when the router that's to act is retired" {
  var gone = roof("gone", [])
  gone.1.is_retired = true
  rooftops = [roof("gate", ["gone"]), roof("far", ["gone"]), gone]
  expect bystanders_of(each(restart("gone"), retune("gone", ["gate"])), rooftops) == "far"
}

test "strangers and retired routers aren't listed, and a link to oneself is harmless" {
  var gone = roof("gone", ["gate"])
  gone.1.is_retired = true
  rooftops = [roof("gate", ["gate", "stranger", "gone"]), gone]
  expect bystanders_of(restart("gate"), rooftops) == ""
  expect Network(rooftops, monday).disturbance(restart("gone")).affected
    == [Affected { router: "gone", hops: none, is_cut_off: true, is_silent: true }]
}

test "the hours are those that every affected owner accepts" {
  var rooftops = [roof("gate", ["a"]), roof("a", ["gate", "b"]), roof("b", ["a"])]
  rooftops[0].1.hours = [12]
  rooftops[1].1.hours = [4, 2, 3]
  rooftops[2].1.hours = [3, 4, 5]
  expect Network(rooftops, monday).disturbance(restart("a")).hours == [3, 4]
  expect Network(rooftops, monday).disturbance(retune("a", ["gate"])).hours.is_empty()
}

test "the routers that are cut off are those that a plain model finds" (
  links: List<(Number, Number)>,
  target: Number,
  peer: Number,
) {
  rooftops = List.filled_by(names.size, a => {
    linked =
      List.filled_by(7, b => b).filter(b => links.any(link => link == (a, b) or link == (b, a)))
    roof(names[a], linked.map(b => names[b]))
  })

  (action, after) = disturb(links, target, peer)
  before = online([0, 1], links)
  affected = Network(rooftops, monday).disturbance(action).affected
  listed = Set.of(affected.filter(each => each.is_cut_off).map(each => each.router))
  lost = Set.of(before.difference(after).map(number => "{names[number]}"))
  if before.has(target) and before.has(peer) {
    expect listed == lost
  } else {
    expect listed.has_all(lost) and affected.any(each => each.hops is none)
  }
}

test "the whole impact is a plain model's, whatever is in doubt" (seed: u32) {
  var rng = random.new(seed)
  for _ in 0..30 {
    sketch = draw_sketch(edit rng)
    router = names[rng.below(7)]
    peers = List.filled_by(rng.below(4), _ => names[rng.below(7)]).filter(peer => peer != router)
    action = if peers.is_empty() { restart(router) } else { retune(router, peers) }

    (found, expected) = (
      Forecast(Network(sketch.rooftops(), monday), []).impact(action),
      sketch.disturbance(router, peers),
    )
    expect found.affected.sorted_by(each => each.router[..])
      == expected.affected.sorted_by(each => each.router[..])
    expect found.affected.map(each => each.hops else names.size).reversed().is_sorted()
    expect found.hours == expected.hours

    // Whoever is checking in can be told, but a link's end needs a confirmed route too.
    for each in expected.affected {
      is_end = not peers.is_empty() and (each.router == router or peers.has(each.router))
      can_be_told = sketch.is_fresh(each.router) and (each.hops is not none or not is_end)
      expect found.unreachable(action).has(each.router) == not can_be_told
    }
  }
}

test "no report that only one end makes takes anyone off a list" (seed: u32) {
  var rng = random.new(seed)
  for _ in 0..30 {
    var sketch = draw_sketch(edit rng)
    without = Network(sketch.rooftops(), monday)
    for _ in 0..=rng.below(3) { sketch.add_one_sided_report(edit rng) }
    current = Network(sketch.rooftops(), monday)

    for router in names {
      for peer in names {
        action = if peer == router { restart(router) } else { retune(router, [peer]) }
        listed = Set.of(current.bystanders(action))
        expect listed.has_all(Set.of(without.bystanders(action)))
      }
    }
  }
}

// This goes by the links that really work, including those that neither end can report.
test "whoever is checking in and really loses their route is listed" (seed: u32) {
  var rng = random.new(seed)
  for _ in 0..30 {
    links = draw_links(edit rng)
    (before, sketch) = (online([0, 1], links), draw_reports(edit rng, links))
    current = Network(sketch.rooftops(), monday)
    for (a, b) in links {
      for (action, after) in [disturb(links, a, a), disturb(links, a, b)] {
        listed = current.disturbance(action).affected.filter(each => each.is_cut_off)
        for loser in before.difference(after) {
          expect not sketch.is_fresh(names[loser])
            or listed.any(each => each.router == names[loser])
        }
      }
    }
  }
}
