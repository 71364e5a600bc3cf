import ./rooftops { CheckIn, RouterName }
import ./samples { monday, restart, retune }

// A router whose last check-in was `age` ago. It's a gateway if its name begins with "gate".
fn roof(name: Str, links: [Str], age: Duration = 0s) -> (Text, Rooftop) {
  check_in = CheckIn {
    at: monday - age,
    links: links.map(link => RouterName(link)),
    has_uplink: true,
  }

  is_gateway = name.starts_with("gate")
  (
    name,
    Rooftop { owner_id: "", household: name, address: name, is_gateway, last_check_in: check_in },
  )
}

fn bystanders_of(action: Action, rooftops: [(Text, Rooftop)]) -> Text {
  Network(rooftops, monday).impact(action).bystanders(action).join(" ")
}

test "everyone down a chain depends on a relay, and the far end comes first" {
  chain = [roof("gate", ["a"]), roof("a", ["gate", "b"]), roof("b", ["a", "c"]), roof("c", ["b"])]
  expect bystanders_of(restart("gate"), chain) == "c b a"
  expect bystanders_of(restart("c"), chain) == ""
  expect bystanders_of(retune("a", ["b"]), chain) == "c b"
  expect bystanders_of(retune("b", ["a", "a"]), chain) == "c"
}

fn diamond(take spare: (Text, Rooftop)) -> List<(Text, Rooftop)> {
  [roof("gate", ["a", "spare"]), roof("a", ["gate", "far"]), roof("far", ["a", "spare"]), spare]
}

test "a backup counts only if both ends have reported it lately" {
  both = ["gate", "far"]
  expect bystanders_of(restart("a"), diamond(roof("spare", both, 299s))) == ""
  expect bystanders_of(restart("a"), diamond(roof("spare", ["gate"]))) == "far"
  expect bystanders_of(restart("a"), diamond(roof("spare", both, each(5m, -1h)))) == "spare far"
}

test "a silent household is listed until its neighbor stops seeing it" {
  quiet = roof("quiet", ["gate"], 1h)
  expect bystanders_of(restart("gate"), [roof("gate", ["quiet"]), quiet]) == "quiet"
  expect bystanders_of(restart("gate"), [roof("gate", ["quiet"], 1h), quiet]) == "quiet"
  expect bystanders_of(restart("gate"), [roof("gate", []), quiet]) == ""
}

test "a newcomer is listed before its relay has reported it" {
  expect bystanders_of(restart("gate"), [roof("gate", []), roof("new", ["gate"])]) == "new"
}

test "a household behind a retired or unregistered relay is listed" {
  var gone = roof("gone", ["gate", "far"])
  gone.1.is_retired = true
  relay = each("gone", "stranger")
  expect bystanders_of(restart("gate"), [roof("gate", [relay]), roof("far", [relay]), gone])
    == "far"
}

test "strangers and retired routers aren't listed, and a link to oneself is harmless" {
  var gone = roof("gone", ["gate"])
  gone.1.is_retired = true
  rooftops = [roof("gate", ["gate", "stranger", "gone"]), gone]
  expect bystanders_of(restart("gate"), rooftops) == ""
  expect Network(rooftops, monday).impact(restart("gone")).affected
    == [Affected { router: "gone", hops: none, is_cut_off: true }]
}

test "the hours are those that every affected owner accepts" {
  var rooftops = [roof("gate", ["a"]), roof("a", ["gate", "b"]), roof("b", ["a"])]
  rooftops[0].1.hours = [12]
  rooftops[1].1.hours = [4, 2, 3]
  rooftops[2].1.hours = [3, 4, 5]
  expect Network(rooftops, monday).impact(restart("a")).hours == [3, 4]
  expect Network(rooftops, monday).impact(retune("a", ["gate"])).hours.is_empty()
}

const names = ["gate-1", "gate-2", "a", "b", "c", "d", "e"]
type Number = Int where 0 <= it < 7

// A plain model, in which being online spreads along links.
fn online(gateways: [Number], links: [(Number, Number)]) -> Set<Number> {
  var reached = Set.of(gateways)
  for _ in names {
    for (a, b) in links {
      if reached.has(a) or reached.has(b) { reached.extend([a, b]) }
    }
  }

  reached
}

test "the routers that are cut off are those that a plain model finds" (
  links: List<(Number, Number)>,
  target: Number,
  peer: Number,
) {
  rooftops = List.filled_by(names.size, a => {
    linked =
      List.filled_by(7, b => b).filter(b => links.any(link => link == (a, b) or link == (b, a)))
    roof(names[a], linked.map(b => names[b]))
  })

  gateways: List<Number> = [0, 1]
  (action, after) = if peer == target {
    left = links.filter(((a, b)) => a != target and b != target)
    (restart(names[target]), online(gateways.filter(gateway => gateway != target), left))
  } else {
    left = links.filter(link => link != (target, peer) and link != (peer, target))
    (retune(names[target], [names[peer]]), online(gateways, left))
  }

  before = online(gateways, links)
  affected = Network(rooftops, monday).impact(action).affected
  listed = Set.of(affected.filter(each => each.is_cut_off).map(each => each.router))
  lost = Set.of(before.difference(after).map(number => "{names[number]}"))
  if before.has(target) and before.has(peer) {
    expect listed == lost
  } else {
    expect listed.has_all(lost) and affected.any(each => each.hops is none)
  }
}
