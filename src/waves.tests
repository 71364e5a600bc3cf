import random
import ./models { Number, disturb, draw_links, draw_reports, draw_sketch, names, online }
import ./rooftops { Rooftop }
import ./samples { monday, roof }

fn can_share_time(routers: [Str], rooftops: [(Text, Rooftop)]) -> Bool {
  var judge = WaveJudge()
  judge.can_share_time(Network(rooftops, monday), routers.map(router => RouterName(router)))
}

test "two of a home's three relays may restart together, but not all three" {
  rooftops = [roof("gate", ["a", "b", "c"]), roof("far", ["a", "b", "c"])]
    + ["a", "b", "c"].map(relay => roof(relay, ["gate", "far"]))
  expect can_share_time(["a", "c"], rooftops) and not can_share_time(["a", "b", "c"], rooftops)
}

test "a router doesn't restart with one that might be its dependent's only backup" {
  (seen_by_far, seen_by_b) = each(("b", "gate"), ("ghost", "ghost"), ("ghost-1", "ghost-2"))
  expect not can_share_time(
    ["a", "b"],
    [
      roof("gate", ["a", "b"]),
      roof("a", ["gate", "far"]),
      roof("b", ["gate", seen_by_b]),
      roof("far", ["a", seen_by_far]),
    ],
  )
}

test "homes that see strangers restart together, unless a home might be behind a stranger" {
  rooftops = [
    roof("gate", ["a", "b", "ghost"]),
    roof("a", ["gate", "stranger", "a"]),
    roof("b", ["gate", "stranger"]),
  ]
  expect can_share_time(["a", "b"], rooftops)

  // The ghost may not hear the gateway, and may be linked to the stranger.
  expect not can_share_time(["a", "b"], rooftops + [roof("c", ["ghost"])])
}

fn draw_wave(edit rng: random.Rng) -> List<Number> {
  var numbers = List.filled_by(7, number => Number(number))
  rng.shuffle(edit numbers)
  numbers.truncate(2 + rng.below(2))
  numbers
}

test "a wave is allowed only if a plain model allows it, and always if no link is in doubt" (
  seed: u32,
) {
  var rng = random.new(seed)
  for _ in 0..30 {
    links = draw_links(edit rng)
    var certain = draw_sketch(edit rng)
    for number, name in names {
      linked =
        links.filter_map(((a, b)) => if a == number { b } else if b == number { a } else { none })
      certain.routers[name].condition = :fresh
      certain.routers[name].reported = Set.of(linked.map(other => "{names[other]}"))
    }

    wave = draw_wave(edit rng).map(number => names[number])
    expect can_share_time(wave, certain.rooftops()) == certain.allows_wave(wave)
    doubtful = draw_sketch(edit rng)
    if can_share_time(wave, doubtful.rooftops()) { expect doubtful.allows_wave(wave) }
  }
}

test "a wave really cuts off only those whom one of it would cut off alone" (seed: u32) {
  var rng = random.new(seed)
  for _ in 0..100 {
    (links, wave) = (draw_links(edit rng), draw_wave(edit rng))
    sketch = draw_reports(edit rng, links)

    // A restart isn't released while a router that it affects is silent.
    can_be_told = wave.all(number => {
      sketch.disturbance(names[number], []).affected.all(each => not each.is_silent)
    })

    if not can_be_told or not can_share_time(wave.map(number => names[number]), sketch.rooftops()) {
      continue
    }

    gateways: List<Number> = [0, 1]
    after = online(
      gateways.filter(gateway => not wave.has(gateway)),
      links.filter(((a, b)) => not wave.has(a) and not wave.has(b)),
    )

    for loser in online(gateways, links).difference(after) {
      // Nothing shows where a router is if it has never checked in, and only a relay sees it.
      if sketch.routers[names[loser]].condition is not (:fresh | :silent) { continue }
      expect wave.any(router => not disturb(links, router, router).1.has(loser))
    }
  }
}
