// Plays retunes through on radios that follow README.md, and reach each other only if they're on
// the same frequency. The mill has the antenna that its peers get online through.
import json
import random
import time
import server/scenarios { wait }
import ./village { Village, now, time_at, with_village }

data GoAhead { id: Text, switch_at: Moment, fall_back_at: Moment, settings: Int, fallback: Int }

data Radio {
  frequency: Int = 5180,
  go_ahead: GoAhead? = none,  // in its latest reply
  trial: GoAhead? = none,     // It has switched, and may still fall back.
  outcomes: Map<Text, Text> = Map(),
}

data Antenna { town: Village, peers: List<Text>, radios: Map<Text, Radio> }

fn Antenna.new(take town: Village, take peers: List<Text>) -> Antenna {
  Antenna { radios: Map.of(town.devices.keys(), name => (name, Radio {})), town, peers }
}

fn Antenna.propose(self, settings: Int, fallback: Int) {
  action = json.object()
    .put("type", "retune")
    .put("router", "mill")
    .put("peers", @peers)
    .object("settings", json.object().put("frequency_mhz", settings).put("width_mhz", 20))
    .object("fallback", json.object().put("frequency_mhz", fallback).put("width_mhz", 20))
  expect @town.approve(@town.propose(action.finish()), @peers).status() == 200
}

fn Antenna.reaches_other_ends(self, name: Str) -> Bool {
  @peers.all(
    peer => (name != "mill" and name != peer)
      or @radios[peer].frequency == @radios["mill"].frequency
  )
}

// Whether some open retune starts from the frequency that the antenna is on.
fn Antenna.has_retune_to_try(self) -> Bool {
  open = @town.vera.get("/changes?open=true")
  any at in 0..open.int_at("changes.size") {
    open.int_at("changes.{at}.proposal.action.fallback.frequency_mhz") == @radios["mill"].frequency
  }
}

fn Antenna.check_in(edit self, name: Str) {
  reply = @town.check_in(name)
  edit radio = @radios[name]
  radio.go_ahead = none
  for at in 0..reply.int_at("instructions.size") {
    told = GoAhead {
      id: reply.text_at("instructions.{at}.change"),
      switch_at: time_at(reply, "instructions.{at}.switch_at"),
      fall_back_at: time_at(reply, "instructions.{at}.fall_back_at"),
      settings: reply.int_at("instructions.{at}.action.settings.frequency_mhz"),
      fallback: reply.int_at("instructions.{at}.action.fallback.frequency_mhz"),
    }

    match reply.text_at("instructions.{at}.order") {
      "go" => radio.go_ahead = told
      "acknowledge" if radio.frequency == told.fallback =>
        expect @town.acknowledge(name, reply, at).status() == 204
      "report" if radio.trial is none => expect @town.report(
        name,
        told.id,
        radio.outcomes.get(told.id) else "skipped",
        time.format(told.switch_at),
      ).status() == 204
      else => {}
    }
  }
}

fn Radio.keep_time(edit self, reaches_other_ends: Bool) {
  if @go_ahead is some(told) and told.switch_at <= now() {
    @frequency = told.settings
    @trial = @go_ahead.take()
  }

  if @trial is some(told) and told.fall_back_at <= now() {
    if not reaches_other_ends { @frequency = told.fallback }
    if now() < told.fall_back_at + 2m { return }
    @outcomes[told.id] = if @frequency == told.settings { "applied" } else { "fell_back" }
    @trial = none
  }
}

// Those who are `absent` miss their check-ins.
fn Antenna.pass_minute(edit self, absent: [Text]) {
  wait(1m)
  names = @radios.keys()
  linked = names.filter(name => @reaches_other_ends(name))
  for name in names { @radios[name].keep_time(linked.has(name)) }
  for name in names {
    if not absent.has(name) and (name == "mill" or @reaches_other_ends(name)) { @check_in(name) }
  }
}

// Who is absent in this minute of a quarter of an hour that ends with a switch. `lost` never gets
// the go-ahead, and is silent by the last minute, when the `unwarned` miss the withdrawal.
fn absent_in(minute: Int, lost: Str, unwarned: List<Text>) -> List<Text> {
  match minute {
    10..=13 => [lost]
    14 => unwarned + [lost]
    else => []
  }
}

test "a peer follows its antenna back when another peer missed the switch" with scenarios {
  with_village(town => {
    town.add_router("barn", "ona", ["mill"])
    var antenna = Antenna(town, ["farm", "barn"])
    antenna.propose(5500, 5180)
    for minute in 1..=25 {
      antenna.pass_minute(absent_in(minute, "barn", unwarned: ["mill", "farm"]))
    }

    for name in ["mill", "farm"] {
      expect antenna.radios[name].outcomes.values() == ["fell_back"]
    }

    expect antenna.reaches_other_ends("mill")
  })
}

test "every link works again when a retune ends, whichever end missed it" with scenarios {
  set_time_limit(5m)
  with_village(town => {
    peers: List<Text> = if each(true, false) { ["farm"] } else { ["farm", "barn", "shed"] }
    for peer in peers[1..] { town.add_router(peer, "ona", ["mill"]) }
    var rng = random.new(each(1..5)), antenna = Antenna(town, peers)
    var retunes: List<(Int, Int)> = [
      (5500, 5180),
      (5600, 5180),
      (5180, 5500),
      (5600, 5500),
      (5180, 5600),
      (5500, 5600),
    ]
    rng.shuffle(edit retunes)
    for (settings, fallback) in retunes { antenna.propose(settings, fallback) }

    unwarned: List<Text> = if each(true, false) { peers + ["mill"] } else { [] }
    for slot in 0..48 {
      if slot >= 12 and not antenna.has_retune_to_try() { break }

      lost = if rng.below(2) == 0 { "" } else { peers.get(rng.below(peers.size + 1)) else "mill" }
      for minute in 1..=15 {
        antenna.pass_minute(absent_in(minute, lost, unwarned))
        if minute == 10 { expect antenna.reaches_other_ends("mill") }
      }
    }

    expect not antenna.has_retune_to_try() and not antenna.radios["mill"].outcomes.is_empty()
  })
}
