// When changes happen. Each change, or wave of a rollout, has a quarter of an hour to itself,
// across the whole network.
import time { Hour }
import tzdata
import zone

const catalonia: zone.Zone = tzdata.load("Europe/Madrid") else panic("tzdata has this zone")

// Hours of the day by the clock in Catalonia. 3 means from 03:00 until 04:00.
pub type Hours = List<Hour> where 1 <= it.size <= 24

pub const any_hour: Hours = List.filled_by(24, hour => Hour(hour))

const length = 15m
pub const notice = 5m
pub const recovery = 10m

pub data Slot { switch_at: Moment } where switch_at.micros() % length.micros() == 0

// Routers can be told to go ahead from this time.
pub fn Slot.opens_at(self) -> Moment { @switch_at - notice }

// After this it's too late to tell them, since one might not check in again before the switch.
pub fn Slot.release_by(self) -> Moment { @switch_at - 2m }

// An end that hasn't reached its peers by this time goes to the fallback.
pub fn Slot.fall_back_at(self) -> Moment { @switch_at + 5m }

// By this time, every router should be back.
pub fn Slot.ends_at(self) -> Moment { @switch_at + recovery }

// The hour in which routers are disturbed, from the switch until the slot ends.
pub fn Slot.local_hour(self) -> Hour { catalonia.to_local(@switch_at).time.hour }

pub proof fn slots_never_overlap(a: Slot, b: Slot) {
  claim a == b or a.ends_at() <= b.opens_at() or b.ends_at() <= a.opens_at()
}

// The first slot from `earliest` on that's in one of the hours, and whose time isn't taken.
pub fn first_free(earliest: Moment, hours: Hours, taken: [Moment]) -> Slot {
  claim hours.has(result.local_hour()) and not taken.has(result.switch_at)
  claim result.switch_at >= earliest

  var slot = Slot { switch_at: earliest.round_up(length) }
  while not hours.has(slot.local_hour()) or taken.has(slot.switch_at) {
    slot = Slot { switch_at: slot.switch_at + length }
  }

  slot
}
