// A rooftop router, and the household that it serves. It's called a Rooftop here, since a Router is
// the server's list of routes.
import ./slots { Hours }

const name_characters = ascii_set("abcdefghijklmnopqrstuvwxyz0123456789-")

// What people and neighboring routers call a router, such as "gurb-esglesia".
pub type RouterName = Text
  where 1 <= it.size <= 63 and it.skip(0, name_characters) == it.size,
    "must be 1 to 63 lower-case letters, digits or hyphens"

pub type Label = Text where 1 <= it.char_count() <= 200

pub const max_links = 200

pub type Links = List<RouterName> where it.size <= max_links

pub data CheckIn {
  at: Moment,
  links: Links,              // the neighbors that it could reach
  has_uplink: Bool,          // Its own uplink worked. Only a gateway is believed.
  is_revoked: Bool = false,  // The key that sent it has been replaced.
}

pub data Rooftop {
  owner_id: Text,
  household: Label,
  address: Label,
  is_gateway: Bool,          // It has its own connection to the internet.
  is_retired: Bool = false,  // It has no key, and no change waits for it.
  hours: Hours? = none,      // when the owner accepts a disturbance, if they've said
  last_check_in: CheckIn? = none,
  lost_in_change: Text? = none,             // the change that it hasn't come back from
  former_hours: Map<Text, Hours?> = Map(),  // what it had when it last left each owner
}

// A former owner gets their hours back, and anyone else inherits those that it has.
pub fn Rooftop.give_to(edit self, owner_id: Str) {
  if owner_id == @owner_id { return }
  @former_hours[@owner_id] = @hours
  if @former_hours.get(owner_id) is some(hours) { @hours = hours }
  @owner_id = owner_id
}

pub fn Rooftop.accepted_hours(self) -> Hours { @hours else slots.any_hour }

// Routers check in every minute, so this allows for a few lost calls.
pub const silent_after = 5m

// A check-in may be a little newer than a reader's `now`. If it's much newer, the clock has been
// set back, and its age is unknown.
pub fn Rooftop.is_silent(self, now: Moment) -> Bool {
  not (@last_check_in is some(last)
    and not last.is_revoked
    and now - silent_after < last.at <= now + 1m)
}

pub fn Rooftop.is_missing(self, now: Moment) -> Bool { @is_silent(now) and not @is_retired }
