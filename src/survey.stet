// What the routers' check-ins establish at one moment, and what they leave in doubt. Only claims
// use this. It restates NOTES.md, so it shares no helper or constant with the code that it judges.
import time { Hour }
import ./rooftops { Rooftop }

pub spec data Survey { rooftops: List<(Text, Rooftop)>, now: Moment }

pub spec fn are_distinct(rooftops: [(Text, Rooftop)]) -> Bool {
  every later in 0..rooftops.size {
    every earlier in 0..later { rooftops[earlier].0 != rooftops[later].0 }
  }
}

// Returns none for a router that's retired or unregistered.
pub spec fn Survey.in_service(self, name: Text) -> Rooftop? {
  opaque

  claim if result is some(rooftop) {
    not rooftop.is_retired and any row in @rooftops { row.0 == name and row.1 == rooftop }
  }

  claim if are_distinct(@rooftops) {
    every row in @rooftops {
      if row.0 == name and not row.1.is_retired { result == row.1 }
    }
  }

  at = try @rooftops.find_where(row => row.0 == name and not row.1.is_retired)
  @rooftops[at].1
}

pub spec fn Survey.is_heard(self, name: Text) -> Bool {
  @in_service(name) is some(rooftop)
    and rooftop.last_check_in is some(last)
    and not last.is_revoked
    and @now - 5m < last.at <= @now + 1m
}

pub spec fn Survey.reports(self, name: Text, neighbor: Text) -> Bool {
  @in_service(name) is some(rooftop)
    and rooftop.last_check_in is some(last)
    and any link in last.links { link == neighbor }
}

pub spec fn Survey.reports_uplink(self, name: Text) -> Bool {
  @in_service(name) is some(rooftop)
    and rooftop.is_gateway
    and rooftop.last_check_in is some(last)
    and last.has_uplink
}

pub spec fn Survey.accepts(self, name: Text, hour: Hour) -> Bool {
  if @in_service(name) is some(rooftop) and rooftop.hours is some(hours) {
    hours.has(hour)
  } else {
    true
  }
}

pub spec fn Survey.confirms_uplink(self, name: Text) -> Bool {
  @is_heard(name) and @reports_uplink(name)
}

pub spec fn Survey.confirms_link(self, a: Text, b: Text) -> Bool {
  @is_heard(a) and @is_heard(b) and @reports(a, b) and @reports(b, a)
}

pub spec fn Survey.allows_link(self, a: Text, b: Text) -> Bool {
  @has_standing_report(a, b) or @has_standing_report(b, a)
}

// A silent router's report stands only while its neighbor can't speak for itself.
spec fn Survey.has_standing_report(self, name: Text, neighbor: Text) -> Bool {
  @reports(name, neighbor) and (@is_heard(name) or not @is_heard(neighbor))
}
