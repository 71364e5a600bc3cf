// What really happens on the roofs during a rehearsal. It uses none of the service's own code.

pub type Link = (Text, Text)

pub data Valley {
  routers: List<Text>,  // those that are registered
  links: List<Link>,    // all that have been built, whether or not they work
  off_until: Map<Text, Moment> = Map(),
  restarting_until: Map<Text, Moment> = Map(),
  broken_until: Map<Link, Moment> = Map(),
  hours: Map<Text, List<Int>> = Map(),
}

pub fn Valley.switch_off(edit self, router: Str, until: Moment) {
  if @is_on(router, until) { @off_until[router] = until }
}

pub fn Valley.restart(edit self, router: Str, until: Moment) {
  @restarting_until[router] = until
  @switch_off(router, until)
}

pub fn Valley.break_link(edit self, link: Link, until: Moment) {
  if @is_whole(link, until) { @broken_until[link] = until }
}

pub fn Valley.is_on(self, router: Str, now: Moment) -> Bool {
  not (@off_until.get(router) is some(until) and now < until)
}

fn Valley.is_whole(self, link: Link, now: Moment) -> Bool {
  not (@broken_until.get(link) is some(until) and now < until)
}

pub fn Valley.working_links(self, now: Moment) -> List<Link> {
  @links.filter(link => @is_whole(link, now) and @is_on(link.0, now) and @is_on(link.1, now))
}

pub fn Valley.online(self, now: Moment) -> Set<Text> {
  var online = Set<Text>()
  if @is_on("tower", now) { online.add("tower") }
  links = @working_links(now)
  for _ in links {
    for (a, b) in links {
      if online.has(a) or online.has(b) { online.extend([a, b]) }
    }
  }

  online.retain(name => @routers.has(name))
  online
}

// Those whom this router's restart would cut off only because others are still restarting.
pub fn Valley.left_without_backup(self, router: Str, now: Moment) -> List<Text> {
  var without = copy self
  without.switch_off(router, now + 1m)
  losers = @online(now).difference(without.online(now))
  for other, until in @restarting_until {
    if now < until and other != router { _ = without.off_until.swap_remove(other) }
  }

  losers.intersection(without.online(now)).keys()
}

// Scenes are set in early March, when Catalonia is an hour ahead of UTC.
pub fn Valley.accepts(self, router: Str, at: Moment) -> Bool {
  hours = @hours.get(router) else return true
  hours.has((at.seconds() / 3600 + 1) % 24)
}
