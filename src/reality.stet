// Who really loses their route, on any network that could have sent these check-ins. Only claims
// use this.
import ./actions { Action, Restart }
import ./rooftops { RouterName }
import ./survey { Survey }

// What really works. In each link, the second router can relay through the first.
pub data Reality { uplinks: List<Text>, links: List<(Text, Text)> }

// All that's confirmed works, and no link works that's unreported or ruled out. Any router may have
// an uplink that nobody knows of.
pub spec fn Reality.fits(self, survey: Survey) -> Bool {
  has_uplinks = every name: Text {
    if survey.confirms_uplink(name) { @uplinks.has(name) }
  }

  has_links = every a: Text {
    every b: Text {
      if survey.confirms_link(a, b) { @links.has((a, b)) }
    }
  }

  has_uplinks and has_links and every link in @links { survey.allows_link(link.0, link.1) }
}

pub spec fn acts_in(action: Action, name: Text) -> Bool {
  match action {
    :restart(restart) => name == restart.router
    :retune(retune) => name == retune.router or any peer in retune.peers { peer == name }
  }
}

pub spec fn is_end_in(action: Action, name: Text) -> Bool {
  action is :retune(_) and acts_in(action, name)
}

pub spec fn stops(action: Action?, name: Text) -> Bool {
  action is some(:restart(restart)) and name == restart.router
}

pub spec fn breaks(action: Action?, a: Text, b: Text) -> Bool {
  stops(action, a)
    or stops(action, b)
    or (action is some(:retune(retune)) and any peer in retune.peers {
      (a == retune.router and b == peer) or (b == retune.router and a == peer)
    })
}

// Whether a chain of `hops` links leads to this router from an uplink, during the action if there
// is one.
pub spec fn Reality.has_route(self, action: Action?, name: Text, hops: Int) -> Bool {
  decreases hops

  if hops <= 0 {
    return hops == 0 and @uplinks.has(name) and not stops(action, name)
  }

  any link in @links {
    link.1 == name and not breaks(action, link.0, name) and @has_route(action, link.0, hops - 1)
  }
}

// Unlike an Int's, its count has no limit.
pub spec data Hops { count: Int }

pub spec fn Reality.is_online(self, action: Action?, name: Text) -> Bool {
  any hops: Hops { @has_route(action, name, hops.count) }
}

pub proof fn route_brings_online(reality: Reality, action: Action?, name: Text, hops: Hops) {
  claim if reality.has_route(action, name, hops.count) { reality.is_online(action, name) }
}

pub spec fn may_lose_route(survey: Survey, action: Action, name: Text) -> Bool {
  opaque
  survey.in_service(name) is not none and any reality: Reality {
    reality.fits(survey) and reality.is_online(none, name) and not reality.is_online(action, name)
  }
}

// Rule 12 is about these routers.
pub spec fn may_disturb(survey: Survey, action: Action, name: Text) -> Bool {
  acts_in(action, name) or may_lose_route(survey, action, name)
}

pub spec fn is_off(routers: [RouterName], name: Text) -> Bool {
  any router in routers { router == name }
}

// Like `has_route`, while all these routers are off.
pub spec fn Reality.has_route_without(self, routers: [RouterName], name: Text, hops: Int) -> Bool {
  decreases hops

  if is_off(routers, name) { return false }
  if hops <= 0 { return hops == 0 and @uplinks.has(name) }
  any link in @links {
    link.1 == name and @has_route_without(routers, link.0, hops - 1)
  }
}

pub spec fn Reality.is_online_without(self, routers: [RouterName], name: Text) -> Bool {
  any hops: Hops { @has_route_without(routers, name, hops.count) }
}

pub proof fn route_keeps_online(reality: Reality, routers: [RouterName], name: Text, hops: Hops) {
  claim if reality.has_route_without(routers, name, hops.count) {
    reality.is_online_without(routers, name)
  }
}

// Whether it's online, and would stay so if any one of these routers restarted alone.
pub spec fn Reality.outlasts_each(self, routers: [RouterName], name: Text) -> Bool {
  @is_online(none, name)
    and every router in routers { @is_online(Action.restart(Restart { router }), name) }
}

// Rule 10.
pub spec fn are_harmless_together(survey: Survey, routers: [RouterName]) -> Bool {
  opaque
  routers.size <= 1 or every name: Text {
    every reality: Reality {
      if survey.in_service(name) is not none
          and reality.fits(survey)
          and reality.outlasts_each(routers, name) {
        reality.is_online_without(routers, name)
      }
    }
  }
}

// If no reality could fit, the claims that use `may_lose_route` would say nothing.
pub proof fn a_dependent_may_lose_its_route(survey: Survey, restart: Restart, farm: Text) {
  require survey.is_heard(restart.router), survey.is_heard(farm)
  require every name: Text { survey.reports_uplink(name) == (name == restart.router) }
  require every a: Text {
    every b: Text {
      survey.reports(a, b)
        == ((a == restart.router and b == farm) or (a == farm and b == restart.router))
    }
  }

  claim may_lose_route(survey, :restart(restart), farm)

  gateway: Text = restart.router
  reality = Reality { uplinks: [gateway], links: [(gateway, farm), (farm, gateway)] }
  prove reality.fits(survey)
  prove reality.links[0] == (gateway, farm) and reality.has_route(none, gateway, 0)
  route_brings_online(reality, none, farm, Hops { count: 1 })
  prove reality.is_online(none, farm)
  prove not reality.is_online(Action.restart(restart), farm)
}
