// What the planner's claims mean by a wave, and by its being safe.
part of wave_planner

// Whether it's a rollout's restart that has been released for a time in the next five minutes, even
// if it has been recalled since.
spec fn is_in_coming_wave(change: Change, now: Moment) -> Bool {
  change.rollout is not none
    and change.stage is :released(plan) | :recalled(plan)
    and now < plan.slot.switch_at <= now + 5m
}

spec fn is_coming_wave(state: State, routers: [RouterName], now: Moment) -> Bool {
  has_all = every id: Text {
    if state.changes.row(id) is some(change) and is_in_coming_wave(change, now) {
      any router in routers { router == change.proposal.action.router() }
    }
  }

  has_all and every router in routers {
    any id: Text {
      state.changes.row(id) is some(change)
        and is_in_coming_wave(change, now)
        and router == change.proposal.action.router()
    }
  }
}

pub spec fn has_harmless_wave(state: State, survey: Survey, now: Moment) -> Bool {
  opaque
  any routers: List<RouterName> {
    is_coming_wave(state, routers, now) and are_harmless_together(survey, routers)
  }
}

pub spec fn is_wave_safe(state: State, survey: Survey, now: Moment) -> Bool {
  has_harmless_wave(state, survey, now) or every id: Text {
    if state.changes.row(id) is some(change) and is_in_coming_wave(change, now) {
      not change.is_going_ahead(now)
    }
  }
}
