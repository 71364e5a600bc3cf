// Looks the saved changes up by their switching times.
import ./slots
import ./state { State }

pub spec fn time_of(state: State, id: Text) -> Moment? {
  state.changes.row(id)?.plan()?.slot.switch_at
}

pub spec fn is_still_to_come(state: State, id: Text, now: Moment) -> Bool {
  not (time_of(state, id) is some(switch_at) and switch_at <= now)
}

// Whether it could be given a go-ahead now.
pub fn acts_soon(state: State, router: Str, now: Moment) -> Bool {
  imminent(state, now).any(id => {
    state.changes.read(id, change => change.proposal.action.actors().has(router)) == true
  })
}

// The changes that switch in the next five minutes.
pub fn imminent(state: State, now: Moment) -> List<Text> {
  claim every id: Text {
    result.has(id)
      == (time_of(state, id) is some(switch_at) and now < switch_at <= now + slots.notice)
  }

  ids = state.changes.all_by(it => it.switch_at).after(now).through(now + slots.notice).keys()
  prove every id in ids {
    time_of(state, id) is some(switch_at) and now < switch_at <= now + slots.notice
  }

  prove every id: Text {
    if time_of(state, id) is some(switch_at) and now < switch_at <= now + slots.notice {
      ids.has(id)
    }
  }

  ids
}

pub fn times_taken(state: State, now: Moment, own_id: Str) -> List<Moment> {
  claim every id: Text {
    if id != own_id and time_of(state, id) is some(switch_at) and switch_at > now {
      result.has(switch_at)
    }
  }

  ids = state.changes.all_by(it => it.switch_at).after(now).keys()
  prove every id: Text {
    if time_of(state, id) is some(switch_at) and switch_at > now { ids.has(id) }
  }

  var times = List<Moment>()
  for done, id in ids {
    invariant every other in ids[..done] {
      if other != own_id and time_of(state, other) is some(time) { times.has(time) }
    }

    found = state.changes.read(id, change => change.plan()?.slot.switch_at)
    if id != own_id and found is some(some(switch_at)) { times.push(switch_at) }
  }

  times
}
