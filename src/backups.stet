// Slots keep two restarts from beginning together, but a restart can outlast its slot. It isn't
// over until its router is heard from again.
import ./network { Impact, Network }
import ./slots
import ./state { State }

// The routers that are still restarting, and that might otherwise give a route to someone whom
// this impact cuts off. Their neighbors no longer see them, so this goes by their own last word.
pub fn still_restarting(state: State, network: Network, impact: Impact) -> List<Text> {
  cut_off = Set.of(impact.affected.filter(each => each.is_cut_off).map(each => each.router))
  network.roster.nodes.filter_map(node => {
    if not node.is_silent { return none }
    last = try state.rooftop(node.name).last_check_in
    has_way_out = node.has_uplink
      or last.links.any(link => network.hops_of(link) is not none and not cut_off.has(link))
    is_backup = has_way_out and last.links.any(link => cut_off.has(link))
    if is_backup and was_restarting(state, node.name, last.at) { node.name } else { none }
  })
}

// Whether `at` is in the slot of a restart that the router may have carried out.
fn was_restarting(state: State, router: Str, at: Moment) -> Bool {
  latest = at + slots.notice
  near = state.changes.all_by(it => it.switch_at).after(at - slots.recovery).through(latest)
  near.keys().any(id => {
    is_own = state.changes.read(id, change => {
      change.proposal.action is :restart(_) and change.may_have_acted(router, latest)
    })

    is_own == true
  })
}
