// Slots keep two restarts from beginning together, but a restart can outlast its slot. It isn't
// over until its router is heard from again.
import ./actions { Action }
import ./network { Impact, Network }
import ./roster { Node }
import ./slots
import ./state { State }

// The routers that are still restarting, and that might otherwise give a route to someone whom
// this impact cuts off. Their neighbors no longer see them, so this goes by their own last word.
pub fn still_restarting(
  state: State,
  network: Network,
  action: Action,
  impact: Impact,
) -> List<Text> {
  nodes = network.roster.nodes
  if not nodes.any(node => node.is_silent) { return [] }

  (has_route, needs_route) =
    (network.might_keep_route(action), might_need_route(nodes, action, impact))
  nodes.filter_map(node => {
    if not node.is_silent { return none }
    ways_out = node.links.filter(link => has_route[min(link, nodes.size)])
    is_backup = node.links.any(link => {
      needs_route[min(link, nodes.size)] and (node.has_uplink or ways_out.any(way => way != link))
    })

    if not is_backup { return none }
    last = try state.rooftop(node.name).last_check_in
    if was_restarting(state, node.name, last.at) { node.name } else { none }
  })
}

// Says for each node whether it's cut off, and last, whether a retired or unregistered relay might
// lead to a household that is.
fn might_need_route(nodes: [Node], action: Action, impact: Impact) -> List<Bool> {
  cut_off = Set.of(impact.affected.filter(each => each.is_cut_off).map(each => each.router))
  is_relay_needed = nodes.any(node => {
    cut_off.has(node.name)
      and node.name != action.router()
      and node.links.any(link => link >= nodes.size)
  })

  nodes.map(node => cut_off.has(node.name)) + [is_relay_needed]
}

// Whether `at` is in the slot of a restart that the router may have carried out.
fn was_restarting(state: State, router: Str, at: Moment) -> Bool {
  latest = at + slots.notice
  near = state.changes.all_by(it => it.switch_at).after(at - slots.recovery).through(latest)
  near.keys().any(id => {
    is_own = state.changes.read(id, change => {
      change.proposal.action is :restart(_) and change.may_have_acted(router, latest)
    })

    is_own == true
  })
}
