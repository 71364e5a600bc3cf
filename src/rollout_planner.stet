// Reviews a rollout's restarts together, so that they get their times in order.
import server/jobs
import server/saved_state { Tx }
import ./network { Network }
import ./planner
import ./state { database, review_interval, State }
import ./waves { Forecast }

pub fn run() {
  jobs.when_due(
    database,
    state => state.rollouts.times(it => it.review_at),
    (state, tx, id) => review(edit state, tx, id),
  )
}

pub fn review(edit state: State, tx: Tx, id: Str) {
  var forecast = Forecast(state.network(tx.now))
  for restart in farthest_first(state, forecast.network, id) {
    _ = planner.review(edit state, tx, restart, edit forecast)
  }

  next = if state.open_restarts(id).is_empty() { none } else { some(tx.now + review_interval) }
  _ = state.rollouts.update(id, rollout => { rollout.review_at = next })
}

// Its open restarts. No confirmed route is farthest of all, and equals go by name.
fn farthest_first(state: State, network: Network, id: Str) -> List<Text> {
  ranked = state.open_restarts(id).map(restart => {
    router = state.router_of(restart)
    (-(network.hops_of(router) else network.roster.nodes.size), router, restart)
  })

  ranked.sorted().map(((_, _, restart)) => restart)
}
