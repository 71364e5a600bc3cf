// The stored data, and the rules that every change to it has to pass.
import server/saved_state { Tx }
import server/store
import ./access { Role }
import ./actions { Action }
import ./backups
import ./changes { Change, SharedList, Terms }
import ./forecasts { Forecast }
import ./impacts { Impact }
import ./link_counts { LinkCounts }
import ./network { Network }
import ./rollouts { Rollout }
import ./rooftops { Rooftop, RouterName }
import ./survey { Survey }

const max_routers = 5_000
const max_open_changes = 100
pub const review_interval = 1m

pub data RooftopIndexes { owner_id: store.Index<Text>, lost_in_change: store.Index<Text> }

pub RooftopIndexes is store.Indexes<Text, Rooftop> {
  fn add_keys(edit self, _name: Text, rooftop: Rooftop) {
    @owner_id.add(rooftop.owner_id)
    if rooftop.lost_in_change is some(id) { @lost_in_change.add(id) }
  }
}

pub data ChangeIndexes {
  open: store.Index<Text>,
  review_at: store.Due,
  switch_at: store.Index<Moment>,
  rollout: store.Index<Text>,
  open_in_rollout: store.Index<Text>,
  // the switching times of rollouts' restarts that are under way
  under_way_at: store.Index<Moment>,
}

pub ChangeIndexes is store.Indexes<Text, Change> {
  fn add_keys(edit self, id: Text, change: Change) {
    if change.is_open() {
      @open.add(id)
      if change.rollout is some(rollout) {
        @open_in_rollout.add(rollout)
      } else {
        @review_at.add(change.reviewed_at + review_interval)
      }
    }

    if change.rollout is some(rollout) { @rollout.add(rollout) }

    if change.plan() is some(plan) {
      @switch_at.add(plan.slot.switch_at)
      if change.rollout is not none and change.is_under_way() {
        @under_way_at.add(plan.slot.switch_at)
      }
    }
  }
}

pub data RolloutIndexes { review_at: store.Due }

pub RolloutIndexes is store.Indexes<Text, Rollout> {
  fn add_keys(edit self, _id: Text, rollout: Rollout) { @review_at.add(rollout.review_at) }
}

pub type State {
  // A rooftop's key is its router's name.
  pub rooftops: store.Table<Text, Rooftop, store.InMemory, RooftopIndexes> = store.Table(),
  pub changes: store.Table<Text, Change, store.InMemory, ChangeIndexes> = store.Table(),
  pub rollouts: store.Table<Text, Rollout, store.InMemory, RolloutIndexes> = store.Table(),
  pub shared_lists: store.Table<Text, SharedList> = store.Table(),

  // For each rollout, the fewest links that its restarts have got times on since it last regrouped.
  pub planned_on: store.Table<Text, LinkCounts> = store.Table(),
}

pub State is store.Tables

pub const database = saved_state.Database<State>.new()

// For a name that comes from a saved row or a key.
pub fn State.rooftop(self, name: Str) -> Rooftop {
  @rooftops.get(name) else panic("a router is never forgotten")
}

pub spec fn State.is_owner(self, member_id: Text, router: Text) -> Bool {
  @rooftops.row(router)?.owner_id == member_id
}

pub fn State.routers_owned_by(self, member_id: Str) -> Set<Text> {
  claim every router: Text { result.has(router) == @is_owner(member_id, router) }

  Set.of(@rooftops.all_with_key(it => it.owner_id, member_id).keys())
}

// For an id that has just been saved or looked up.
pub fn State.change(self, id: Str) -> Change { @changes.get(id) else panic("the change is saved") }

pub fn State.rollout(self, id: Str) -> Rollout {
  @rollouts.get(id) else panic("the rollout is saved")
}

// The router that a saved change names. Unlike `State.change`, this doesn't copy its plan.
pub fn State.router_of(self, id: Str) -> RouterName {
  @changes.read(id, change => RouterName(change.proposal.action.router()))
    else panic("the change is saved")
}

pub fn State.rollout_of(self, id: Str) -> Text? {
  @changes.read(id, change => change.rollout) else panic("the change is saved")
}

pub fn State.halts(self, change: Change) -> Bool {
  change.rollout is some(id) and @rollouts.read(id, rollout => rollout.is_halted()) == true
}

pub spec fn State.list_named_by(self, change: Change) -> SharedList {
  id = change.approval?.shared_list else return SharedList {}
  @shared_lists.row(id) else SharedList {}
}

// It's empty unless the change was approved along with its rollout.
pub fn State.shared_list_of(self, change: Change) -> SharedList {
  claim identical(result, @list_named_by(change))

  id = change.approval?.shared_list else return SharedList {}
  @shared_lists.get(id) else panic("a list is never removed")
}

// What's saved of its rollout's terms. Only a review can tell whether it's held.
pub fn State.terms_of(self, change: Change) -> Terms {
  Terms { shared_list: @shared_list_of(change), is_halted: @halts(change) }
}

pub fn State.changes_at(self, switch_at: Moment) -> List<Text> {
  @changes.all_with_key(it => it.switch_at, switch_at).keys()
}

pub fn State.rollout_status(self, id: Str) -> rollouts.Status {
  @rollout(id).status(has_open_restart: @changes.count_by(it => it.open_in_rollout, id) > 0)
}

// The ids of those that are running or halted. `State.rules` allows only one.
pub fn State.open_rollouts(self) -> List<Text> {
  @rollouts.all_by(it => it.review_at.index).keys().filter(id => @rollout_status(id).is_open())
}

pub fn State.open_restarts(self, rollout: Str) -> List<Text> {
  @changes.all_with_key(it => it.open_in_rollout, rollout).keys()
}

pub fn State.pending_restarts(self, rollout: Str) -> List<Text> {
  @open_restarts(rollout).filter(id => @changes.read(id, change => change.is_pending()) == true)
}

pub spec fn State.survey(self, now: Moment) -> Survey {
  Survey { rooftops: @rooftops.entries(), now }
}

pub fn State.network(self, now: Moment) -> Network {
  claim identical(result.roster.survey, @survey(now))

  Network(@rooftops.all().to_list(), now)
}

pub fn State.forecast(self, now: Moment) -> Forecast {
  claim identical(result.network.roster.survey, @survey(now))

  rows = @rooftops.all().to_list()
  Forecast(Network(rows, now), backups.restarting(self, rows, now))
}

pub fn State.impact(self, action: Action, now: Moment) -> Impact {
  claim result.misses_nobody(@survey(now), action)

  @forecast(now).impact(action)
}

// No change is added or removed, or gets another proposal, rollout or approval.
pub spec fn State.only_moves_changes_on(self, before: State) -> Bool {
  every id: Text {
    (now, was) = (@changes.row(id), before.changes.row(id))
    now?.proposal == was?.proposal
      and now?.rollout == was?.rollout
      and (now?.approval is none or now?.approval == was?.approval)
  }
}

// A transfer records the last owner's hours, and gives the next their own, or else those. Nothing
// else touches that record.
fn hands_hours_over(was: Rooftop, now: Rooftop) -> Bool {
  if was.owner_id == now.owner_id { return now.former_hours == was.former_hours }

  var recorded = copy was.former_hours
  recorded[was.owner_id] = was.hours
  now.former_hours == recorded and now.hours == (was.former_hours.get(now.owner_id) else was.hours)
}

fn State.has_one_change_or_wave_at(self, switch_at: Moment) -> Bool {
  ids = @changes_at(switch_at)
  if ids.size <= 1 { return true }
  rollout = @rollout_of(ids[0]) else return false
  ids.size <= @rollout(rollout).wave_size and ids.all(id => @rollout_of(id) == rollout)
}

pub State is saved_state.Stored {
  keeps_members = true

  fn rules(before: State, after: State, edit tx: Tx) {
    // A new table won't compile until it's listed here.
    State { rooftops, changes, rollouts, shared_lists, planned_on: _ } = after

    // Other rows refer to a router by its name, so that must never pass to another roof.
    are_kept = rooftops.all_changes(before.rooftops, (_, _, new) => new is not none)
    kept_routers = tx.keeps_rule("a router is never forgotten", are_kept)
    proved require kept_routers

    by_owner = rooftops.all_changes(before.rooftops, (_, was, now) => {
      changes_hands = was is not none and was?.owner_id != now?.owner_id  // See the next rule.
      was?.hours == now?.hours or was?.owner_id == tx.user_id or changes_hands
    })

    kept_by_owner = tx.keeps_rule("only its owner sets a router's hours", by_owner)
    proved require kept_by_owner

    are_handed_over = rooftops.all_changes(before.rooftops, (_, was, now) => {
      hands_hours_over(was else return true, now else return true)
    })

    kept_hours = tx.keeps_rule("an owner gets back the hours that they left", are_handed_over)
    proved require kept_hours

    // Approvals and acknowledgments are for what was proposed.
    is_as_proposed = changes.all_changes(before.changes, (_, was, now) => {
      was is none or (was?.proposal == now?.proposal and was?.rollout == now?.rollout)
    })

    kept_proposals = tx.keeps_rule("a proposal is never edited or removed", is_as_proposed)
    proved require kept_proposals

    by_coordinator = changes.all_new_values(
      before.changes,
      change => change.approval,
      approval => {
        approval is none
          or (approval?.coordinator_id == tx.user_id and tx.role >= Role.coordinator.rank)
      },
    )

    kept_by_coordinator =
      tx.keeps_rule("only a coordinator approves, in their own name", by_coordinator)
    proved require kept_by_coordinator

    are_as_approved = shared_lists.all_changes(before.shared_lists, (_, was, _) => {
      was is none and tx.role >= Role.coordinator.rank
    })

    kept_lists = tx.keeps_rule("a coordinator's list is never edited or removed", are_as_approved)
    proved require kept_lists

    stay_halted = rollouts.all_changes(before.rollouts, (_, was, now) => {
      was?.is_halted() != true or now?.is_halted() == true or tx.role >= Role.coordinator.rank
    })

    kept_halted = tx.keeps_rule("only a coordinator resumes a rollout", stay_halted)
    proved require kept_halted

    are_apart = changes.all_new_values(
      before.changes,
      change => change.plan()?.slot.switch_at,
      switch_at => after.has_one_change_or_wave_at(switch_at else return true),
    )

    tx.guard_rule("only a wave of one rollout shares a time", are_apart)

    is_alone = rollouts.all_changes(before.rollouts, (_, _, _) => after.open_rollouts().size <= 1)
    tx.guard_rule("only one rollout is open", is_alone)

    tx.guard_rule(
      "the number of routers is limited",
      rooftops.size() <= max_routers,
      message: "The network has too many routers.",
    )

    tx.guard_rule(
      "the number of open changes is limited",
      changes.all_by(it => it.open).count() - changes.all_by(it => it.open_in_rollout).count()
        <= max_open_changes,
      message: "Too many changes are open.",
    )
  }
}
