// Rehearses rollouts on random networks.
import server/scenarios
import ./rehearsal { Rehearsal }
import ./village { now, with_village }

// One restart in four takes up to `max_minutes`.
fn Rehearsal.roll_out_to_every_router(edit self, max_minutes: Int) -> Text {
  id = @roll_out(copy @valley.routers, 2 + @rng.below(3), 2m)
  for router in copy @valley.routers {
    if @rng.below(4) > 0 { continue }
    downtime = 1m + 1m * @rng.below(max_minutes)
    @jobs[@town.restart_in(id, router)].downtime = downtime
  }

  id
}

// No restart follows one that outlasted its slot, unless there was a resume between them.
fn Rehearsal.expect_halts(self, resumes: [Moment]) {
  for id, began in @made {
    if @jobs[id].downtime <= 10m { continue }
    for later in @made.values().filter(other => other > began) {
      expect resumes.any(resume => began < resume < later)
    }
  }
}

// Its coordinator looks in every 40 minutes.
fn Rehearsal.see_rollout_through(edit self, id: Str, is_stirred: Bool) {
  var resumes = List<Moment>()
  for round in 0..50 {
    if round == 3 {
      for router in copy @valley.routers { @set_hours(router, List.filled_by(24, hour => hour)) }
    }

    for _ in 0..40 {
      @pass_minute()
      if is_stirred and round < 3 and @rng.below(if @go_aheads.is_empty() { 20 } else { 3 }) == 0 {
        @stir()
      }
    }

    if @town.watch(id).text_at("status") == "finished" { break }
    @approve_what_waits()
    if @town.cora.post("/rollouts/{id}/resume", "").status() == 200 { resumes.push(now()) }
  }

  expect @town.watch(id).text_at("status") == "finished"
  for job, _ in @jobs { expect @is_settled(job) }
  @expect_halts(resumes)
}

test "a rollout wrongs nobody, and halts whenever a restart outlasts its slot" with scenarios {
  set_time_limit(10m)
  with_village(town => {
    var rehearsal = Rehearsal(town, each(1..5))
    has_ghosts = each(false, true)
    if has_ghosts { rehearsal.add_ghosts() }
    id = rehearsal.roll_out_to_every_router(max_minutes: 70)
    rehearsal.see_rollout_through(id, is_stirred: false)
    expect has_ghosts or Set.of(rehearsal.made.values()).size < rehearsal.made.size
  })
}

test "a rollout wrongs nobody while backups fail, and links and hours change" with scenarios {
  set_time_limit(10m)
  with_village(town => {
    var rehearsal = Rehearsal(town, each(1..7))
    id = rehearsal.roll_out_to_every_router(max_minutes: 5)
    rehearsal.see_rollout_through(id, is_stirred: true)
  })
}

test "whenever a restarted router dies within the half hour, its rollout stops, and only once"
    with scenarios {
  set_time_limit(10m)
  with_village(town => {
    var rehearsal = Rehearsal(town, each(1..5))
    rehearsal.clear_rounds = 1_000
    id = rehearsal.roll_out_to_every_router(max_minutes: 1)
    for _ in 0..each(20, 35) { rehearsal.pass_minute() }

    (last, began) = rehearsal.made.map((job, at) => (job, at)).last() else panic("it has begun")
    victim = "{rehearsal.jobs[last].router}"
    rehearsal.pass_until(began + each(7m, 11m, 17m, 23m))
    died = now()
    rehearsal.valley.switch_off(victim, died + 24h)

    // It takes five minutes to fall silent, one to be reviewed, and one to withdraw a go-ahead.
    rehearsal.pass_until(began + 31m)
    expect rehearsal.made.values().all(at => at < died + 7m)
    expect town.vera.get("/visits").body.contains(`"name":"` + victim + `"`)
    expect town.watch(id).json_at("halted_by").contains(victim)

    expect town.cora.post("/rollouts/{id}/resume", "").status() == 200
    rehearsal.pass_until(began + 75m)
    expect not town.watch(id).json_at("halted_by").contains(victim)
  })
}
