# Reviews

The bugs below have since been fixed, and firmware that fails after a few minutes now halts a rollout. The other points stand.

## 2027-01-08, of commit 84f8005

### Bugs, worst first

**1. A home is cut off unlisted and unwarned if a neighbor reports a one-sided link to it.**

Input: register tower (the only gateway), mill, west and farm, which Ona owns. Farm's only route is tower, mill, g1, g2, farm, and the relays g1 and g2 aren't registered. West hears farm, but farm doesn't hear west. They check in every minute with these links, and a restart of mill is proposed.

| Router | `links` |
|-|-|
| tower | mill, west (and `has_uplink`) |
| mill | tower, g1 |
| west | tower, farm |
| farm | g2 |

Right answer: farm is in `other_households`, the restart waits for an approval and for farm's acknowledgment, and Ona can read it (SPEC.md, and rules 1, 4 and 13). NOTES.md says that a link is a route only if both ends report it, and that a router with no such route is listed along with any that it might be linked to, even through an unregistered relay. README.md leaves unreported links out of the proof, but rule 4 says "however my router reaches the network".

What it did: `other_households` is empty, and the change is `preparing` at once. Mill is told `go` with no approval, and farm is told nothing. Farm's list is empty, and Ona gets 404 for the change. Farm is listed for a restart of west instead. Mill's preview also leaves farm out if only farm reports the link to west. If neither reports it, farm is rightly listed.

**2. On a network at the limits, a rollout can't be proposed if one router is silent.**

Input: 5,000 routers, r0000 to r4999, with r0000 the only gateway. Each reports the 100 before it and the 100 after it. All but r4999 check in once a minute, spread over the minute. While they do, send `POST /rollouts` for r0005, r0015, … r4995, with a `wave_size` of 50.

Right answer: 201. This is within README.md's limits, and it says that the slowest call takes about 7 seconds at this size. A real network always has check-ins arriving, and nearly always a silent router.

What it did: 503 `unavailable` on three tries out of three, after 13 to 18 seconds, on four cores. Check-ins waited for up to 10 seconds meanwhile. With r4999 checking in too, the same call got 201 in 8 seconds, as it did with 120 links each and r4999 silent. Also seen:
- If each router reports 2 registered neighbors and 198 unregistered ones of its own, and none is silent, the proposal gets 503 three times out of three. With the check-ins paused, on a busier machine, it got 201 after 19 seconds, and its approval got 422 `over_cpu`.
- With 200 links each and that rollout running, the service was killed and started ten minutes later. Three check-ins got 422 `over_cpu`, and the rollout's review failed twice. It had recovered after a minute.

### For the owner to decide
Each of these was seen, and may be what you want.
- **A volunteer can get past a halt.** The proposer of a halted rollout canceled it and proposed its remaining routers again. They got `go` with the lost router still missing, and no coordinator involved (rule 11). Restarts that cut off other homes would still need an approval.
- **A home that loses its backup in the last minute is cut off, and then forgotten.** Farm lost its link to west after east's last check-in before east's restart. The restart stayed `released`, and Ona could read it. Once it was `done` she got 404, and farm, which never came back, wasn't in `/visits`.
- **An owner can't see that a change was canceled.** Ona read an approved restart of mill while it was being prepared for farm. Once it was canceled, she got 404. This is an open question in NOTES.md.
- **A roof is marked for a visit by a change that no longer affects it.** Farm acknowledged mill's restart, moved its only link to west, and fell silent 20 minutes before the switch. `/visits` had it as lost in mill's restart.
- **A router that reports `skipped` and then vanishes isn't lost.** It wasn't in `/visits`, and the next wave was released. Its later correction to `applied` got 404.
- **A demotion doesn't reach ordinary changes until their next review,** up to a minute later. If the role is given back before then, the proposal or approval stands. A rollout is canceled at once.
- **An owner sees every router in the approval,** even those that the change doesn't cut off.
- **An owner can slow volunteers down.** With 200 links each, one resident asking for her list on 32 connections made watching the rollout take 9 seconds. All 5,000 check-ins still went through in 5.

### Tried, with no bug found
- A router's list and a change's details as the owner, another resident, a router, and with a false token or none. A change that's hidden gets the same 404 as an unknown one.
- Paging through about 100 changes by 1, 3 and 200, and bad cursors and limits.
- 120 proposals and 12 rollouts from many callers at once, repeats with an idempotency key, and a kill and restart. The limits held, and nothing was lost or doubled.
- Odd hours, members' names and reasons.
- Demoting the proposer of an approved rollout of 500 on a chain of 5,000.
- The release of a wave in real time, on 5,000 routers with 200 links each and none silent. All 25 restarts got their go-ahead, and no check-in failed.

## 2027-01-08, second review, of commit 13f6cfe

This looked where the first didn't: at rollouts whose routers really go offline, halts at the largest size, upgrades, and the gaps that README.md names. The first review's two bugs haven't been fixed.

### Bugs, worst first

**1. A relay that's missing for a minute breaks up a rollout's waves for good, and holds up other changes for days.**

Input: tower is the only gateway and is linked to hub, which is linked to farm and to 40 homes, h00 to h39. Farm accepts only hour 3, and the others any. At 10:05 on 1 March, a rollout of tower, hub and the 40 homes is proposed with a `wave_size` of 20, and approved with its own `other_households`. It has four waves: the homes at 10:15 and 10:30, and hub and tower that night. At 10:07:30, tower checks in without hub, and at 10:08:30 with it again.

Right answer: with the network as it was before, the homes go in two waves again, later if need be. None of their restarts affects another router, so NOTES.md lets them share a time, in any hour. It says that a restart doesn't move up when a time comes free, and the owner accepts a longer rollout where a router might be a backup. But no owner would want one dropped link report to turn a night's work into eleven.

What it did: every restart got a time of its own, between 03:00 and 04:00, and the last was on 12 March. At 10:20 they still had those times, though h05's details showed that it affected only h05, had all 24 `common_hours`, and was waiting for nothing. A restart of farm that was proposed then got 12 March too. Also seen:
- An ordinary restart causes it, with no fault at all. With no hours set, an approved restart of hub at 10:15 took two minutes. The rollout went from 4 waves to 42, and its last was at 20:45 instead of 11:15.
- So do a rollout's own waves. On a grid of 6 by 6 whose restarts take three minutes, 6 waves became 11. They stayed 6 if no router went offline, which is how README.md's table of waves was measured.
- On the built server, with README.md's tree of 5,000 and a rollout of every tenth router in waves of 50, the gateway left one neighbor out for a minute. 12 waves became 140, and an unrelated restart had to wait 35 hours instead of 3.

It didn't happen when the approval left out hub, as it does if tower isn't in the rollout.

**2. A router restarts while its only backup is still restarting, if another router on that route is too.**

Input: farm has two routes, tower–west–farm and tower–e1–ghost–e2–farm, and ghost isn't registered. At 10:05, a rollout of e1 and e2 is proposed, and both get 10:15. Then a restart of west is proposed, approved for farm and e2, and gets 10:30. At 10:15, e1 and e2 restart and stay down, and their neighbors stop reporting them.

Right answer: west waits for `restarting_backups`, even with its approval. West and e2 are each other's only backup for farm (SPEC.md and rule 3), and NOTES.md says that such a route may pass through unregistered relays. It does wait if only e1 stays down, or only e2.

What it did: west was `released` and told `go` for 10:30, with both still restarting. Farm was on the approved list and had acknowledged, so it was warned.

**3. On a network at the limits, a halted rollout can't be resumed.**

Input: the network and rollout of the first review's bug 2, but with no router silent, so that the proposal gets 201. Three routers of the first wave don't come back. The rollout halts, and a coordinator sends `POST /rollouts/:id/resume` while the rest go on checking in.

Right answer: 200, since a resume works "whether or not the router is back" (NOTES.md), and this is within README.md's limits.

What it did: 503 `unavailable` on nine tries out of nine, after 12 to 16 seconds, on four cores. Check-ins waited for up to 10 seconds meanwhile. The halt itself, `/visits` and canceling all worked. This may be that bug again, but here a silent router is the very reason for the call.

### For the owner to decide
Each of these was seen, and may be what you want.
- **Firmware that fails after a few minutes doesn't halt a rollout.** Each of three routers came back, and then fell silent for good six minutes after its switch. Every wave was released, each restart was `done`, and `/visits` was empty.
- **A rollout that loses its whole last wave is just `finished`,** with an empty `halted_by`. Only its `unconfirmed` restarts and `/visits` show it.
- **A volunteer can avoid an approval by registering a stranger.** Farm depended on mill, and also reported an unregistered neighbor. A volunteer registered that name as a gateway and checked in with its key. Mill was told `go` with no coordinator involved, and Ona got 404. Replacing a key is kept for coordinators to stop just this.
- **Nothing checks a retune's peers against the links.** Tower and mill were retuned without naming farm, which was linked to tower and then fell silent. The change was `done`, farm wasn't in `/visits`, and Ona got 404. A retune of two routers that weren't linked got its go-ahead too.
- **Retiring a working router drops its owner's hours.** Farm accepted only hour 3. Once it was retired, its relay was told to restart at 10:15, with no approval and nothing on farm's list.
- **A restart can lose its need for an approval while homes are down.** Hub's restart was waiting for one. Mill, behind it, then didn't come back from its own restart, and hub was told `go` without one.
- **One oddly named neighbor fails a whole check-in.** `AP_Gurb` or a hardware address in `links` gets 400, so a router that keeps hearing it would fall silent. README.md doesn't say which names are allowed.
- **A cancel in the last minute gets 200 and `recalled`,** though the router may not check in again before it restarts. The change then ends as `done`.

### Tried, with no bug found
- Opening data from commits 0db198f and 2617a12 with this build, while a retune was released. Nothing was lost, and the changes went on.
- A journal cut in half, and a second server on the same data. Both were refused, with a clear message.
- A kill across the end of a wave, which halts the rollout as NOTES.md says, and the order of changes after the clock is set back.
- Paging `/visits` across two changes, and a resident's own routers.
- Misspelled, doubled and null fields, odd hours and frequencies, repeated peers, links to oneself, repeating a registration with an idempotency key, and replacing one key 130 times.
