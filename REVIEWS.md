# Reviews

## 2027-01-08, of commit 84f8005

### Bugs, worst first

**1. A home is cut off unlisted and unwarned if a neighbor reports a one-sided link to it.**

Input: register tower (the only gateway), mill, west and farm, which Ona owns. Farm's only route is tower, mill, g1, g2, farm, and the relays g1 and g2 aren't registered. West hears farm, but farm doesn't hear west. They check in every minute with these links, and a restart of mill is proposed.

| Router | `links` |
|-|-|
| tower | mill, west (and `has_uplink`) |
| mill | tower, g1 |
| west | tower, farm |
| farm | g2 |

Right answer: farm is in `other_households`, the restart waits for an approval and for farm's acknowledgment, and Ona can read it (SPEC.md, and rules 1, 4 and 13). NOTES.md says that a link is a route only if both ends report it, and that a router with no such route is listed along with any that it might be linked to, even through an unregistered relay. README.md leaves unreported links out of the proof, but rule 4 says "however my router reaches the network".

What it did: `other_households` is empty, and the change is `preparing` at once. Mill is told `go` with no approval, and farm is told nothing. Farm's list is empty, and Ona gets 404 for the change. Farm is listed for a restart of west instead. Mill's preview also leaves farm out if only farm reports the link to west. If neither reports it, farm is rightly listed.

**2. On a network at the limits, a rollout can't be proposed if one router is silent.**

Input: 5,000 routers, r0000 to r4999, with r0000 the only gateway. Each reports the 100 before it and the 100 after it. All but r4999 check in once a minute, spread over the minute. While they do, send `POST /rollouts` for r0005, r0015, … r4995, with a `wave_size` of 50.

Right answer: 201. This is within README.md's limits, and it says that the slowest call takes about 7 seconds at this size. A real network always has check-ins arriving, and nearly always a silent router.

What it did: 503 `unavailable` on three tries out of three, after 13 to 18 seconds, on four cores. Check-ins waited for up to 10 seconds meanwhile. With r4999 checking in too, the same call got 201 in 8 seconds, as it did with 120 links each and r4999 silent. Also seen:
- If each router reports 2 registered neighbors and 198 unregistered ones of its own, and none is silent, the proposal gets 503 three times out of three. With the check-ins paused, on a busier machine, it got 201 after 19 seconds, and its approval got 422 `over_cpu`.
- With 200 links each and that rollout running, the service was killed and started ten minutes later. Three check-ins got 422 `over_cpu`, and the rollout's review failed twice. It had recovered after a minute.

### For the owner to decide
Each of these was seen, and may be what you want.
- **A volunteer can get past a halt.** The proposer of a halted rollout canceled it and proposed its remaining routers again. They got `go` with the lost router still missing, and no coordinator involved (rule 11). Restarts that cut off other homes would still need an approval.
- **A home that loses its backup in the last minute is cut off, and then forgotten.** Farm lost its link to west after east's last check-in before east's restart. The restart stayed `released`, and Ona could read it. Once it was `done` she got 404, and farm, which never came back, wasn't in `/visits`.
- **An owner can't see that a change was canceled.** Ona read an approved restart of mill while it was being prepared for farm. Once it was canceled, she got 404. This is an open question in NOTES.md.
- **A roof is marked for a visit by a change that no longer affects it.** Farm acknowledged mill's restart, moved its only link to west, and fell silent 20 minutes before the switch. `/visits` had it as lost in mill's restart.
- **A router that reports `skipped` and then vanishes isn't lost.** It wasn't in `/visits`, and the next wave was released. Its later correction to `applied` got 404.
- **A demotion doesn't reach ordinary changes until their next review,** up to a minute later. If the role is given back before then, the proposal or approval stands. A rollout is canceled at once.
- **An owner sees every router in the approval,** even those that the change doesn't cut off.
- **An owner can slow volunteers down.** With 200 links each, one resident asking for her list on 32 connections made watching the rollout take 9 seconds. All 5,000 check-ins still went through in 5.

### Tried, with no bug found
- A router's list and a change's details as the owner, another resident, a router, and with a false token or none. A change that's hidden gets the same 404 as an unknown one.
- Paging through about 100 changes by 1, 3 and 200, and bad cursors and limits.
- 120 proposals and 12 rollouts from many callers at once, repeats with an idempotency key, and a kill and restart. The limits held, and nothing was lost or doubled.
- Odd hours, members' names and reasons.
- Demoting the proposer of an approved rollout of 500 on a chain of 5,000.
- The release of a wave in real time, on 5,000 routers with 200 links each and none silent. All 25 restarts got their go-ahead, and no check-in failed.
