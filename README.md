# Mesh Rooftop Change Order

An HTTP service that orders restarts and radio changes across a community wireless network, so that no rooftop router loses its route before it has received its instructions.

1. Routers check in with their working links, and a volunteer proposes a change.
2. The service lists the households that would be cut off. If there are any but the router's own, it waits for a coordinator to approve that list.
3. It picks a switching time that every affected owner accepts, and that no other change has, apart from those in the same wave of a rollout.
4. The affected routers acknowledge their instructions, the farthest from the internet first.
5. Five minutes before the time, it looks at the links again, and gives the go-ahead.
6. Routers report how it went. One that doesn't come back goes on the list of roofs to visit.

## Running it

    stet build
    ADMIN_NAME=admin ADMIN_PASSWORD='a long pass phrase' tmp/main

It listens on `HOST` and `PORT` (127.0.0.1:8080), and keeps its data in the folder `DATA` (data). To serve a real network, put it behind a proxy that ends TLS, list its names in `HOSTS`, and set `STET_BEHIND_PROXY=https`, or one stranger's wrong passwords will hold up everyone's sign-in.

This registers two routers, and proposes to restart the one that the other depends on:

```sh
post() { curl -s "127.0.0.1:8080$2" -H "Authorization: Bearer $1" --json "$3"; echo; }
field() { python3 -c "import json, sys; print(json.load(sys.stdin)['$1'])"; }

admin=$(curl -s 127.0.0.1:8080/login --json '{"name":"admin","password":"a long pass phrase"}' | field token)
curl -s 127.0.0.1:8080/join --json '{"name":"ona","password":"another long phrase"}' | field name

tower=$(post $admin /routers '{"name":"tower","owner":"admin","household":"Rectoria","address":"Plaça Major, 1","is_gateway":true}' | field key)
farm=$(post $admin /routers '{"name":"farm","owner":"ona","household":"Can Puig","address":"Camí del Molí, 4"}' | field key)
post $tower /device/check-in '{"links":["farm"],"has_uplink":true}'
post $farm /device/check-in '{"links":["tower"]}'

id=$(post $admin /changes '{"action":{"type":"restart","router":"tower"},"reason":"new firmware"}' | field id)
post $admin /changes/$id/approve '{"households":["farm"]}'
post $farm /device/check-in '{"links":["tower"]}'   # The far end is asked first.
```

## Routes for people
Anyone can join, as a `resident`. The roles above that are `volunteer`, `coordinator` and `admin`, and each includes those below it. Lists take `limit`, and `from`, which is the `next` of the page before.

| Route | Who | What |
|-|-|-|
| `POST /join`, `/login` | anyone | `name` and `password` get a bearer `token`, which `POST /logout` ends |
| `PUT /members/:name/role` | coordinator | Gives a `role`, up to one's own, to someone of a lower one |
| `POST /routers` | volunteer | Registers a router, and shows its `key` once |
| `GET /routers`, `/routers/:name` | resident | One's own routers. A volunteer sees them all |
| `GET /routers/:name/changes` | its owner, or a volunteer | The open changes that concern the router, newest first |
| `PUT /routers/:name/hours` | its owner | `{"hours":[2,3,4]}` accepts changes from 02:00 until 05:00, Catalan time |
| `PATCH /routers/:name` | coordinator | Corrects `owner`, `household`, `address` or `is_gateway` |
| `DELETE /routers/:name/key` | coordinator | Retires the router, so that no change waits for it |
| `POST /routers/:name/key` | coordinator | Replaces its key, voids what the old one acknowledged, and brings it back if it was retired |
| `GET /routers/:name/dependents` | volunteer | The households that have no other route |
| `POST /preview` | volunteer | The impact of an `action`, without proposing it |
| `POST /changes` | volunteer | Proposes an `action`, with a `reason` |
| `GET /changes` | volunteer | Newest first. `?open=true` leaves out those that are over |
| `GET /changes/:id` | a volunteer, or the owner of a router that it concerns | Its details, even once it's over. Any other resident gets 404 |
| `POST /changes/:id/approve` | coordinator | `households` has to name the router of each of `other_households` |
| `POST /changes/:id/cancel` | its proposer, or a coordinator | Works until the switching time |
| `POST /rollouts` | volunteer | Proposes a restart of 1 to 500 `routers`, with a `reason` and a `wave_size` of 1 to 50 (20 if left out) |
| `GET /rollouts`, `/rollouts/:id` | volunteer | Newest first. A page leaves out each rollout's lists |
| `POST /rollouts/:id/approve` | coordinator | Approves every restart that's `waiting` or `preparing`. `households` has to name the router of each of its `other_households` |
| `POST /rollouts/:id/resume` | coordinator | Continues one that's `halted` |
| `POST /rollouts/:id/cancel` | its proposer, or a coordinator | Cancels each restart that still can be, and none is tried again |
| `GET /visits` | volunteer | The routers that haven't come back from a change |

A change **concerns** a router that acts in it, is in its `steps`, or, while it's open, would be cut off by it. A resident sees other people's homes by their routers' names alone, with a null `household` and `address`. They do see the `reason`, so keep addresses out of that, and out of routers' names.

A router that returns to a former owner gets back the hours that it had when it last left them, and planned changes follow at their next review. Someone who has never owned it inherits its hours. A coordinator can still keep a router, and set its hours as its owner, or retire it.

A router's key goes on working when the volunteer who was shown it loses their role. If a volunteer is no longer trusted, replace every key that they were shown.

An action is a restart, as above, or new settings for the links between a router and its peers. Name every peer that uses that radio.

```json
{"type": "retune", "router": "farm", "peers": ["tower"],
 "settings": {"frequency_mhz": 5500, "width_mhz": 40},
 "fallback": {"frequency_mhz": 5180, "width_mhz": 20}}
```

An `impact` has the `other_households` that would be cut off, the routers that `might_need_visit` because they act while nobody can reach them, those that are `unreachable` already, the `restarting_backups` that haven't come back from their own restarts, the `order` of preparation, and the owners' `common_hours`.

A change waits while an affected router is `unreachable`, as one that's silent or retired is. One that's checking in can be told, even with no confirmed route, as when it's behind an unregistered relay. But **an end of a retune needs a confirmed route,** and is `unreachable` without one. To retune such a link, first register the relays on its route and have them check in.

| A change's `status` | Meaning |
|-|-|
| `waiting`, `preparing` | It has no time yet, or has one. `waiting_for` may list `approval`, `unreachable_routers`, `restarting_backups`, `common_hours`, `acknowledgments` and `rollout_halted` |
| `released` | The routers are being told to go ahead |
| `recalled` | It was released, and then was canceled or became unsafe |
| `canceled` | It was canceled before its release |
| `done`, `not_applied` | Every acting router reported that it applied the change, or that it didn't |
| `mismatched`, `unconfirmed` | Their reports disagree, or one is missing |

## Rollouts
A rollout gives each of its routers an ordinary restart, which can be read, approved or canceled alone. Every change shows its `rollout`, or null. Up to `wave_size` of them share a switching time, by the rules in NOTES.md, and routers see no difference.

A rollout watches each router for 30 minutes after its switch. One that falls silent in that time goes on `/visits`, and halts the rollout if that's running. Silence takes five minutes to show, and **a later silence isn't noticed,** so firmware that fails after 25 minutes can still reach every roof.

An outage may spread the restarts out while it lasts. Within a minute of the links' return, they're planned again as if they were newly ready.

A rollout shows its `id`, `reason`, `wave_size` and `status`, and three lists in order of router name: the `other_households` that an approval has to name, the routers that it's `halted_by`, and its `changes`.

| A rollout's `status` | Meaning |
|-|-|
| `running` | Some of its restarts are open. Until it's `finished` or `canceled`, another gets 409 `rollout_open` |
| `halted` | A restart ended with a router needing a visit, or its router fell silent soon afterward. The rest have no time until a coordinator resumes it. Resuming any other gets 409 `not_halted` |
| `finished` | No restart is open. That doesn't say that each was applied, or that the last wave came back, so look at its `changes` and at `/visits` |
| `canceled` | Someone canceled it, or its proposer ceased to be a volunteer. Approving or canceling this or a `finished` one gets 409 `too_late` |

## What a router has to do
Every minute, it sends `POST /device/check-in` with its key, the names of the neighbors that it can reach as `links`, and on a gateway `has_uplink`. The reply has the time as `now`, and `instructions`, which replace all earlier ones. Each has a `change`, an `action`, a `switch_at` and an `order`:

| Order | The router |
|-|-|
| `acknowledge` | Saves the instruction, and sends its `action` and `switch_at` to `POST /device/changes/:id/acknowledge`. An end of a link does so only if the fallback is what that link runs on now |
| `wait` | Does nothing |
| `go` | Acts at `switch_at`, if its latest reply before then still says `go`. It never acts twice on the same `change` and `switch_at`, though it may be told to if the service's clock is set back, so it has to remember them across a restart. After a retune, it returns to the fallback if any of its retuned links is down at `fall_back_at`, or goes down in the next two minutes. That's how a peer follows an antenna that fell back because of another peer |
| `report` | Sends an `outcome` of `applied`, `fell_back` or `skipped`, with the `switch_at` of that attempt, to `POST /device/changes/:id/report`, once that can't change. It can do so later without being asked. A report with no `switch_at` gets 400, and one with any time but the latest attempt's gets 409 `different_instructions`, and changes nothing |

A released retune is recalled if an end is silent before the switch. That takes five minutes without a check-in, so a router that stops checking in during the last five can still miss a go-ahead, or its withdrawal, and any router can miss a withdrawal in the last minute. One end of a link may then switch alone, which the fallback repairs, or a recalled restart may happen anyway.

## What's proved, and what isn't
The numbers are those of the rules in NOTES.md.

**Proved of every go-ahead,** in a rollout or not, from the saved check-ins, hours and approval as they are when it's given (`instruct` in src/planner.stet):
- Every router in service that could lose its route has acknowledged this change and this time (1).
- Every end has acknowledged the very action and time that the go-ahead carries, and a retune's fallback is five minutes later. At that moment, any other end that hasn't yet reported is due the same go-ahead (2). Sending it to that end is only tested.
- No end of a retune is silent (8).
- It's given only to a router that's to act, and only in the five minutes before the switch (2, 3).
- Every household that could lose its route is in the approval, apart from the one whose router the change names (4). So if a backup is down, nobody who relied on it is cut off unlisted (3).
- The switch is in an hour that's accepted by the owner of every router in service that acts or could lose its route (5).
- In a rollout, restarting all of the wave's released and recalled routers at once takes no route from a household that would keep one through each of those restarts alone (3, 10).
- Its rollout isn't halted (11).

"Could lose its route", here and below, and the claim about waves, cover every network that fits the check-ins (src/reality.stet). In such a network, a link works if both ends are checking in and report it, and so does the uplink of a gateway that's checking in and reports one. Any other reported link may or may not work, except a silent router's link to a neighbor that's checking in and doesn't report it.

So **the proof stops** at:
- a link that nobody reports, such as one between two unregistered relays. That a home which checks in from behind one is listed, and shown the change, is only tested
- a false check-in, or a failure that the check-ins don't show yet
- whatever happens after a router's last check-in before the switch
- a peer that a retune fails to name
- a household whose router is retired or unregistered

**Also proved**
- An acknowledgment counts only for the router whose key was found to have sent it, and only if it repeats the settings, the fallback and the time. No other step of a change creates one, or carries one over to a new time (2, 6).
- A report is saved only if it names the latest attempt's time, and one that's refused changes nothing. No other step of a change creates one, or carries one over to a new time (7).
- A router is asked to acknowledge only after all those that its plan puts farther out have done so (1). After a review, a plan only waits for routers that the review found to be affected.
- Picking a time never gives a change another saved change's time, unless both are in one rollout, and two different slots never overlap (3).
- If a router is marked as needing a visit under a rollout's restart, when its wave ends or in the half hour that it's watched, the rollout halts (11). Noticing that a router hasn't come back, or has fallen silent since, is only tested.
- The search for routes is exact: during any outage, it finds a route for a router if and only if a chain of the links that it was given leads there from a gateway.
- `GET /routers` gives a resident only their own routers. Looking one up gives the same answer or refusal as if someone else's router didn't exist (6).
- If a router acts in an open change, or could lose its route to it, its owner may read the details, and the change counts as one for that router's list (12). That the list's pages reach every such change is only tested.
- In the details that a resident reads, `other_households` and `might_need_visit` have no household name or address but their own (6).

**Proved of every route and background job,** and checked on every save too:
- Only a coordinator approves, and in their own name (4).
- Only the owner sets a router's hours (6), though a coordinator can change who the owner is.
- A router that returns to a former owner gets the hours that it had when it last left them. Any other transfer leaves its hours alone (9).
- Only a coordinator resumes a halted rollout (11), though its proposer can cancel it and propose another.
- A proposal and a rollout's approved list are never edited, and a router is never forgotten.

A router's list and a change's details are read routes, and the compiler checks that those save nothing (12).

The proofs take the library's word for its store and its sign-in, and trust the handlers to send what these functions return. A service that never gave a go-ahead would satisfy them too, so it's the tests that show that changes get made.

**Only checked on every save:** that no two changes have the same slot, however they got it, unless they're in one rollout and no more than its `wave_size` (3), that only one rollout is open, and the limits on routers and open changes.

**Only tested**
- Planning: that nobody is listed needlessly, that no one-sided report takes anyone off a list (4), who is `unreachable`, the distances that order a plan, and what hour it is in Catalonia (5).
- Backups: that a restart waits for a backup whose own restart has outlasted its slot, however many others on its route have too (3).
- Rollouts: which restarts share a wave and in what order, that none of them are neighbors or affect the same router, that a wave is checked for lost routers before the next is released (11), that one loss halts a rollout once, regrouping after an outage, and canceling.
- Routers: finding a key's router, saving a check-in, voiding a revoked key's links and acknowledgments, and asking again about a fallback after its link is retuned (2).
- After a change: what follows from reports, which roofs need a visit, and that a retry never gets an earlier attempt's time (7).
- Who sees what: what volunteers are shown, that a change is kept from the lists and residents that it doesn't concern, that nothing else gives an address away (6), and the other permissions.
- Surviving crashes and a failing disk.

The broadest tests are these:
- src/network.tests compares whole impacts with a plain model, drawing silent, retired and unregistered routers, one-sided links, lost uplinks, several peers and hours together. It also checks that, if the routers that check in report all their working links, and some one-sided ones that don't work, a household that's checking in is listed even when nobody can report a link on its route, and that such a link never lets a wave cut off more households, apart from one whose router has never checked in. It compares waves with a plain reading of their three conditions too.
- src/scenes/rehearsal.tests plays whole changes through on 24 seeded networks whose routers really go offline. On twelve, a restart takes up to 70 minutes, and eight of those have unregistered relays. On another eight, backups fail or stay down, and links and hours change, though never in the last two minutes before a switch. Fourteen more runs play a rollout through, with the same troubles. In 32, a router dies some time after its restart, and in twelve, the routers of a backup route restart and stay down.
- src/scenes/outages.tests fails links and routers on 30 drawn networks, and checks that a rollout then has just the times that a new one would get.
- src/scenes/concerns.tests compares every router's list, and what each owner can read, with a plain reading of the rule, while links, owners and changes come and go.
- src/scenes/radios.tests queues rival retunes of one antenna, has ends miss their go-aheads and withdrawals, and checks that no link stays broken.

No real router has been tried.

**Limits:** 5,000 routers, 200 links each, and 100 open changes, not counting a rollout's. slow/every-limit.sh reaches them all at once. There's little to spare there: just before a retune with 200 peers, a minute's check-ins took about 50 seconds on four cores.

slow/rollouts.sh times a rollout of 500, in waves of up to 50, on 5,000 routers with a few links each. These are seconds on four cores. A minute's check-ins include the acknowledgments that they ask for, just after the approval.

| Network | Waves | Propose | Approve | Watch | A minute's check-ins |
|-|-|-|-|-|-|
| A tree | 12 | 0.1 | 0.1 | 0.1 | 4 |
| A tree in which every router also reports three unregistered ones, and one link in seven is one-sided | 500 | 0.3 | 1.2 | 0.1 | 33, with five answers each |
| A grid | 11 | 0.2 | 0.2 | 0.1 | 1 |
| A ring | 500 | 0.3 | 0.1 | 0.1 | 1 |
| A chain | 500 | 0.3 | 1.5 | 0.2 | 1.4 |

Canceling took under 0.1, a router's list and an owner's details under 0.1, and regrouping after an outage from 0.4 on the tree to 4.4 on the chain. Check-ins take longer the more restarts affect each router, since it's told of each and acknowledges each. On the chain, where that's up to 500 and preparing takes a week, only the first half hour was measured. In the second tree, 2,400 homes might be behind any stranger, so each is listed for all 500 restarts, and their answers take over ten minutes.

slow/busy-rollouts.sh times that rollout with 200 links for each router, while one is silent and the rest go on checking in. A check-in waits for as long as such a call takes, and the store gives up on one that takes ten seconds.

| Each router reports | Propose | Approve |
|-|-|-|
| The 100 before it and the 100 after it | 0.7 | 0.3 |
| Two neighbors, and 198 unregistered ones of its own | 0.7 | 0.8 |
| Two neighbors, and 198 unregistered ones that one other router reports too | 3.1 | 4.7 |
| Seven other shapes, at worst | 2.8 | 0.8 |

slow/halted-rollout.sh takes the first of those through a wave that loses three routers, in real time. Resuming took about 2 seconds, and no check-in was refused. With 100 open changes and 200 links for each router, a router's list took about 0.2.
