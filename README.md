# Mesh Rooftop Change Order

In a community wireless network, homes reach the internet through their neighbors' rooftop routers, so restarting one router can cut off many homes. This HTTP service orders restarts and radio changes so that no router loses its route before it has received its instructions.

1. Routers check in with their working links, and a volunteer proposes a change.
2. The service lists the other households that would be cut off. If there are any, it waits for a coordinator to approve that list.
3. It picks a switching time that every affected owner accepts. The whole network makes only one change, or one wave of restarts, in each quarter of an hour.
4. The affected routers acknowledge their instructions, the farthest from the internet first.
5. Five minutes before the time, the service looks at the links again, and gives the go-ahead.
6. Routers report how it went. One that doesn't come back goes on the list of roofs to visit.

NOTES.md has the rules that must always hold, and the finer points.

## Running it

    stet build
    ADMIN_NAME=admin ADMIN_PASSWORD='a long pass phrase' tmp/main

Then run this in another terminal. It registers two routers, and proposes and approves a restart of the tower, which the farm depends on.

```sh
post() { curl -s "127.0.0.1:8080$2" -H "Authorization: Bearer $1" --json "$3"; echo; }
field() { python3 -c "import json, sys; print(json.load(sys.stdin)['$1'])"; }

admin=$(curl -s 127.0.0.1:8080/login --json '{"name":"admin","password":"a long pass phrase"}' | field token)
curl -s 127.0.0.1:8080/join --json '{"name":"ona","password":"another long phrase"}' | field name

tower=$(post $admin /routers '{"name":"tower","owner":"admin","household":"Rectoria","address":"Plaça Major, 1","is_gateway":true}' | field key)
farm=$(post $admin /routers '{"name":"farm","owner":"ona","household":"Can Puig","address":"Camí del Molí, 4"}' | field key)
post $tower /device/check-in '{"links":["farm"],"has_uplink":true}'
post $farm /device/check-in '{"links":["tower"]}'

id=$(post $admin /changes '{"action":{"type":"restart","router":"tower"},"reason":"new firmware"}' | field id)
post $admin /changes/$id/approve '{"households":["farm"]}'
post $farm /device/check-in '{"links":["tower"]}'   # The far end is asked first.
```

The last reply tells the farm to `acknowledge` the restart and its time. The tower is asked once the farm has answered.

The service listens on `HOST` and `PORT` (127.0.0.1:8080), and keeps its data in the folder `DATA` (data). To serve a real network, put it behind a proxy that ends TLS, and list its names in `HOSTS`. Also set `STET_BEHIND_PROXY=https`, or one stranger's wrong passwords will hold up everyone's sign-in.

## Routes for people
Anyone can join as a `resident`. The roles above that are `volunteer`, `coordinator` and `admin`, and each includes those below it. A list takes a `limit` of 1 to 200, and `from`, which is the `next` of the page before.

| Route | Who | What |
|-|-|-|
| `POST /join`, `/login` | anyone | `name` and `password` get a bearer `token`, which `POST /logout` ends |
| `PUT /members/:name/role` | coordinator | Gives a `role`, up to one's own, to someone of a lower one |
| `POST /routers` | volunteer | Registers a router, and shows its `key` once |
| `GET /routers`, `/routers/:name` | resident | One's own routers. A volunteer sees them all |
| `GET /routers/:name/changes` | its owner, or a volunteer | The open changes that concern the router, newest first |
| `PUT /routers/:name/hours` | its owner | `{"hours":[2,3,4]}` accepts changes from 02:00 until 05:00, Catalan time |
| `PATCH /routers/:name` | coordinator | Corrects `owner`, `household`, `address` or `is_gateway` |
| `DELETE /routers/:name/key` | coordinator | Retires the router, so that no change waits for it |
| `POST /routers/:name/key` | coordinator | Replaces its key, voids what the old one acknowledged, and brings it back if it was retired |
| `GET /routers/:name/dependents` | volunteer | The households that have no other route |
| `POST /preview` | volunteer | The impact of an `action`, without proposing it |
| `POST /changes` | volunteer | Proposes an `action`, with a `reason` |
| `GET /changes` | volunteer | Newest first. `?open=true` leaves out those that are over |
| `GET /changes/:id` | a volunteer, or the owner of a router that it concerns | Its details, even once it's over. Any other resident gets 404 |
| `POST /changes/:id/approve` | coordinator | `households` has to name the router of each of `other_households` |
| `POST /changes/:id/cancel` | its proposer, or a coordinator | Works until the switching time |
| `POST /rollouts` | volunteer | Proposes a restart of 1 to 500 `routers`, with a `reason` and a `wave_size` of 1 to 50 (20 if left out) |
| `GET /rollouts`, `/rollouts/:id` | volunteer | Newest first. A page leaves out each rollout's lists |
| `POST /rollouts/:id/approve` | coordinator | Approves every restart that's `waiting` or `preparing`. `households` has to name the router of each of its `other_households` |
| `POST /rollouts/:id/resume` | coordinator | Continues one that's `halted` |
| `POST /rollouts/:id/cancel` | its proposer, or a coordinator | Cancels each restart that still can be, and none is tried again |
| `GET /visits` | volunteer | The routers that haven't come back from a change |

A change **concerns** a router that acts in it, is in its `steps`, or, while it's open, would be cut off by it. A resident sees other people's homes with a null `household` and `address`. They do see routers' names and the `reason`, so keep addresses out of those.

### Changes
An action is a restart, as in the example, or a retune, which gives new settings to the links between a router and its peers. Name every peer that uses that radio, since nothing checks the peers against the links.

```json
{"type": "retune", "router": "farm", "peers": ["tower"],
 "settings": {"frequency_mhz": 5500, "width_mhz": 40},
 "fallback": {"frequency_mhz": 5180, "width_mhz": 20}}
```

A change's `impact` lists the `other_households` that would be cut off, and the routers that `might_need_visit` because they act while nobody can reach them. It also has the routers that are `unreachable` already, the `restarting_backups` that haven't come back from their own restarts, the `order` of preparation, and the owners' `common_hours`.

A change waits while an affected router is `unreachable`, which means silent or retired. An end of a retune is also `unreachable` if it has no confirmed route, so register the relays on its route first.

| A change's `status` | Meaning |
|-|-|
| `waiting`, `preparing` | It has no time yet, or has one. `waiting_for` may list `approval`, `unreachable_routers`, `restarting_backups`, `common_hours`, `acknowledgments` and `rollout_halted` |
| `released` | The routers are being told to go ahead |
| `recalled` | It was released, and then was canceled or became unsafe |
| `canceled` | It was canceled before its release |
| `done`, `not_applied` | Every acting router reported that it applied the change, or that it didn't |
| `mismatched`, `unconfirmed` | Their reports disagree, or one is missing |

### Rollouts
A rollout gives each of its routers an ordinary restart, which names its `rollout` and can be read, approved or canceled alone. Up to `wave_size` of them share a switching time, as one wave. An outage may spread them out, but they regroup within a minute of the links' return. A rollout shows its `changes`, the `other_households` that an approval has to name, and the routers that it's `halted_by`, each in order of router name.

**Register your relays before a rollout.** A home behind an unregistered relay might depend on any router that hears a stranger, which is a neighbor that isn't registered. Each of those routers' restarts then lists that home, needs an approval, and shares no wave with the others. With one such home, and 40 of 60 routers each hearing a stranger, a rollout took 41 waves instead of 3.

A rollout watches each router for 30 minutes after its switch, and halts if one falls silent. Silence takes five minutes to show, so **firmware that fails after 25 minutes can still reach every roof.**

| A rollout's `status` | Meaning |
|-|-|
| `running` | Some of its restarts are open. Until it's `finished` or `canceled`, another gets 409 `rollout_open` |
| `halted` | A restart ended with a router needing a visit, or its router fell silent soon afterward. The rest have no time until a coordinator resumes it. Resuming any other gets 409 `not_halted` |
| `finished` | No restart is open. That doesn't say that each was applied, or that the last wave came back, so look at its `changes` and at `/visits` |
| `canceled` | Someone canceled it, or its proposer ceased to be a volunteer. Approving or canceling this or a `finished` one gets 409 `too_late` |

## What a router has to do
Every minute, a router sends `POST /device/check-in` with its key as the bearer token. The body names the neighbors that it can reach as `links`, and on a gateway it also has `has_uplink`. A router is **silent** after five minutes without a check-in.

A router's name, and each name in `links`, has to be 1 to 63 lower-case ASCII letters, digits or hyphens. A neighbor needn't be registered, but **one odd name fails the whole check-in** with 400, and nothing is saved. So leave out or rewrite a name such as `AP_Gurb`, or the router will fall silent.

The reply has the time as `now`, and `instructions`, which replace all earlier ones. Each has a `change`, an `action`, a `switch_at` and one of these orders.

| `order` | What the router does |
|-|-|
| `acknowledge` | It saves the instruction, and sends its `action` and `switch_at` to `POST /device/changes/:id/acknowledge`. An end of a link does so only if the fallback is what that link runs on now |
| `wait` | It does nothing |
| `go` | It acts at `switch_at`, if its latest reply before then still says `go` |
| `report` | Once the `outcome` can't change, it sends that and the attempt's `switch_at` to `POST /device/changes/:id/report`. The outcome is `applied`, `fell_back` or `skipped`. It may also report later without being asked |

- A router never acts twice on the same `change` and `switch_at`, though it may be told to if the service's clock is set back. So it has to remember them across a restart.
- After a retune, it returns to the fallback if any of its retuned links is down at `fall_back_at`, or goes down in the next two minutes. That's how a peer follows an antenna that fell back because of another peer.
- A report with no `switch_at` gets 400. One with any time but the latest attempt's gets 409 `different_instructions`, and changes nothing.

## Limits
The service takes up to 5,000 routers with 200 links each, and 100 open changes besides a rollout's. No real router has been tried.

**The last minutes before a switch are uncertain.** A released retune is recalled if an end falls silent, but that takes five minutes to show, and any router can miss a withdrawal in the last minute. One end of a link may then switch alone, which the fallback repairs, or a recalled restart may happen anyway. A home that loses its backup in the last minute may be cut off unlisted, and never appear on `/visits`.

**A home that's already down may not be listed,** once its neighbors stop reporting it. A retired router's household isn't listed at all, and its hours no longer count, even if the router still works.

**Volunteers and coordinators are trusted.**
- Whoever has a router's key can invent a backup route, and so avoid an approval. A volunteer can do the same by registering a stranger as a gateway. A key outlasts the role of the volunteer who was shown it, so replace the keys of one who is no longer trusted.
- The proposer of a halted rollout can cancel it and propose another, with no coordinator.
- A coordinator can give a router to themselves, and set its hours as its owner.

**The largest networks have little time to spare.** The scripts in slow/ measured these on four cores, with 5,000 routers.
- Proposing, approving or resuming a rollout of 500 takes a few seconds, and check-ins wait meanwhile. The store gives up on a call that takes 10, which can happen on a slower machine if there are half a million strangers that two routers each report.
- With every limit reached at once, a minute's check-ins took about 50 seconds. A resident who asks for their list on many connections can slow such a network further.
- **A large network among strangers may not keep up with its check-ins,** since each home that might be behind one has to acknowledge all 500 restarts. On a slower machine, slow/rollouts.sh stopped at its tree among strangers, whose minute of check-ins took 102 seconds. The plain tree took 11 there.

## What's proved, and what's only tested
The numbers are those of the rules in NOTES.md.

**These are proved of every go-ahead,** from the saved check-ins, hours and approval as they are when it's given.
- Every router in service that could lose its route has acknowledged this change and this time (1).
- Every end of a retune has acknowledged this action and time, and none is silent. The fallback is five minutes after the switch, and any other end that hasn't reported is due the same go-ahead (2, 8).
- The go-ahead goes only to a router that's to act, and only in the five minutes before the switch.
- Every household that could lose its route is in the approval, apart from the one whose router the change names (4).
- The owner of every router in service that acts or could lose its route accepts the hour of the switch (5).
- In a rollout, the wave's restarts together cut off no household that each of them alone would spare (3, 10), and the rollout isn't halted (11).

"Could lose its route" covers every network that fits the check-ins, in which any link that's in doubt may or may not work. The proofs don't cover a link that nobody reports, a false check-in, a failure that the check-ins don't show yet, or anything after a router's last check-in before the switch. Nor do they cover a peer that a retune fails to name, or a household whose router is retired or unregistered.

**These are proved too.**
- An acknowledgment counts only for the router whose key was found to have sent it, and only if it repeats the action and the time. A report counts only if it names the latest attempt's time. No other step of a change creates either, or carries one over to a new time (2, 6, 7).
- A router is asked to acknowledge only after all those that its plan puts farther out have done so (1). After a review, a plan only waits for routers that are still affected.
- Picking a time never gives a change another's, unless both are in one rollout, and two different slots never overlap (3).
- If a router is marked for a visit under a rollout's restart, that rollout halts. Only a coordinator resumes it (11).
- The search for routes finds one if and only if the links that it's given have one.
- A resident can list and look up only their own routers. In the changes that they read, `other_households` and `might_need_visit` have no household name or address but their own (6).
- An owner may read every open change that has their router act, or could cut it off. Such a change belongs on the router's list, and reading saves nothing (12).
- Only a coordinator approves, and in their own name (4). Only the owner sets a router's hours, and a former owner gets back the hours that they left (6, 9).
- A proposal and a rollout's approved list are never edited, and a router is never forgotten.

The proofs take the library's word for its store and its sign-in, and trust the handlers to send what the proved functions return. A service that never gave a go-ahead would satisfy them too, so it's the tests that show that changes get made.

**Every save is checked** for a wave that's larger than its `wave_size`, any other shared time, a second open rollout, and the limits on routers and open changes.

**The rest is only tested.**
- The tests check that nobody is listed needlessly, that no one-sided report takes a home off a list, and that a home behind two unregistered relays is listed (4). They also check who is `unreachable`, the order of a plan, and what hour it is in Catalonia.
- They check that a restart waits for a backup that's still restarting (3), which restarts share a wave, and how a rollout regroups or is canceled.
- They check that a lost router is noticed before the next wave, that one loss halts a rollout once, and that a loss in an ordinary change halts it too (11).
- They check how keys are matched and revoked, that each end is sent its go-ahead, that a fallback is acknowledged again after its link is retuned, and what follows from reports (2, 7).
- They check the other permissions, that a list's pages reach every change, that nothing else gives an address away (6, 12), and that the data survives crashes and a failing disk.

The broadest tests compare impacts and waves with plain models on random networks, and rehearse whole changes and rollouts with simulated routers that really go offline. To run the proofs and the tests, use `stet prove` and `stet test --scripts`.
