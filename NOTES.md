# Notes

## Rules that must always hold
These hold for every change, in a rollout or not.

1. However my router reaches the network, it never loses its route before it has acknowledged its instructions.
2. My link is changed only after both ends have acknowledged the new settings, the fallback and the same switching time.
3. Routers that are each other's only backup never restart together.
4. However my router reaches the network, my household isn't cut off for someone else's router unless it's on a list that a coordinator approved. A link that only one end reports never keeps my home off that list, and that includes a link to an unregistered relay.
5. My router is disturbed only in the hours that I accept.
6. Only volunteers see where I live, only I set my hours, and only my router's key speaks for it.
7. A report about one attempt never counts for another.
8. No end of a link is told to switch while another end is silent.
9. A router that returns to me has the hours that it had when it last left me.
10. Restarting routers together never cuts off a household that none of them would cut off alone.
11. Once a rollout has lost a router, it restarts no more until a coordinator resumes it. That includes a router that it has just restarted, and that then doesn't come back from an ordinary change.
12. Every open change that would cut my router off, or have it act, is on my router's list. I can read it, and looking at it never alters it.

## Other rules
These are the rules that neither SPEC.md nor README.md gives.

### Who is cut off
- Each router serves one household, and the "other households" are all but the one whose router the change names. So retuning a farm's only link needs an approval only if the change names the relay.
- A link counts as a route only if both ends report it and neither is silent. Only a router that's registered as a gateway is believed about its uplink.
- A silent router might still have each link that it last reported, unless the other end is checking in and doesn't report it.
- A router with no confirmed route is listed as cut off along with any router that it might be linked to, even through a retired or unregistered relay.
- If such a router checks in and reports a silent, retired or unregistered relay, it's listed in every change that cuts off any such relay, and so is anyone who may be behind it. That leaves out a silent router if it and a neighbor with a confirmed route last reported each other.

### Approvals and roles
- A coordinator may approve their own proposal.
- An approval may name households that wouldn't be cut off yet, and it still stands if they come to be. A household that comes to depend on the router and isn't named needs a new approval, which replaces the old one.
- At its next review, a change is canceled if its proposer is no longer a volunteer, and loses its approval if its approver is no longer a coordinator.

### Hours and times
- An owner who hasn't set hours accepts any. Hours count for both ends of a link, even one that keeps its route. If the owners widen their hours, a change keeps its time and its acknowledgments.
- A former owner who had set no hours gets a router back accepting any. Someone who has never owned it inherits its hours, and so does one whom it left before the service kept former owners' hours. Planned changes follow at their next review.
- Switching times are on the quarter hour, and at least five minutes ahead, plus two for each distance that has to be prepared. The fallback is five minutes after the switch, and the change ends after ten.
- Affected routers that check in with no confirmed route count as one more distance, the farthest, and are prepared together before the rest. In a change's `steps`, their `hops` is one more than the greatest of the others, or 1 if there are no others. An attempt keeps the distances that it was planned with, even if routes change.
- Each open change is reviewed every minute. One that isn't released by two minutes before its time gets a new time, and new acknowledgments. So does one whose acting routers all report `skipped` before it ends, unless it was canceled. It never gets a skipped attempt's time again, even if the clock is set back.
- If the service's clock is set back after a release, the routers are told to wait until five minutes before the switch again.

### Waiting and recalling
- No approval overrides the wait for an `unreachable` router. If a retired router has to act, the change waits until it's back or the change is canceled, and one that had been released is recalled.
- A router may restart while its only backup is down for some other reason than a restart. The households that now depend on it are listed, approved and prepared first.
- A router that fell silent during its restart is still restarting, until it checks in or is retired. If by its last check-in it could give a route to anyone whom another restart cuts off, that restart waits, even with an approval. Such a route may pass through other routers that are still restarting, through silent ones between two of those, and through retired or unregistered relays, any two of which might be linked.
- In the five minutes before a switch, each check-in by an acting router brings a review. The silence of a router that isn't an end of a retune recalls a change only if it makes it unsafe, as by taking away a backup.
- Replacing a router's key makes it silent until the new key checks in. A change that counted on the old key's acknowledgment starts again if it's being prepared, and is recalled if it has been released.
- When a retune that was released ends, any other retune of the same link has to be acknowledged again, and may get a new time.

### After the switch
- Routers are asked to report until the change ends, even if the service was down meanwhile. A later `skipped` brings no retry, so a volunteer has to propose the change again.
- A router's report replaces its earlier one about the same attempt. 404 and `not_asked` come before a refusal for a missing or different `switch_at`.
- A router in a change's `steps` that's silent when the change ends needs a visit, until it checks in or is retired.
- A router's name is never freed, and accounts and past changes are never deleted.

### What owners see
- Whether a change concerns a router goes by the plan, the links and the owners at the time of asking. So a former owner can read nothing more, and a released or recalled change concerns a router that has only since come to depend on it, until it's over.
- A change that was canceled before its release concerns only the routers that were to act. Someone whom it would only have cut off gets 404.

### Rollouts
- Restarts of one rollout may share a time if none of their routers reports a link to another, no router is affected by two of them, and rule 10 allows it. Two routers get different times even if one only might be a home's backup for the other, by a link that only one end reports or through unregistered relays.
- Restarts that become ready together get times farthest router first (no confirmed route is farthest), then by name. Each takes the earliest that's allowed. On a steady network, it doesn't move up if an earlier one comes free.
- Once a router has more confirmed links than when one of a rollout's restarts got its time, or is heard again, the next review plans the unreleased restarts as if they were newly ready. One that gets the same time keeps its acknowledgments. One keeps its time regardless if that's too near to prepare it again, or if it couldn't get another at present.
- A restart is released only once the wave before has ended and been checked for lost routers, and only if it could share its time with its own wave's released and recalled restarts. Otherwise it misses its time. If those can no longer share it before the switch, all are recalled.
- A rollout loses any router that needs a visit when one of its restarts ends, even if that's only because the service was down.
- It also loses a router that it told to restart, and that's silent at a review from 10 to 30 minutes after its switch, unless that reported `skipped`. The router needs a visit under its own restart, whose status stays as it was, even if the rollout is finished or canceled. If another change may be cutting the router off then, that change's end decides instead, and the visit is under that change.
- When a rollout halts, its unreleased restarts lose their times and acknowledgments, and keep their approvals. A wave that's released but hasn't switched is recalled.
- A resume works whether or not the router is back, and only a further loss halts the rollout again. A router that's lost in a rollout's restart stays under that restart until it checks in, and a silence after that is a further loss.
- Approving a rollout gives its whole list to each restart that it approves, in place of any approval that the restart had.
- A rollout's restart that was past canceling, and is then skipped, isn't tried again if the rollout was canceled. A finished rollout stays finished when its proposer ceases to be a volunteer.
