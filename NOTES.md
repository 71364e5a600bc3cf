# Notes

## Open questions about the spec
- **Does rule 15 cover a link to an unregistered relay?** Only one end can report that, and the relay may not hear it, so the service says yes. A home behind any such relay is therefore listed for every router that reports one. Those restarts need an approval, and never share a wave. Registering the relays on that home's route ends this.
- **Should a rollout halt if a router that it has just restarted doesn't come back from an ordinary change?** The firmware may or may not be to blame. Rule 11 is the safer guide, so it does.

## Rules that must always hold
1. My router never loses its route before it has acknowledged its instructions.
2. My link is changed only after both ends have acknowledged the new settings, the fallback and the same switching time.
3. Routers that are each other's only backup never restart together.
4. However my router reaches the network, my household isn't cut off for someone else's router unless it's on a list that a coordinator approved, and my router has acknowledged.
5. My router is disturbed only in the hours that I accept.
6. Only volunteers see where I live, only I set my hours, and only my router's key speaks for it.
7. A report about one attempt never counts for another.
8. No end of a link is told to switch while another end is silent.
9. A router that returns to me has the hours that it had when it last left me.
10. Restarting routers together never cuts off a household that none of them would cut off alone.
11. Once a rollout has lost a router, it restarts no more until a coordinator resumes it.
12. Rules 1 to 9 hold for each restart of a rollout too.
13. Every open change that would cut my router off, or have it act, is on my router's list, and I can read it.
14. Looking at a change never alters it.
15. A link that only one end reports never keeps my home off a list.

## Other rules
- Each router serves one household, and the "other households" are all but the one whose router the change names. So restarting a router that nobody depends on needs no approval, though it keeps to its owner's hours. Retuning a farm's only link needs one only if the change names the relay.
- The whole network makes one change, or one wave of a rollout, in each quarter of an hour, even if the changes are unrelated.
- A change waits for an affected router that's `unreachable`, and names it. An approval doesn't override this. A coordinator can retire the router, and its household is then no longer listed or protected.
- A router may restart while its only backup is down for some other reason than a restart. The households that now depend on it are listed, approved and prepared first.
- If the owners have no hour in common, the change waits, and says so. If they widen their hours, a change keeps its time and its acknowledgments.
- A coordinator may approve their own proposal.
- An approval may name households that wouldn't be cut off yet, and it still stands if they come to be.
- A router's key outlasts the role of the volunteer who was shown it, until a coordinator replaces it.
- A router is silent after five minutes without a check-in. A link counts as a route only if both ends report it and neither is silent.
- A router with no such route is listed as cut off along with any router that it might be linked to, even through a retired or unregistered relay.
- A router that checks in with no confirmed route, and reports a silent, retired or unregistered relay, is listed in every change that cuts off any such relay, and so is anyone who may be behind it. That leaves out a silent router if it and a neighbor with a confirmed route last reported each other.
- Affected routers that check in with no confirmed route count as one more distance, the farthest, and are prepared together before the rest. In a change's `steps`, their `hops` is one more than the greatest of the others, or 1 if there are no others. An attempt keeps the distances that it was planned with, even if routes change.
- A silent router might still have each link that it last reported, unless the other end is checking in and doesn't report it.
- A router that fell silent during its restart is still restarting, until it checks in or is retired. If by its last check-in it could give a route to anyone whom another restart cuts off, that restart waits, even with an approval. Such a route may pass through other routers that are still restarting, through silent ones between two of those, and through retired or unregistered relays, any two of which might be linked.
- A change in which a retired router has to act waits until that router is back, or the change is canceled. If it had been released, it's recalled.
- A released retune is recalled if a review before the switch finds an end silent. Each check-in by an end brings a review. Any other router's silence recalls a change only if it makes it unsafe, as by taking away a backup.
- Replacing a router's key makes it silent until the new key checks in, and voids what the old key acknowledged. A change that's being prepared starts again, and one that has been released is recalled.
- When a retune that was released ends, any other retune of the same link has to be acknowledged again, and may get a new time.
- Only a router that's registered as a gateway is believed about its uplink.
- An owner who hasn't set hours accepts any. Hours count for both ends of a link, even one that keeps its route.
- A former owner who had set no hours gets a router back accepting any. One whom it left before the service kept former owners' hours inherits them, like a new owner.
- Switching times are on the quarter hour, and at least five minutes ahead, plus two for each distance that has to be prepared. The fallback is five minutes after the switch, and the change ends after ten.
- Each open change is reviewed every minute. One that isn't released by two minutes before its time gets a new time, and new acknowledgments. So does one whose acting routers all report `skipped`, unless it was canceled. It never gets a skipped attempt's time again, even if the clock is set back.
- Routers are asked to report for ten minutes after the switch, even if the service was down. A change isn't tried again if an actor reports `skipped` any later, so a volunteer has to propose it again.
- A router's report replaces its earlier one about the same attempt. 404 and `not_asked` come before a refusal for a missing or different `switch_at`.
- If the service's clock is set back after a release, the routers are told to wait until five minutes before the switch again. One that has acted but not reported may then be told to go again, with the same `switch_at`, and has to ignore that.
- A household that comes to depend on a router after the approval, and isn't in it, needs a new approval, which replaces the old one.
- If its proposer is no longer a volunteer, a change is canceled. If its approver is no longer a coordinator, the approval is withdrawn.
- An affected router that's silent when its change ends needs a visit, until it checks in or is retired.
- A router's name is never freed, and accounts and past changes are never deleted.
- A change concerns a router that acts in it, is in its `steps`, or, while it's open, would be cut off by it. That goes by the plan, the links and the owners at the time of asking, so a former owner can read nothing more.
- A released or recalled change concerns a router that has only since come to depend on it, until it's over.
- A change that was canceled before its release concerns only the routers that were to act. Someone whom it would only have cut off gets 404.
- A resident sees every router in a change's `other_households` and `might_need_visit`, with a null `household` and `address` unless it's their own.

### Rollouts
- Up to `wave_size` restarts of one rollout may share a time, if none of their routers reports a link to another, no router is affected by two of them, and together they cut off nobody whom none cuts off alone.
- Two routers get different times even if one only might be a home's backup for the other, by a link that only one end reports or through unregistered relays. That may lengthen a rollout.
- Restarts that become ready together get times farthest router first (no confirmed route is farthest), then by name. Each takes the earliest that's allowed. On a steady network, it doesn't move up if an earlier one comes free.
- Once a router has more confirmed links than when one of a rollout's restarts got its time, or is heard again, the next review plans the unreleased restarts as if they were newly ready. One that gets the same time keeps its acknowledgments. One keeps its time regardless if that's too near to prepare it again, or if it couldn't get another at present.
- A restart is released only if it could share its time with its wave's released and recalled restarts. Otherwise it misses its time. If those can no longer share it before the switch, all are recalled.
- A wave isn't released until the one before has ended, and been checked for lost routers.
- A rollout halts when one of its restarts ends with any affected router needing a visit, even if that's only because the service was down. Its unreleased restarts lose their times and acknowledgments, and keep their approvals.
- Unless it reported `skipped`, a router that a rollout told to restart is also lost if it's silent at a review from 10 to 30 minutes after its switch. It needs a visit under its own restart, whose status stays as it was, even if the rollout is finished or canceled. A running rollout halts, and a wave that's released but hasn't switched is recalled until a resume.
- If another change may be cutting that router off then, that change's end decides instead. If it's still silent, it needs a visit under that change, and the rollout halts.
- Only a coordinator's resume continues a halted rollout, whether or not the router is back, and only a further loss halts it again. A router that's lost in a rollout's restart stays under that restart until it checks in, and a silence after that is a further loss.
- Approving a rollout gives the whole list to each restart that's `waiting` or `preparing`, in place of any approval that it had.
- No restart of a canceled rollout is tried again, even one that was past canceling and is then skipped. A rollout is canceled when its proposer ceases to be a volunteer, unless it has finished.
