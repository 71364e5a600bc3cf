# Notes

## Open questions about the spec
- **Who are the "other households"?** Each router is taken to serve one household, and the others are all but the one whose router the change names. So restarting a router that nobody depends on needs no approval, though it keeps to its owner's hours.
- **May unrelated changes run together?** Here they don't: the whole network makes one change in each quarter of an hour. That keeps backups apart even if three routers cover for each other, or a link fails after the times were set. The price is at most four changes an hour.
- **What if a router that would be cut off can't be told?** The change waits, and names that router. An approval doesn't override this. A coordinator can take the router out of service.
- **What if the owners have no hour in common?** The change waits, and says so. Nobody can override an owner's hours.
- **May a coordinator approve their own proposal?** Yes, since a small network may have only one coordinator.

## Rules that must always hold
1. My router never loses its route before it has acknowledged its instructions.
2. My link is changed only after both ends have acknowledged the new settings, the fallback and the same switching time.
3. Routers that are each other's only backup never restart together.
4. My household isn't cut off for someone else's router unless it's on a list that a coordinator approved.
5. My router is disturbed only in the hours that I accept.
6. Only volunteers see where I live, only I set my hours, and only my router's key speaks for it.
