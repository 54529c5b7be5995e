# Notes

## Open questions
1. **What if forgetting a watcher would start it again?** Say a plane may not fly until it's certified, and is then fine for good. Its watcher has no route to a violation, so the spec frees it. But with nothing remembered, the plane would look new, and its next flight would be reported. The two promises conflict, and unchanged reports win: the watcher is freed, and leaves a *mark*, which is just its objects' places. A mark has no state, gets no events and keeps nothing alive. But one of two or more objects takes about as much memory as the watcher did.
2. **May a rule meet its objects in either order?** The spec doesn't say how rules are written. Here a rule lists its roles in the order that events introduce them, and one that could meet a later role before an earlier one is refused. "A pilot and a plane are assigned, in either order" takes a rule for each order, and both may then report the same pair. Some rules can't be written at all, such as "no flight unless the pilot is an instructor or the plane is a trainer". Allowing any order would mean a new design for the watchers.

## Rules that must always hold
1. Collecting never changes which violations I'm told about, or their order.
2. Each combination of objects is judged by its own events, all of them and no others.
3. A watcher never keeps an object alive: after a collection, the living objects are exactly those that I can reach from the ones I hold.
4. A collection frees every watcher whose routes to a violation all need an event on a dead object, even if its other objects live.
5. A new object is never mistaken for a dead one.
6. A call that's refused changes nothing.
7. A collection keeps a mark only if events that can still occur could restart its watcher and lead it to a violation.
8. A monitor never takes another's object or event for one of its own.

## Other rules
- An object dies at the first collection that can't reach it. Until then it can still be used, or held again.
- An event on a collected object is refused, even if every rule ignores that object.
- A forbidden event is reported each time that it happens. To report it once, give it a move to another state too.
- A violation lists only the roles that its watcher has met, and some of those objects may be dead. A role is met in an event that moves the watcher or is forbidden for it.
- Of two violations whose objects begin alike, the shorter comes first.
- One object may play several roles in a combination, but an event can't give one role to two of its objects.
- Rules need different names, and those that share an event have to agree on how many objects it has.
- "Can still occur" means only that none of the event's objects is dead. A role that a watcher hasn't met yet can always be filled, since new objects can be allocated.
