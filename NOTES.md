# Notes

## Open questions
1. **Does listing a move twice make a rule differ?** It's read as no: the rule has the same moves, so a reload keeps it, and likewise for a forbidden event. Adding or dropping a move from a state to itself does restart a rule, though that move does nothing.
2. **May a rule that's retired and comes back take more memory than it first did?** Rules that start together can share the rows of their combinations. One that's added or restarted later takes its own, since it would otherwise have to pass over the older rule's rows, against rule 9. That costs at most what the rule would take alone, and no more however often it's reloaded, so rule 13 is read as allowing it.

## Rules that must always hold
1. Collecting never changes which violations I'm told about, or their order, wherever the reloads fall.
2. Each combination of objects is judged by its own events since its rule was added or restarted, all of them and no others.
3. A watcher never keeps an object alive: after a collection, the living objects are exactly those that I can reach from the ones I hold.
4. A collection frees every watcher whose routes to a violation all need an event on a dead object, even if its other objects live.
5. A new object is never mistaken for a dead one.
6. A call that's refused changes nothing, and nor does a preview.
7. A collection keeps a mark only if events that can still occur could restart its watcher and lead it to a violation.
8. A monitor never takes another's object or event for one of its own.
9. An event is no slower for watchers that it doesn't affect and whose objects it doesn't name, or for combinations that only other rules watch. It may read again the watchers that it has already split, and may once do work that was put off.
10. A reload never changes what a kept rule reports, and leaves objects, their numbers, holds and links alone.
11. An event that was looked up earlier reaches exactly the rules that have its name now. Its name and number of objects last as long as the monitor.
12. A reload spends no time on objects or on the kept rules' watchers, except to clear away what dropped rules leave.
13. A dropped rule's memory can be used again by the end of the next collection, so reloading back and forth never makes a monitor grow or slow down.

## Other rules
- Unchanged reports come ahead of freeing memory. So a needed mark is kept, though one of two or more objects takes about as much memory as its watcher did.
- An object dies at the first collection that can't reach it. Until then it can still be used, or held again.
- An event on a collected object is refused, even if every rule ignores that object.
- A forbidden event is reported each time that it happens. To report it once, give it a move to another state too.
- A violation lists only the roles that its watcher has met, and some of those objects may be dead. A role is met in an event that moves the watcher or is forbidden for it.
- Of two violations whose objects begin alike, the shorter comes first.
- One object may play several roles in a combination, but an event can't give one role to two of its objects.
- Rules need different names, and those that share an event have to agree on how many objects it has.
- "Can still occur" means only that none of the event's objects is dead. A role that a watcher hasn't met yet can always be filled, since new objects can be allocated.
- A reload's count of dropped watchers covers the retired and the restarted rules. It includes watchers that the next collection would have freed, and no marks.
- If a reload gives several known events a different number of objects, the refusal names the first in the list.
