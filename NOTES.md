# Notes

## Open questions
None.

## Rules that must always hold
1. Collecting never changes which violations I'm told about, or their order, wherever the reloads fall.
2. Each combination of objects is judged by its own events, observed or sent to its rule, since that rule was added or restarted: all of them and no others.
3. A watcher never keeps an object alive: after a collection, the living objects are exactly those that I can reach from the ones I hold.
4. A collection frees every watcher whose routes to a violation all need an event on a dead object, even if its other objects live.
5. A new object is never mistaken for a dead one.
6. A call that's refused changes nothing, and nor does a preview.
7. A collection keeps a mark only if events that can still occur could restart its watcher and lead it to a violation.
8. A monitor never takes another's object or event for one of its own.
9. An event, observed or sent, is no slower for watchers that it doesn't affect and whose objects it doesn't name, or for combinations that only other rules watch. It may read again the watchers that it has already split, and may once do work that was put off. That includes a send's reading its objects' rows once for each rule that shares them.
10. A reload never changes what a kept rule reports, and leaves objects, their numbers, holds and links alone.
11. When it's observed, an event that was looked up earlier reaches exactly the rules that have its name now. Its name and number of objects last as long as the monitor.
12. A reload spends no time on objects or on the kept rules' watchers, except to clear away what dropped rules leave.
13. A dropped rule's memory can be used again by the end of the next collection, so reloading back and forth never makes a monitor grow or slow down.
14. An event that's sent to one rule never changes what another rule reports.
15. A rule reports the same whether its events were observed or sent to it, wherever the collections fall.
16. A program that never sends pays nothing for sending, in time or in memory.
17. A program that imports the package can be released, whichever of its calls it makes.
18. In every kind of build, a collection's time grows only in proportion to what README.md lists.
19. If all of a roster's plans have died, or all of its duties, and that frees every watcher of a plan with a duty there, the collection's time and memory follow the number of plans and duties, and not their product. That goes for any rule of that shape, where the work was still put off.

## Other rules
- Unchanged reports come ahead of freeing memory. So a needed mark is kept, though one of two or more objects can take about as much memory as its watcher did.
- An object dies at the first collection that can't reach it. Until then it can still be used, or held again.
- An event on a collected object is refused, even if every rule ignores that object.
- A forbidden event is reported each time that it happens. To report it once, give it a move to another state too.
- A violation lists only the roles that its watcher has met, and some of those objects may be dead. A role is met in an event that moves the watcher or is forbidden for it.
- Of two violations whose objects begin alike, the shorter comes first.
- One object may play several roles in a combination, but an event can't give one role to two of its objects.
- Rules need different names, and those that share an event have to agree on how many objects it has.
- "Can still occur" means only that none of the event's objects is dead. A role that a watcher hasn't met yet can always be filled, since new objects can be allocated.
- A reload's count of dropped watchers covers the retired and the restarted rules. It includes watchers that the next collection would have freed, and no marks.
- If a reload gives several known events a different number of objects, the refusal names the first in the list.
- Listing a move or a forbidden event twice doesn't make a rule differ, so a reload keeps it. Adding or dropping a move from a state to itself restarts a rule, though that move does nothing.
- A rule that's retired and comes back may take more memory than it first did, since it no longer shares rows with older rules. That's at most what it would take alone, however often it's reloaded.
- A rule has an event if it lists it, even with no move on it and nothing forbidden. Sending it that event does nothing, and isn't refused.
