# Notes

## Open questions
None.

## Rules that must always hold
1. Each combination of objects is judged by its own events, observed or sent to its rule, since that rule was added or restarted: all of them and no others. So what a rule reports, and in what order, is never changed by a collection, by a reload that keeps it, or by a send to another rule.
2. After a collection, the living objects are exactly those that can be reached from the held ones, so a watcher never keeps one alive. A reload leaves objects, their numbers, holds and links alone.
3. A collection frees every watcher whose routes to a violation all need an event on a dead object, even if its other objects live. It keeps a mark only if events that can still occur could restart that watcher and lead it to a violation.
4. A monitor never mistakes a new object for a dead one, or another monitor's object or event for its own.
5. A call that's refused changes nothing, and nor does a preview.
6. When it's observed, an event that was looked up earlier reaches exactly the rules that have its name now. Its name and number of objects last as long as the monitor.
7. An event, observed or sent, is no slower for watchers that it doesn't affect and whose objects it doesn't name, or for combinations that only other rules watch. It may read again the watchers that it has already split, and may once do work that was put off, such as a send's reading its objects' rows for each rule that shares them. A program that never sends pays nothing for sending, in time or in memory.
8. A reload spends no time on objects or on the kept rules' watchers, except to clear away what dropped rules leave. Their memory can be used again by the end of the next collection, so reloading back and forth never makes a monitor grow or slow down.
9. In every kind of build, a collection's time grows only in proportion to what README.md lists. If all of a roster's plans have died, or all of its duties, and that frees every watcher of a plan with a duty there, its time and memory follow the number of plans and duties, and not their product. That goes for any rule of that shape, where the work was still put off.
10. A program that imports the package can be released, whichever of its calls it makes.

## Other rules
- A needed mark is kept even if it saves no memory. One of two or more objects can take about as much as its watcher did.
- An object dies at the first collection that can't reach it. Until then it can still be used, or held again.
- A forbidden event is reported each time that it happens. To report it once, give it a move to another state too.
- A violation lists only the roles that its watcher has met, and some of those objects may be dead. A role is met in an event that moves the watcher or is forbidden for it.
- Of two violations whose objects begin alike, the shorter comes first.
- One object may play several roles in a combination, but an event can't give one role to two of its objects.
- Rules need different names, and those that share an event have to agree on how many objects it has.
- "Can still occur" means only that none of the event's objects is dead. A role that a watcher hasn't met yet can always be filled, since new objects can be allocated.
- A reload's count of dropped watchers includes those that the next collection would have freed, and no marks.
- If a reload gives several known events a different number of objects, the refusal names the first in the list.
- Listing a move or a forbidden event twice doesn't make a rule differ, so a reload keeps it. Adding or dropping a move from a state to itself restarts a rule, though that move does nothing.
- A rule that's retired and comes back may take more memory than it first did, but at most what it would take alone, however often it's reloaded.
- A rule has an event if it lists it, even with no move on it and nothing forbidden. Sending it that event does nothing, and isn't refused.
