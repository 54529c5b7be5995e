# Notes

## Open questions
1. **Must an event be quick if it has already split every watcher that it affects?** Say `open(gate)` moves a grounded plane to "reported". The first opening splits off a watcher for each grounded plane with that gate. Opening the same gate again changes nothing, but still looks at each grounded plane, which takes 0.5 ms for 40,000. Rule 9 is read as allowing this, since those planes are in a state that the event affects, and each has a watcher or a mark with that gate. Skipping them would take a record of each gate's last opening and of the planes that have moved since.
2. **May an event do work that an earlier one put off?** Changing one plan writes the rows of the duties of all its roster's plans, if issuing those was deferred, and the first search by several objects builds an index of its table. Each is done once, so rule 9 is read as allowing this too. test/airline.stet owes its time and memory to deferring.

## Rules that must always hold
1. Collecting never changes which violations I'm told about, or their order.
2. Each combination of objects is judged by its own events, all of them and no others.
3. A watcher never keeps an object alive: after a collection, the living objects are exactly those that I can reach from the ones I hold.
4. A collection frees every watcher whose routes to a violation all need an event on a dead object, even if its other objects live.
5. A new object is never mistaken for a dead one.
6. A call that's refused changes nothing.
7. A collection keeps a mark only if events that can still occur could restart its watcher and lead it to a violation.
8. A monitor never takes another's object or event for one of its own.
9. An event is no slower for watchers that it doesn't affect and whose objects it doesn't name, or for combinations that only other rules watch.

## Other rules
- Unchanged reports come ahead of freeing memory. So a needed mark is kept, though one of two or more objects takes about as much memory as its watcher did.
- An object dies at the first collection that can't reach it. Until then it can still be used, or held again.
- An event on a collected object is refused, even if every rule ignores that object.
- A forbidden event is reported each time that it happens. To report it once, give it a move to another state too.
- A violation lists only the roles that its watcher has met, and some of those objects may be dead. A role is met in an event that moves the watcher or is forbidden for it.
- Of two violations whose objects begin alike, the shorter comes first.
- One object may play several roles in a combination, but an event can't give one role to two of its objects.
- Rules need different names, and those that share an event have to agree on how many objects it has.
- "Can still occur" means only that none of the event's objects is dead. A role that a watcher hasn't met yet can always be filled, since new objects can be allocated.
