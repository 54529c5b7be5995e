# watchers
Checks rules such as "never use a crew roster after its flight plan changes", with a small state machine, a *watcher*, for each combination of objects. You give it the rules, the events and the links between your objects. When you ask it to collect, it traces that heap, and frees each watcher whose every route to a violation needs an event on a dead object, even if its other objects live. A watcher keeps nothing alive, and collecting never changes which violations are reported, or their order.

Add it to a program with `stet add DIR ops/watchers`, where DIR is this folder.

```stet
import ops/watchers { EventRoles, Forbidden, Monitor, Move, Rule }

fn main() {
  rule = Rule {
    name: "stale roster",
    roles: ["plan", "roster"],
    events: [
      EventRoles { name: "assign", roles: ["plan", "roster"] },
      EventRoles { name: "change", roles: ["plan"] },
      EventRoles { name: "use", roles: ["roster"] },
    ],
    start: "unassigned",
    moves: [
      Move { from: "unassigned", on: "assign", to: "current" },
      Move { from: "current", on: "change", to: "stale" },
    ],
    forbidden: [Forbidden { state: "stale", on: "use" }],
  }

  var monitor = Monitor.new([rule])
  (assign, change, use) = (monitor.event("assign"), monitor.event("change"), monitor.event("use"))
  (monday, tuesday, roster) = (monitor.allocate(), monitor.allocate(), monitor.allocate())
  for plan in [monday, tuesday] { _ = monitor.observe(assign, [plan, roster]) }
  _ = monitor.observe(change, [tuesday])

  // Monday's plan can never change now, so its watcher goes. Tuesday's still has a future.
  monitor.release(monday)
  monitor.release(tuesday)
  Console.print("freed {monitor.collect().watchers} of 2 watchers")

  for violation in monitor.observe(use, [roster]) { Console.print("{violation}") }
}
```
```text
freed 1 of 2 watchers
stale roster: [#1, #2]
```
There's a longer example in demo/: `stet build demo/main.stet -o tmp/demo && tmp/demo`.

## Rules
Every combination of objects for a rule's roles begins in the start state. An event applies to each combination that has the event's objects in those roles. It's a violation if it's forbidden in that combination's state, and then it takes its move, if it has one.
- Any state machine will do, with loops and branches. An event may involve any of the roles or none, and the role `"_"` ignores an object. Rules share an event by using the same name.
- A rule has up to eight roles, **listed in the order that events introduce them**. No one event has to have them all: `assign(plan, roster)` and then `issue(roster, duty)` make a watcher of all three.
- `Monitor.new` refuses a rule that can meet its roles out of order, has two moves for one state and event, or has a name that's unknown or a state that can't be reached.

## Calls
| Call | What it does |
|-|-|
| `event(name)` | Looks up an event. Do this once. |
| `observe(event, objects)` | Returns the event's violations, in the order of the rules and then of the objects' numbers. |
| `allocate()` | Returns a new Object, which is held once. Its `number` counts up from 0, and is never reused. |
| `hold(object)`, `release(object)` | Adds or removes a root. They're counted. |
| `link(from, to)`, `unlink(from, to)` | Adds or removes a reference. They're counted too. |
| `collect()` | Frees the objects that can't be reached and the watchers with no future, and says how many. |
| `is_alive(object)` | Says whether an object is still uncollected. |
| `object_count()`, `watcher_count()`, `mark_count()` | Say what the monitor is keeping. |

Nothing is collected until you call `collect`. **By then, hold or link every object that you'll use again,** since a call on a collected object fails. Use Objects and Events only with the monitor that made them.

If a later event could wrongly start a freed watcher again, as for a live plane that's certified for good, the watcher leaves a *mark*. That gets no events, and goes once the objects that could restart it die. The rule above never needs one.

## How it works
| File | Its job |
|-|-|
| rules.stet | Checks a rule, and numbers its states |
| futures.stet | Prepares the rule's table, which says for each state and set of dead roles whether a violation can still be reached |
| program.stet | Works out in advance which watchers each event can affect, and which shortcuts it can take |
| heap.stet, links.stet, tracing.stet | Keep the objects and links as bits, in blocks of 64 slots, and find the objects that can be reached |
| pool.stet and its parts | Make one rule's watchers as events need them, and free them with one look in the table each |
| singles.stet, level.stet, states.stet | Keep a rule's states and marks |
| combinations.stet, slot_map.stet | Keep the watchers' objects in rows, chained from each object's slot |
| pools.stet | Lets rules that watch the same combinations share their rows |
| alerts.stet | Lists the few watchers that an event such as `use` can affect, so that most events only read a bit |
| deferred.stet | Keeps watchers that split off together as one note, until something could tell them apart |

## Speed
An event takes time for each watcher that has its objects, or for none if a bit shows that it does nothing. Rules that start their watchers by the same events share rows, so an event may pass over the other rules' too. A collection takes time for each block of 64 slots, each block that an object links to, each watcher that names a dead object or has run out of future, and each mark of two or more objects. It doesn't look at the other watchers, unless many are being freed.

test/airline.stet runs 60 days of an airline under three rules, with 8 million events, a collection each day, and 1.5 million objects and 4.4 million watchers alive. On one core that takes about 0.6 s and peaks at 78 MB. About half of the time and a third of the memory are the caller's own. To measure it yourself: `stet build test/airline.stet -o tmp/airline && tmp/airline`. test/millions.stet and test/unusual.stet time other loads.

## What's proved
- A rule's table is exact. For every state of the rule's machine and every set of dead roles, it says that there's a future if, and only if, some sequence of events that involves no dead role reaches a violation.
- The search in a trace is exact. Given some roots and links, it finds every object that can be reached, and no other. It's only given the objects that have links. Picking those out, and adding the other objects that are held or that they link to, is only tested.

The rest is only tested: turning a rule into its machine, keeping the holds and links, applying events, and using the table to free watchers. That includes the promise that collection never changes the reports. The tests compare the package, on random rules and histories, with a plain model that runs every combination of objects and frees nothing. They expect the same violations in the same order however often it collects, and exactly the right living objects and number of watchers afterward. On longer histories, with hundreds of objects, they compare every answer with a plain version that has no indexes, alerts or shortcuts.

Indexes and sums are checked at run time where they aren't proved. The package panics at about 2^32 objects, links between objects that have links, or rows in one table of watchers.
