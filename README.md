# watchers
Checks rules such as "never use a crew roster after its flight plan changes", with a small state machine, a *watcher*, for each combination of objects. You give it the rules, the events and the links between your objects. When you ask it to collect, it traces that heap, and frees each watcher whose every route to a violation needs an event on a dead object, even if its other objects live. A watcher keeps nothing alive, and collecting never changes which violations are reported, or their order.

Add it to a program with `stet add DIR ops/watchers`, where DIR is this folder. Then write `may use Random` below its entry in the program's package.stet, since each monitor draws a random identity. Your program's first `stet release` takes a minute or two, since it proves the package's claims again.

```stet
import ops/watchers { EventRoles, Forbidden, Monitor, Move, Rule }

fn main() {
  rule = Rule {
    name: "stale roster",
    roles: ["plan", "roster"],
    events: [
      EventRoles { name: "assign", roles: ["plan", "roster"] },
      EventRoles { name: "change", roles: ["plan"] },
      EventRoles { name: "use", roles: ["roster"] },
    ],
    start: "unassigned",
    moves: [
      Move { from: "unassigned", on: "assign", to: "current" },
      Move { from: "current", on: "change", to: "stale" },
    ],
    forbidden: [Forbidden { state: "stale", on: "use" }],
  }

  var monitor = Monitor.new([rule])
  (assign, change, use) = (monitor.event("assign"), monitor.event("change"), monitor.event("use"))
  (monday, tuesday, roster) = (monitor.allocate(), monitor.allocate(), monitor.allocate())
  for plan in [monday, tuesday] { _ = monitor.observe(assign, [plan, roster]) }
  _ = monitor.observe(change, [tuesday])

  // Monday's plan can never change now, so its watcher goes. Tuesday's still has a future.
  monitor.release(monday)
  monitor.release(tuesday)
  Console.print("freed {monitor.collect().watchers} of 2 watchers")

  for violation in monitor.observe(use, [roster]) { Console.print("{violation}") }
}
```
```text
freed 1 of 2 watchers
stale roster: [#1, #2]
```
There's a longer example in demo/: `stet build demo/main.stet -o tmp/demo && tmp/demo`.

## Rules
Every combination of objects for a rule's roles begins in the start state. An event applies to each combination that has the event's objects in those roles. It's a violation if it's forbidden in that combination's state, and then it takes its move, if it has one.
- The state machine can have loops, branches and any number of states. An event may involve any of the roles or none, and the role `"_"` ignores an object. Rules share an event by using the same name.
- A rule has up to eight roles, **listed in the order that events introduce them**. No one event has to have them all: `assign(plan, roster)` and then `issue(roster, duty)` make a watcher of all three.
- **So some rules can't be written,** such as "no flight unless the pilot is an instructor or the plane is a trainer". "A pilot and a plane are assigned, in either order" takes a rule for each order, and both may then report the same pair.
- `Monitor.new` refuses a rule that can meet its roles out of order, has two moves for one state and event, or has a name that's unknown or a state that can't be reached.

## Calls
| Call | What it does |
|-|-|
| `event(name)` | Looks up an event. Do this once. |
| `observe(event, objects)` | Returns the event's violations, in the order of the rules and then of the objects' numbers. |
| `send(rule, event, objects)` | Gives the event to just the rule with that name, and returns its violations. |
| `allocate()` | Returns a new Object, which is held once. Its `number` counts up from 0, and is never reused. |
| `hold(object)`, `release(object)` | Adds or removes a root. They're counted. |
| `link(from, to)`, `unlink(from, to)` | Adds or removes a reference. They're counted too. |
| `collect()` | Frees the objects that can't be reached and the watchers with no future, and says how many. |
| `reload(rules)`, `preview(rules)` | Replaces the rules, or says what that would do. |
| `is_alive(object)` | Says whether an object is this monitor's, and is still uncollected. |
| `object_count()`, `watcher_count()`, `mark_count()` | Say what the monitor is keeping. |

Nothing is collected until you call `collect`. **By then, hold or link every object that you'll use again,** since a call on a collected object fails.

If a later event could wrongly start a freed watcher again, as for a live plane that's certified for good, the watcher leaves a *mark*. That gets no events, and goes at the first collection after which no events could restart it and lead it to a violation, as when the plane dies. The rule above never needs one.

## Reloading
To change the rules of a running monitor, give `reload` the whole list that you now want, which may be empty. This carries on from the example above:
```stet
  used_twice = Rule {
    name: "used twice",
    roles: ["roster"],
    events: [EventRoles { name: "use", roles: ["roster"] }],
    start: "fresh",
    moves: [Move { from: "fresh", on: "use", to: "used" }],
    forbidden: [Forbidden { state: "used", on: "use" }],
  }

  // A slip in a rule's text would restart it, so look first.
  if not monitor.preview([used_twice, rule]).restarted.is_empty() { return }
  account = monitor.reload([used_twice, rule])
  Console.print("kept {account.kept}, added {account.added}")

  // The new rule doesn't know that the roster has been used already.
  for _ in 0..2 { Console.print("{monitor.observe(use, [roster])}") }
```
```text
kept ["stale roster"], added ["used twice"]
[stale roster: [#1, #2]]
[used twice: [#2], stale roster: [#1, #2]]
```
Rules are matched by name. The Account lists the names under these four fields, with the retired in the old list's order and the others in the new one's. Its `dropped_watchers` counts those of the restarted and the retired.

| A rule is | If | And then |
|-|-|-|
| `kept` | Its roles, in order, and its start, events, moves and forbidden events are as before. The last three may be listed in any order. | It goes on with all its watchers and marks. |
| `added` | Its name is new. | Every combination begins in its start state, old objects included. |
| `restarted` | It differs in any other way, even in a state's name. | It's retired, and added again. |
| `retired` | It's no longer listed. | It reports nothing more, and its watchers and marks leave the counts at once. |

- **An added or restarted rule knows nothing of earlier events,** and nor does a retired one that comes back. So it can miss a violation, such as a roster that was already stale, or report a false one, such as a departure whose plan was filed before the reload. You can [catch it up](#catching-up) from your own records.
- Violations come in the order of the new list. Objects, holds and links are untouched, and nothing is collected.
- When it's observed, an Event that you looked up earlier reaches exactly the rules that have its name now. If none does, you can still look it up and observe it, and it reports nothing.
- A reload is all or nothing. It's refused with an InvalidRule wherever `Monitor.new` would be. Failing that, it's refused with the Flaw `changed_object_count` if it gives another number of objects to any event that the monitor has ever had. `preview` gives the same account or refusal, and changes nothing.

## Catching up
If you observed old events again for a new rule's sake, the other rules would hear them twice. `send` them to it instead, oldest first, before you observe any more of its events. This carries on from above:
```stet
  // Your own records say that only one of these plans has been filed.
  (wednesday, thursday) = (monitor.allocate(), monitor.allocate())
  filings = [wednesday]

  unfiled = Rule {
    name: "unfiled",
    roles: ["plan"],
    events: ["file", "depart"].map(name => EventRoles { name, roles: ["plan"] }),
    start: "draft",
    moves: [Move { from: "draft", on: "file", to: "filed" }],
    forbidden: [Forbidden { state: "draft", on: "depart" }],
  }

  changes = monitor.reload([used_twice, rule, unfiled])
  (file, depart) = (monitor.event("file"), monitor.event("depart"))

  // A kept rule has had these events already, and one on a collected plan would be refused.
  if not changes.kept.has("unfiled") {
    for plan in filings {
      if monitor.is_alive(plan) { _ = monitor.send("unfiled", file, [plan]) }
    }
  }

  for plan in [wednesday, thursday] { Console.print("{monitor.observe(depart, [plan])}") }
```
```text
[]
[unfiled: [#4]]
```
- The rule takes a sent event just as if it had been observed now, and `send` returns that rule's violations. No other rule hears it, even one that has the same event.
- You can send to any running rule at any time, among ordinary events. The name means the rule that's running under it now.
- A send is refused for any reason that observing the event would be, in the same words. Failing that, it's refused with UnknownRule if no running rule has the name, and then with EventNotInRule if that rule doesn't list the event.
- **An event on a collected object can't be made up for.** So a rule that has caught up can still miss a violation, such as a roster whose plan changed and was then collected. It can also report a false one. If the event is `file(plan, _)`, and the form that it ignores has been collected, sending the filing is refused, and the filed plan's departure is then reported.
- **A send may give any living object in place of one that the rule ignores.** So send that filing with the plan itself in the form's place.

## Several monitors
An Object or an Event belongs to the monitor that made it, and Objects of two monitors are never equal. Any other monitor refuses it with the Misuse `foreign_object` or `foreign_event`, ahead of any other reason, even if it has the same rules. If a call has both, it names the event.
- **A copy of a monitor counts as the same monitor.** It takes the original's Objects and Events, and then each goes its own way. Neither can tell the objects that the other allocates later from its own, so don't pass those between them.
- **If copies are reloaded separately, only pass between them the Events whose names the monitor had when it was copied.** Look any other up in the copy that's to observe it, or that copy may take it for a different event, or panic.
- **Monitors are told apart by 32 random bits.** So for any two, there's one chance in 4.3 billion that they count as the same. Then each may take the other's Objects and Events for different ones, or panic. The same goes for two monitors that a test gives the same fake random numbers.

## How it works
| File | Its job |
|-|-|
| rules.stet | Checks a rule, and numbers its states |
| futures.stet | Prepares the rule's tables, which say for each state and set of dead roles whether a violation can still be reached, and whether a freed watcher could be started again |
| program.stet | Works out in advance which watchers each event can affect, and which shortcuts it can take |
| heap.stet, links.stet, tracing.stet | Keep the objects and links as bits, in blocks of 64 slots, and find the objects that can be reached |
| pool.stet and its parts | Make one rule's watchers as events need them, and free them with one look in the table each |
| singles.stet, level.stet, states.stet | Keep a rule's states and marks |
| combinations.stet, rows.stet, hash_index.stet, chains.stet, slot_map.stet | Keep the watchers' objects in rows, chained from each object's slot |
| pools.stet and its parts | Let rules that start the same watchers share their rows, and clear away what dropped rules leave |
| reloading.stet | Matches a new list of rules with the running ones |
| sending.stet | Gives an event to one rule alone |
| own_rows.stet | Lists a rule's own rows for an object, once it has rows that only other rules watch |
| alerts.stet | Lists the few watchers that an event such as `use` can affect, so that most events only read a bit |
| rolls.stet | Lists by state the watchers that an event such as a clock's tick can affect, though it has none of their objects |
| deferred.stet | Keeps watchers that split off together, a *family*, as one note, until something could tell them apart |
| family_marks.stet | Keeps the marks that a whole family leaves, with no row for each |
| history.stet | For proofs: what a rule means, in terms of one combination's events |
| lineage.stet, fidelity.stet, proofs/ | For proofs: what watchers and marks stand for, and why the code keeps to that |

`stet doc FILE --code` prints a file without its proofs.

## Speed
- An event takes time for each of its own rules' watchers that has its objects, or for none if a bit shows that it does nothing. It isn't slowed by combinations that only other rules watch.
- Rules share the memory for their combinations if the same events start their watchers straight from the start state, as `assign` does above. Watchers that split off later take their own, and so do those that an event finds by several of their objects but not all. A rule that's added or restarted only shares with others from the same reload.
- If an event can affect watchers that haven't met some of its roles, it finds them by the roles that they have met. If they've met none, as with a clock's tick or an event that brings in a new role alone, it reads only those in a state where it has a move or is forbidden. That holds for any number of roles and states. If it brings in the same objects as before, it reads those watchers again, though they've already split.
- A collection takes time for each block of 64 slots, once for the heap and again for each rule, and for each block of 64 rows. It takes time for each block that an object links to, each link that's repeated or leads to an object with links of its own, each watcher that names a dead object or has run out of future, and each mark of two or more objects. It doesn't look at the other watchers, unless many are being freed. Once for each object, it may also read that object's rows, if it frees one rule's watchers there and keeps another's. A build with `--dev` or `--min` is only slower by a steady factor.
- **Each rule takes time and memory for the whole heap,** however few its watchers are. These figures are for 10 million objects, and two-role rules that share no rows:
  - With one watcher each on the newest objects, one rule's program takes 18 MB, and a hundred rules' takes 1.2 GB. That's about 6 MB for each role of each rule, and 6 MB more once a rule's watchers are on alert, as a stale roster's are.
  - With no watchers at all, a collection that finds dead objects all over the heap takes 2 to 4 ms for one rule, and 0.3 to 0.6 s for a thousand.
- A reload takes time for the text of the rules, for each event that the monitor has ever had, and to free what the dropped rules had. If one of those shared its rows with a kept rule, the next collection reads that table once, and frees the rows that no rule watches. That collection also frees the slots of dead objects that only dropped rules named.
- A send takes time as its event would for that one rule, but without the shortcuts, and to find the rule among those that have the event. If it starts a watcher in rows that are shared, the other rules that share them list their own rows for each of its objects that has more than one. That reads the object's rows once for each such rule, and the lists take memory while the object lives.
- Some work is only put off. The first search by several objects may build an index of its table. An event or a collection may have to write the rows of a whole family, such as all of a roster's plans with all of its duties, and the first duty to die before its roster has every family indexed. Each is done once.
- **Work that's put off takes memory as well as time,** about 80 bytes for each watcher whose row is written. Say that 10,000 rosters have 50 plans and 50 duties each, under a rule that watches each plan with each duty. Those 25 million watchers take under 35 MB. Changing one plan on each roster writes them all, which takes about 8 s and 2 GB. So does collecting just one plan or one duty of each.
- A collection that frees all of a family's watchers, as when all of the plans or all of the duties have died, takes time and memory for the plans and the duties, and not for their product. For those rosters, that's about 25 ms and under 10 MB more. If the watchers leave marks, those too only take time and memory for each plan and each duty.

test/airline.stet runs 60 days of an airline under three rules, with 8 million events, a collection each day, and 1.5 million objects and 4.4 million watchers alive. On one core that takes about 0.65 s and peaks at 88 MB. About half of the time and two fifths of the memory are the caller's own. To measure it yourself: `stet build test/airline.stet -o tmp/airline && tmp/airline`. test/millions.stet and test/unusual.stet time other loads. test/costs.stet checks, for many shapes of rule, that an event isn't slowed by watchers that it leaves alone or by another rule's combinations, whether it's observed or sent, that bystanders don't slow a collection, and that preparing a rule takes time in proportion to its states. test/reloading.stet checks that a reload isn't slowed by the kept rules' watchers, that one rule's catching up doesn't slow another, and that dropped rules leave nothing behind, even after 20,000 reloads. test/families.stet checks the cost of freeing whole families, and test/growth.stet that collections grow in proportion to the heap. test/builds.sh runs that one again with `--dev` and with `--min`.

## What's proved
These hold for any rules that a monitor accepts and any sequence of calls, as long as no call panics and you pass no Events between [copies of a monitor](#several-monitors). The claims are on the methods in watchers.stet, reloading.stet and sending.stet.

- **Collecting never changes what's reported, or its order.** Each combination is judged by just its own events, observed or sent, since its rule was added or restarted. Each violation is returned once, in the order of the rules and then of the objects' numbers. history.stet defines the violations, and never mentions a collection.
- **After a collection, the living objects are exactly those that can be reached** from the held ones. Holds and links are counted exactly, and no event changes them, so a watcher keeps nothing alive.
- **After a collection, every watcher that's left could still reach a violation,** by events that involve none of its dead objects.
- **A new object is never mistaken for a dead one.** It has a new number, and takes over no watcher or mark.
- **Another monitor's Object or Event is refused as such,** whatever else is wrong with the call, and `is_alive` is false of that Object. This needs the two monitors to have different identities, which [a copy doesn't](#several-monitors).
- **A reload never changes what a kept rule reports.** The rules become just the listed ones, in order. Each that was running unchanged keeps its watchers, marks and past events, and every other starts with none. Objects, holds and links are untouched.
- **An observed Event reaches exactly the rules that have its name now,** and its name and number of objects never change.
- **A rule reports the same whether its events were observed or sent to it,** both at the time and later.
- **A send never changes what another rule reports.** Every other rule keeps its watchers, marks and past events.
- **A call that's refused changes nothing,** and nor does `preview`.
- **A valid call isn't refused.** `observe`, `hold`, `release`, `link` and `unlink` are refused only for another monitor's object or event, a dead object, the wrong number of objects, or a hold or link that isn't there. `send` is refused whenever `observe` would be, and otherwise only with UnknownRule if no running rule has the name, or with EventNotInRule if that rule doesn't list the event.

The proofs are of the code that runs, so they cover the tables, marks, shared rows and shortcuts in [How it works](#how-it-works).

### Where the proofs stop
- **Reading your rules is only tested.** The proofs start once each Rule has been turned into a state machine. So they don't show that the machine has the moves, forbidden events and roles that you wrote, that `Monitor.new` starts just the rules that you listed, or that the right lists of rules are refused. Nor do they show that `event` finds every name that a rule has.
- **A refusal's words are only tested,** and so is which reason it gives, where the list above doesn't say.
- **That two monitors draw different identities is only tested.**
- **The counts are only tested:** `watcher_count`, `mark_count`, what `collect` returns, and the account from `reload` or `preview`.
- **Time and memory are only tested.** That includes dropping a mark once it's no longer needed, and reusing the memory of freed watchers, dead objects and dropped rules.
- **They don't rule out a panic or an endless loop.** Indexes, sums and a few facts about the package's own tables are checked at run time where they aren't proved. The package panics at about 2^32 objects, links between objects that have links, or rows in one table of watchers.

### What's tested
The tests run random rules and histories through the package, and compare it with two models that run every combination of objects, free nothing, and share only the rules' data types with it. They expect the same violations in the same order, and exactly the right number of watchers after each collection.
- tests/model.tests lists every combination of seven objects and three roles, and is compared with monitors that collect at different times.
- tests/large_model.tests takes hundreds of objects and up to eight roles. It follows a history until it has met about 2,000 combinations.
- tests/plain.tests is the package's design with no indexes, alerts or shortcuts. It follows those long histories to their end, and checks the slots too. It decides which marks are needed by its own search of each rule's moves, and expects exactly that many.
- tests/long_histories.tests also gives two monitors each other's objects and events all through their histories.
- It has histories too in which all of a roster's plans or duties die together.
- The two models and the plain version are also reloaded at random points, with rules kept, added, restarted, retired and reordered. The plain version expects the same account.
- Some of those histories also send events to single rules. In tests/collection.tests, monitors send an event to each rule in turn where the model observes it.

test/importer.sh checks that a program which imports the package is warned of no unproved guard in it. Those warnings cover only the calls that are inlined into the program, and `stet add` still counts the package's other guards. slow/releases.sh releases the examples above in such a program, and 24 more programs that make different calls. Run it after changing a proof, since an importer's release is stricter than the package's own, and doesn't get proofs/found/.
