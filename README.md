# watchers
This Stet package checks rules about a program's objects, such as "never use a crew roster after its flight plan changes". It keeps a small state machine, a *watcher*, for each combination of objects, and reports each event that breaks a rule.

A busy program piles up millions of watchers, so the package also collects them. It frees each watcher whose every route to a violation needs an event on a dead object, even if its other objects live. A watcher keeps no object alive, and collecting never changes which violations are reported, or their order.

## Getting started
Run these commands in an empty folder, where DIR is the path of this package. The last one lets the package use random numbers, since each monitor draws a random identity.
```sh
stet new . tool empty
stet add DIR ops/watchers
echo '  may use Random' >>package.stet
```
Put this in src/main.stet, and run it with `stet run`. It gives a *monitor* one rule, tells it about some objects and events, and collects.
```stet
import ops/watchers { EventRoles, Forbidden, Monitor, Move, Rule }

fn main() {
  rule = Rule {
    name: "stale roster",
    roles: ["plan", "roster"],
    events: [
      EventRoles { name: "assign", roles: ["plan", "roster"] },
      EventRoles { name: "change", roles: ["plan"] },
      EventRoles { name: "use", roles: ["roster"] },
    ],
    start: "unassigned",
    moves: [
      Move { from: "unassigned", on: "assign", to: "current" },
      Move { from: "current", on: "change", to: "stale" },
    ],
    forbidden: [Forbidden { state: "stale", on: "use" }],
  }

  var monitor = Monitor.new([rule])
  (assign, change, use) = (monitor.event("assign"), monitor.event("change"), monitor.event("use"))
  (monday, tuesday, roster) = (monitor.allocate(), monitor.allocate(), monitor.allocate())
  for plan in [monday, tuesday] { _ = monitor.observe(assign, [plan, roster]) }
  _ = monitor.observe(change, [tuesday])

  // Monday's plan can never change now, so its watcher goes. Tuesday's still has a future.
  monitor.release(monday)
  monitor.release(tuesday)
  Console.print("freed {monitor.collect().watchers} of 2 watchers")

  for violation in monitor.observe(use, [roster]) { Console.print("{violation}") }
}
```
```text
freed 1 of 2 watchers
stale roster: [#1, #2]
```
**Before you collect, hold or link every object that you'll use again,** since a call on a collected object fails. Nothing is collected until you call `collect`.

Your program's first `stet release` takes a minute or two, since it proves the package's claims again. This folder has a longer example, which `stet run demo/main.stet` runs.

| Call | What it does |
|-|-|
| `event(name)` | Looks up an event. Do this once. |
| `observe(event, objects)` | Returns the event's violations, in the order of the rules and then of the objects' numbers. |
| `send(rule, event, objects)` | Gives the event to just the rule with that name, and returns its violations. |
| `allocate()` | Returns a new Object, which is held once. Its `number` counts up from 0, and is never reused. |
| `hold(object)`, `release(object)` | Adds or removes a root. They're counted. |
| `link(from, to)`, `unlink(from, to)` | Adds or removes a reference. They're counted too. |
| `collect()` | Frees the objects that can't be reached and the watchers with no future, and says how many. |
| `reload(rules)`, `preview(rules)` | Replaces the rules, or says what that would do. |
| `is_alive(object)` | Says whether an object is this monitor's, and is still uncollected. |
| `object_count()`, `watcher_count()`, `mark_count()` | Say what the monitor is keeping. |

If a later event could wrongly start a freed watcher again, as for a live plane that's certified for good, the watcher leaves a *mark*. A mark gets no events. It goes at the first collection after which no events could restart the watcher and lead it to a violation, as when the plane dies. The rule above never needs one.

## What's proved
These hold for any rules that a monitor accepts and any sequence of calls, as long as no call panics and you pass no Events between [copies of a monitor](#several-monitors). The proofs are of the code that runs, with all of its shortcuts.

- **Collecting never changes what's reported, or its order.** Each combination is judged by just its own events, observed or sent, since its rule was added or restarted. Each violation is returned once, in the order of the rules and then of the objects' numbers.
- **After a collection, the living objects are exactly those that can be reached** from the held ones. Holds and links are counted exactly, and no event changes them, so a watcher keeps nothing alive.
- **After a collection, every watcher that's left could still reach a violation,** by events that involve none of its dead objects.
- **A new object is never mistaken for a dead one.** It has a new number, and takes over no watcher or mark.
- **Another monitor's Object or Event is refused as such,** whatever else is wrong with the call, and `is_alive` is false of that Object. This needs the two monitors to have different identities, which [a copy doesn't](#several-monitors).
- **A reload never changes what a kept rule reports.** The rules become just the listed ones, in order. Each that was running unchanged keeps its watchers, marks and past events, and every other starts with none. Objects, holds and links are untouched.
- **An observed Event reaches exactly the rules that have its name now,** and its name and number of objects never change.
- **A rule reports the same whether its events were observed or sent to it,** both at the time and later.
- **A send never changes what another rule reports.** Every other rule keeps its watchers, marks and past events.
- **A call that's refused changes nothing,** and nor does `preview`.
- **A valid call isn't refused.** `observe`, `hold`, `release`, `link` and `unlink` are refused only for another monitor's object or event, a dead object, the wrong number of objects, or a hold or link that isn't there. `send` is refused whenever `observe` would be, and otherwise only with UnknownRule if no running rule has the name, or with EventNotInRule if that rule doesn't list the event.

**The proofs don't rule out a panic or an endless loop.** Indexes, sums and a few facts about the package's own tables are checked at run time where they aren't proved. The package panics at about 2^32 objects, links between objects that have links, or combinations that one rule keeps, counting any that it shares.

## What's only tested
- **Reading your rules is only tested.** The proofs start once each Rule has been turned into a state machine. So they don't show that the machine has the moves, forbidden events and roles that you wrote, that `Monitor.new` starts just the rules that you listed, or that the right lists of rules are refused. Nor do they show that `event` finds every name that a rule has.
- **A refusal's words are only tested,** and so is which reason it gives, where the list above doesn't say.
- **That two monitors draw different identities is only tested.**
- **The counts are only tested.** Those are `watcher_count`, `mark_count`, what `collect` returns, and the account from `reload` or `preview`.
- **Time and memory are only tested.** That includes dropping a mark once it's no longer needed, and reusing the memory of freed watchers, dead objects and dropped rules.
- **That a program which imports the package can be released is only tested.** Such a program is warned of no unproved guard in the package. Those warnings cover only the calls that are inlined into it, and `stet add` still counts the package's other guards.

The tests run random rules and histories through the package, and through simple models of it. They expect the same violations in the same order, and exactly the right numbers of watchers and marks.

## Writing rules
Every combination of objects for a rule's roles begins in the start state. An event applies to each combination that has the event's objects in those roles. It's a violation if it's forbidden in that combination's state, and then it takes its move, if it has one.
- The state machine can have loops, branches and any number of states. An event may involve any of the roles or none, and the role `"_"` ignores an object. Rules share an event by using the same name.
- A rule has up to eight roles, **listed in the order that events introduce them**. No one event has to have them all: `assign(plan, roster)` and then `issue(roster, duty)` make a watcher of all three.
- **So some rules can't be written,** such as "no flight unless the pilot is an instructor or the plane is a trainer". "A pilot and a plane are assigned, in either order" takes a rule for each order, and both may then report the same pair.
- `Monitor.new` refuses a rule that can meet its roles out of order, has two moves for one state and event, or has a name that's unknown or a state that can't be reached.

## Reloading
To change the rules of a running monitor, give `reload` the whole list that you now want, which may be empty. This carries on from the example above:
```stet
  used_twice = Rule {
    name: "used twice",
    roles: ["roster"],
    events: [EventRoles { name: "use", roles: ["roster"] }],
    start: "fresh",
    moves: [Move { from: "fresh", on: "use", to: "used" }],
    forbidden: [Forbidden { state: "used", on: "use" }],
  }

  // A slip in a rule's text would restart it, so look first.
  if not monitor.preview([used_twice, rule]).restarted.is_empty() { return }
  account = monitor.reload([used_twice, rule])
  Console.print("kept {account.kept}, added {account.added}")

  // The new rule doesn't know that the roster has been used already.
  for _ in 0..2 { Console.print("{monitor.observe(use, [roster])}") }
```
```text
kept ["stale roster"], added ["used twice"]
[stale roster: [#1, #2]]
[used twice: [#2], stale roster: [#1, #2]]
```
Rules are matched by name. The Account lists the names under these four fields, with the retired in the old list's order and the others in the new one's. Its `dropped_watchers` counts those of the restarted and the retired.

| A rule is | If | And then |
|-|-|-|
| `kept` | Its roles, in order, and its start, events, moves and forbidden events are as before. The last three may be listed in any order. | It goes on with all its watchers and marks. |
| `added` | Its name is new. | Every combination begins in its start state, old objects included. |
| `restarted` | It differs in any other way, even in a state's name. | It's retired, and added again. |
| `retired` | It's no longer listed. | It reports nothing more, and its watchers and marks leave the counts at once. |

- **An added or restarted rule knows nothing of earlier events,** and nor does a retired one that comes back. So it can miss a violation, such as a roster that was already stale, or report a false one, such as a departure whose plan was filed before the reload. You can [catch it up](#catching-up) from your own records.
- Violations come in the order of the new list. Objects, holds and links are untouched, and nothing is collected.
- When it's observed, an Event that you looked up earlier reaches exactly the rules that have its name now. If none does, you can still look it up and observe it, and it reports nothing.
- A reload is all or nothing. It's refused with an InvalidRule wherever `Monitor.new` would be. Failing that, it's refused with the Flaw `changed_object_count` if it gives another number of objects to any event that the monitor has ever had. `preview` gives the same account or refusal, and changes nothing.

## Catching up
If you observed old events again for a new rule's sake, the other rules would hear them twice. `send` them to it instead, oldest first, before you observe any more of its events. This carries on from above:
```stet
  // Your own records say that only one of these plans has been filed.
  (wednesday, thursday) = (monitor.allocate(), monitor.allocate())
  filings = [wednesday]

  unfiled = Rule {
    name: "unfiled",
    roles: ["plan"],
    events: ["file", "depart"].map(name => EventRoles { name, roles: ["plan"] }),
    start: "draft",
    moves: [Move { from: "draft", on: "file", to: "filed" }],
    forbidden: [Forbidden { state: "draft", on: "depart" }],
  }

  changes = monitor.reload([used_twice, rule, unfiled])
  (file, depart) = (monitor.event("file"), monitor.event("depart"))

  // A kept rule has had these events already, and one on a collected plan would be refused.
  if not changes.kept.has("unfiled") {
    for plan in filings {
      if monitor.is_alive(plan) { _ = monitor.send("unfiled", file, [plan]) }
    }
  }

  for plan in [wednesday, thursday] { Console.print("{monitor.observe(depart, [plan])}") }
```
```text
[]
[unfiled: [#4]]
```
- The rule takes a sent event just as if it had been observed now, and `send` returns that rule's violations. No other rule hears it, even one that has the same event.
- You can send to any running rule at any time, among ordinary events. The name means the rule that's running under it now.
- A send is refused for any reason that observing the event would be, in the same words. Failing that, it's refused with UnknownRule if no running rule has the name, and then with EventNotInRule if that rule doesn't list the event.
- **An event on a collected object can't be made up for.** So a rule that has caught up can still miss a violation, such as a roster whose plan changed and was then collected. It can also report a false one. If the event is `file(plan, _)`, and the form that it ignores has been collected, sending the filing is refused, and the filed plan's departure is then reported.
- **A send may give any living object in place of one that the rule ignores.** So send that filing with the plan itself in the form's place.

## Several monitors
An Object or an Event belongs to the monitor that made it, and Objects of two monitors are never equal. Any other monitor refuses it with the Misuse `foreign_object` or `foreign_event`, ahead of any other reason, even if it has the same rules. If a call has both, it names the event.
- **A copy of a monitor counts as the same monitor.** It takes the original's Objects and Events, and then each goes its own way. Neither can tell the objects that the other allocates later from its own, so don't pass those between them.
- **If copies are reloaded separately, only pass between them the Events whose names the monitor had when it was copied.** Look any other up in the copy that's to observe it, or that copy may take it for a different event, or panic.
- **Monitors are told apart by 32 random bits.** So for any two, there's one chance in 4.3 billion that they count as the same. Then each may take the other's Objects and Events for different ones, or panic. The same goes for two monitors that a test gives the same fake random numbers.

## Time and memory
On one core, 60 days of an airline under three rules take about 0.65 s and peak at 88 MB. That's 8 million events and a collection each day, with 1.5 million objects and 4.4 million watchers alive. About half of the time and two fifths of the memory are the caller's own. To measure it yourself, run `stet build test/airline.stet -o tmp/airline && tmp/airline` in this folder.

### What takes a lot of memory
- **Each rule takes time and memory for all of the objects,** however few its watchers are. Among 10 million objects, a program with one two-role rule and one watcher on the newest objects takes 18 MB. With a hundred such rules that share nothing, it takes 1.2 GB. That's about 6 MB for each role of each rule, and 6 MB more once a watcher has moved to a state that a further event affects, as a stale roster's has.
- **A collection takes about 12 bytes for each link to an object that has links of its own.** A million objects that each link to 64 such objects peak at 780 MB.
- **Some watchers are put off, and take about 80 bytes each once they're needed.** Say that a rule watches each of a roster's plans with each of its duties, and 10,000 rosters have 50 of each. Those 25 million watchers take under 35 MB. Changing one plan on each roster needs them all, which takes about 8 s and 2 GB, once. So does collecting just one plan or one duty of each.
- If a collection frees all of a roster's put-off watchers, as when all of its plans or all of its duties have died, it takes time and memory for the plans and the duties, and not for their product. So do any marks that they leave. For those rosters, that's about 25 ms and under 10 MB more.
- Rules share the memory for their combinations if the same events start their watchers straight from the start state, as `assign` does above. Watchers that split off later take their own, and so do those that an event finds by several of their objects but not all. A rule that's added or restarted only shares with others from the same reload.

### What a collection takes time for
- It takes a step for every 64 objects that the monitor has room for, and does so again for each rule. That room is for the most objects that it has had at once, counting the dead ones that watchers still name. Among 10 million objects with deaths all over and no watchers, that's 2 to 4 ms for one two-role rule, and 0.3 to 0.6 s for a thousand that share nothing.
- It takes a step for every 64 combinations that the rules have room for.
- It takes a step for each group of 64 objects that an object links into. Objects that are allocated together tend to be in the same group.
- It takes a step for each link that's repeated, or that leads to an object with links of its own.
- It takes a step for each watcher that names a dead object or has run out of future, and for each mark of two or more objects. It doesn't look at the other watchers, unless many are being freed.
- Once for each object, it may read that object's combinations, if it frees one rule's watchers there and keeps another's.
- It may do work that was put off, as above. The first duty to die before its roster also has the duties of every such roster indexed, once.
- After a reload drops a rule that shared its combinations with a kept one, the next collection reads those once, and frees any that no rule watches. That collection also frees the room of dead objects that only dropped rules named.

A build with `--dev` or `--min` is only slower by a steady factor.

### What the other calls take time for
- An event takes time for each of its own rules' watchers that has its objects, and often for none if it does nothing. It isn't slowed by combinations that only other rules watch. The first event to look for watchers by several objects may have to index them, once.
- If an event can affect watchers that haven't met some of its roles, it finds them by the roles that they have met. If they've met none, as with a clock's tick or an event that brings in a new role alone, it reads only those in a state where it has a move or is forbidden. That holds for any number of roles and states. If it brings in the same objects as before, it reads those watchers again, though they've already split.
- A send takes time as its event would for that one rule, but without the shortcuts, and to find the rule among those that have the event. If it adds a combination that other rules share, each of them makes its own list for each of those objects that's in several. That reads the object's combinations once for each such rule, and the lists take memory while the object lives.
- A reload takes time for the text of the rules, for each event that the monitor has ever had, and to free what the dropped rules had.
- Preparing a rule takes time in proportion to its states.

## Changing the package
[DESIGN.md](DESIGN.md) explains the package's own terms, and has a map of the code, the proofs and the tests.
