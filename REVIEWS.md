# Reviews

## 2027-01-09, of b2ef3ed, with stet 20270105
I found two bugs, and no wrong report or count.

### Bugs
**1. A program that uses the package can't be released, not even README.md's example.**
- **Input:** in an empty folder, run `stet new . tool empty` and `stet add DIR ops/watchers`, and add `may use Random`, as README.md says. Put its first example in src/main.stet, and run `stet release`.
- **Right answer:** a release in out/. SPEC.md asks for a package that other programs import, and `stet release` is how they ship.
- **What it did:** `release: FAILED: 182 claims aren't proved`, and no release. The claims are the package's own, and the reason given is that "`Pools.remove_rows` in ops/watchers/pools makes a proof-only value, and Stet found no value of `Combinations` that could stand in for it". `stet prove` fails there too. A main that only calls `Monitor.new([])` and `collect()` fails as well, with 150 claims.
- **It also fails without `collect`, in another way.** Join README.md's three examples in one main, and take out the call to `collect`. Then it's `release: FAILED: the claim at deps/ops.watchers/pool.stet:275 isn't proved`, since "the search reached its limit".
- In the same program, `stet run`, `stet build` and `stet prove deps` all pass, and the release still fails afterward. A main that only makes a monitor and counts its objects is released.

**2. Under `stet run` or `stet build --dev`, a collection takes time in the square of the heap's size.**
- **Input:** make `Monitor.new([])` and allocate a root. Then n times, allocate an object, link the root to it and release it. Collect once, which frees nothing.
- **Right answer:** a few milliseconds. README.md says that a collection takes time for each block of 64 slots and each block that's linked to. The same build takes that long if just the last object is left held.
- **What it did:**

| n | `stet run` | `stet run`, last object held | `stet build` |
|-|-|-|-|
| 1 million | 0.17 s | 0.3 ms | 0.1 ms |
| 4 million | 2.7 s | 1 ms | 0.4 ms |
| 8 million | 10 s | 3 ms | 0.8 ms |
| 24 million | 91 s | 7 ms | 3 ms |

With `--dev`, test/airline.stet spends 2.9 s collecting, against 0.07 s, while its events take less than twice as long. I couldn't make an optimized build do it.

### For the owner to decide
Each of these may be deliberate, but could hurt a user.
1. **Catching up can leave a false report, and README.md only warns of a missed one.** Give `unfiled` the event `file(plan, _)`. If the ignored object, say a form, has been collected, sending the filing is refused, and the filed plan's departure gives `unfiled: [#0]`. Sending any living object in the form's place works.
2. **One send can take a second and 600 MB** (NOTES.md, question 1). Fifty copies of stale roster watch a million plans on one roster, in 42 MB. Sending one of them one new assignment took 0.9 s, and the peak rose to 647 MB.
3. **One death can take seconds and gigabytes** (README.md's work that's "put off"). The rule is `assign(plan, roster)`, `issue(roster, duty)`, `change(plan)`, and then no using the duty. With 5,000 plans and 5,000 duties on one roster, the monitor takes under 13 MB. Collecting one duty then took 5.8 s and 1.9 GB, to free 5,000 of its 25 million watchers.
4. **A rule takes memory for the whole heap, and not just for its watchers.** Among 10 million objects, 100 two-role rules that share no rows, with one watcher each on the two newest objects, took 1.8 GB. README.md doesn't mention this.
5. **Links to objects that have links cost more than README.md says.** A million objects each link to one block of 64. Collecting took 6 ms and 45 MB, but 0.6 s and 789 MB once each of the targets had a link of its own.
6. **Copies of a monitor mistake each other's things, as README.md warns.** The objects that two copies allocate next are equal. After separate reloads, one copy's Event was taken for an unrelated event in the other and gave a violation, and another Event caused a panic.

### What I tried
- I ran about 176,000 random histories through an importing program, against a model of my own that frees nothing. They had rules of 0 to 8 roles, events of up to 9 objects, ignored and repeated objects, shared rows, links, collections, reloads and sends. All 320 million violations agreed, in order, and so did the counts of objects and watchers after each collection. Collecting twice freed nothing more, previews matched reloads, and slots came back at the end. My model has no marks, so it didn't check their number.
- I timed events, collections and allocation among up to 8 million objects, with the oldest, the newest or all of one role dying, and with long chains of links. Optimized builds scaled in proportion.
- I tried 10,000 rules at once, a rule of 4,000 states, 4,000 events and 8 roles (3 s to prepare), and empty, misspelled and non-ASCII names.
- README.md's three examples print what it says, and the demo runs.

## 2027-01-09, a second review, of 3f5bd9e, with stet 20270105
The code is the same as above. I found that the quadratic collection also reaches a release, and no wrong report, count or refusal.

### Bugs
**1. In a build or a release with `--min`, a collection takes time in the square of the heap's size.** This widens bug 2 above, which was only seen in development builds.
- **Input:** make a monitor with README.md's stale roster rule, and allocate a roster. Then n times, allocate a plan, assign it to the roster, change it and release it. Collect. I released this from the package's own test/ folder, since an importer can't be released yet.
- **Right answer:** under a second, as without the flag. README.md says that a collection takes time for each block of 64 slots and each watcher that names a dead object.
- **What it did:** the times are below, and a second collection straight afterward took as long again.

| n | `stet release` | `stet release --min` |
|-|-|-|
| 2 million | 0.04 s | 0.6 s |
| 8 million | 0.17 s | 12 s |
| 24 million | 0.47 s | 115 s |

With `stet build --min`, test/airline.stet spends 2.6 s collecting, against 0.07 s, while its events take about as long as usual. The input of bug 2 above takes 10 s at 8 million.

### For the owner to decide
Each of these may be deliberate, but could hurt a user.
1. **Freeing watchers can take gigabytes, and so can one ordinary event.** This is the rule and the roster of item 3 above, with 5,000 plans and 5,000 duties, in a monitor of 0.2 MB. Releasing every plan and collecting frees all 25 million watchers, which is the case that SPEC.md is about. That took 7 s and peaked at 2.2 GB. Changing one plan instead, or assigning one more, took 6 to 7 s and left the monitor at 2 GB. README.md says that such work is put off, but not that its memory is too.
2. **A collection can free millions of watchers and no memory** (NOTES.md, on marks). Under the ticket's `unbriefed`, assign and brief every pair of 2,000 living objects. `collect` says that it freed 4 million watchers, but they leave 4 million marks, and the monitor only goes from 259 MB to 258 MB.
3. **A collection's time for the heap is paid again for each rule, even one with no watchers.** Collecting half of 10 million objects took 1 ms with one idle two-role rule, 0.25 s with 1,000 that share no rows, and 2.4 s with 10,000. README.md doesn't mention this.

### What I tried
- I ran about 30,000 random histories (17 million calls) against a new model of my own, aimed at what README.md says is only tested. Everything agreed, and nothing panicked:
  - the violations, and the counts of objects, watchers and **marks** after every call, with marks of one to eight objects
  - the words and the reason of a million refused calls, some with several things wrong
  - 50,000 lists of rules with slips in them, and the accounts of 56,000 reloads and previews
  - 44,000 copies of monitors, each taken in mid-history and then free to go its own way.
- I ran steady loads of 40 million events and 40,000 collections, with and without sends and reloads. Neither time nor memory crept up.
- Without `--min`, collections scaled in proportion for six shapes of rule and six patterns of death, among up to 12 million objects. They also did inside tasks, under a CPU limit and in a Python library.
- I tried rules with each number of states at which a state takes more bits, up to 65,537, and 8 million repeated links and holds.
- An importing program read its rules from JSON, shared one monitor among eight tasks, and told two monitors apart in its own generated and simulated tests. The package's own `stet release` passes.
- test/airline.stet is as fast and as small as it was before sending was added.
- I didn't run a JavaScript or Wasm build, though both compile. So I don't know whether they have the quadratic collection.
