# Design
This page is for a programmer who changes the package. README.md says what it does, what that costs, and what's proved. NOTES.md has the rules that a change has to keep.

## Terms
| Term | Meaning |
|-|-|
| slot | An object's place in the heap. It's reused once the object is dead and no watcher names it. |
| block | 64 slots or rows, with a bit for each in one word. These are README.md's groups of 64. |
| key | The slots of a combination's objects, by role. |
| depth | How many roles a watcher has met. They're always the first ones. |
| pool, level | One rule's watchers, and those of them at one depth from 2. Those at depth 1 are *singles*. |
| table, row | A set of combinations, and one's place in it. Rules that start the same watchers share a table, and each keeps only its states. |
| alert | A watcher is on alert while an event that leaves new watchers alone could affect it, as `use` does a stale roster. Most such events then only read a bit. A role's alerts are the "6 MB more" in README.md. |
| roll | A list of the watchers that an event such as a clock's tick can affect, though it has none of their objects. |
| family | Watchers that split off together, and are kept as one note until something could tell them apart. Each *parent* has a child with each *newcomer*, and the parents share a *hub*. These are README.md's put-off watchers. |
| set apart | A rule lists its own rows for an object that's set apart, so that it needn't walk past other rules' rows. |
| sweep, suspect | A sweep is the part of a collection that frees watchers, and its suspects are the rows that it looks at. |

## The code
`stet doc FILE --code` prints a file without its proofs.

| File | Its job |
|-|-|
| watchers.stet, reloading.stet, sending.stet | Have the monitor's calls, and the claims that README.md calls proved |
| terms.stet | Defines slots, rows and keys |
| rules.stet | Checks a rule, and numbers its roles and states |
| futures.stet | Prepares the rule's tables, which say for each state and set of dead roles whether a violation can still be reached, and whether a freed watcher could be started again |
| program.stet | Works out in advance which watchers each event can affect, and which shortcuts it can take |
| heap.stet, links.stet, tracing.stet | Keep the objects and links, and find the objects that can be reached |
| pools.stet and its parts | Let rules share their tables, sweep each table for all of them, and clear away what dropped rules leave |
| pool.stet, pool_shortcuts.stet | Make one rule's watchers as events need them |
| pool_sweeping.stet, suspects.stet | Free the watchers that have no future |
| pool_marking.stet | Decides when a mark is left, and when it goes |
| marks.stet, family_marks.stet | Keep a level's marks, as rows or as whole families |
| deferred.stet | Keeps the families |
| pool_deferring.stet, pool_ending.stet | Say what events do to families, and what collections do |
| own_rows.stet | Decides which objects are set apart, and lists their rows |
| singles.stet, level.stet, states.stet, rolls.stet | Keep a rule's states, alerts and rolls |
| combinations.stet, rows.stet, chains.stet, hash_index.stet | Keep a table's rows, chained from each object's slot, and index them when a search by several objects first needs it |
| blocks.stet, slot_map.stet, row_lists.stet | Are the sets, maps and lists that the rest keeps by slot |
| history.stet | Defines, for proofs, a rule's violations by one combination's events. It never mentions a collection. |
| lineage.stet, fidelity.stet, proofs/ | Say, for proofs, what watchers and marks stand for, and why the code keeps to that |

## The tests
A module's own tests are beside it, and test/samples.stet has the rules that the tests and the scripts share. The two models run every combination of objects, free nothing, and share only the rules' data types with the package.

| In tests/ | Its job |
|-|-|
| driver.tests | Makes the calls for the cases that are written by hand |
| random_rules.tests | Makes up rules, and lists of them to reload |
| model.tests | Lists every combination of seven objects and three roles |
| agreement.tests, collection.tests | Compare that model with monitors that collect at different times, are reloaded, and send what it observes |
| large_model.tests | Takes hundreds of objects and up to eight roles, until it has met about 2,000 combinations |
| plain.tests | Is the package's design with no indexes, alerts or shortcuts. It follows a history to its end, and predicts the slots, the accounts and, by its own search, the marks. |
| lockstep.tests | Gives the same calls to the package, the plain version and the large model |
| the four files of histories | Lead those through fixed rules, dying families, another monitor's objects, and reloads with sends |

## The scripts
`stet test --scripts` runs those in test/.

| Script | What it checks |
|-|-|
| airline.stet, millions.stet, unusual.stet | The counts from large loads, whose times they print |
| event_costs.stet | An event isn't slowed by watchers that it leaves alone, or by another rule's combinations |
| collection_costs.stet | Bystanders don't slow a collection |
| rule_costs.stet | Preparing a rule takes time in proportion to its states |
| reloading.stet | A reload isn't slowed by the kept rules' watchers, one rule's catching up doesn't slow another, and 20,000 reloads leave nothing behind |
| families.stet | Freeing a whole family costs no more than its parents and newcomers do |
| growth.stet, builds.sh | Collections grow in proportion to the heap, even with `--dev` or `--min` |
| importer.sh | A program that imports the package is warned of no unproved guard in it |

**Run slow/releases.sh after changing a proof.** It releases README.md's examples, and 24 more programs that make different calls. An importer's release is stricter than the package's own, and doesn't get proofs/found/. It takes minutes, so the gate doesn't run it.
