// The terms that a pool's claims use.
part of pool

pub spec fn Pool.machine(self) -> Machine { @program.futures.machine }

// This is `status` without the deferred watchers.
pub spec fn Pool.written(self, depth: Int, key: Key) -> Status {
  if depth == 0 { return :watcher(@root) }
  if depth == 1 { return @singles.status(key[0]) }
  if @levels.get(depth - 2) is some(level) { level.status(key) } else { :absent }
}

// Whether the key's hub has a family with its last object.
pub spec fn Pool.is_in_family(self, key: Key) -> Bool {
  @program.deferral is some(deferral)
    and @deferred.has_child(key[deferral.hub_role], key[deferral.parent_depth])
}

// The state of the combination's deferred watcher, if it has one.
pub spec fn Pool.child_state(self, key: Key) -> State? {
  deferral = try @program.deferral
  :watcher(state) = @written(deferral.parent_depth, key) else return none
  if @is_in_family(key) and deferral.trigger.acts_on(state) {
    deferral.trigger.steps[state].next
  } else {
    none
  }
}

pub spec fn Pool.times_reported(self, depth: Int, key: Key) -> Int {
  count_reports(@reports, depth, key)
}

pub spec fn count_reports(reports: [Report], depth: Int, key: Key) -> Int {
  opaque

  reports.count(report => report.depth == depth and agree(key, report.key, depth))
}

pub spec fn stepped(status: Status, found: Step?) -> Status {
  if found is some(step) { :watcher(step.next) } else { status }
}

pub spec fn violations_in(found: Step?) -> Int { Int(found is some(step) and step.is_violation) }

// The position of the table for a depth, or -1 if it has none.
pub spec fn Pool.table_at(self, depth: Int) -> Int {
  if @levels.get(depth - 2) is some(level) { level.table } else { -1 }
}

pub spec fn Pool.uses_table(self, table: Int) -> Bool {
  any level in @levels { level.table == table }
}

pub spec fn Pool.has_distinct_tables(self) -> Bool {
  every later, level in @levels {
    every at in 0..later { @levels[at].table != level.table }
  }
}

// A pool can only use a table at the depth that's its width.
pub proof fn Pool.tables_go_by_width(self, tables: [Combinations]) {
  require @fits(tables)
  claim @has_distinct_tables()
  claim every at, table in tables { @uses_table(at) == (@table_at(table.width()) == at) }
}

pub spec fn Pool.fits(self, tables: [Combinations]) -> Bool {
  every level in @levels { tables.get(level.table) is some(table) and level.fits(table) }
}

// Whether no deferred watcher has a row or a mark as well.
pub spec fn Pool.keeps_children_apart(self) -> Bool {
  every key: Key {
    @child_state(key) is none or @written(@program.role_count, key) is :absent
  }
}

// This holds between one event or sweep and the next.
pub spec fn Pool.is_ready(self, tables: [Combinations]) -> Bool {
  @fits(tables) and @keeps_children_apart()
}

pub spec fn Pool.is_shaped_like(self, other: Pool) -> Bool {
  identical(@program, other.program)
    and every at, level in @levels { level.table == other.table_at(at + 2) }
}

// Whether they differ only in their marks' indexes.
spec fn Pool.is_same_as(self, other: Pool) -> Bool {
  @is_shaped_like(other)
    and @root == other.root
    and identical(@singles, other.singles)
    and identical(@deferred, other.deferred)
    and @reports == other.reports
    and every at, level in @levels { level.is_same_as(other.levels[at]) }
}

// Whether the pool's watchers and marks are the other's, though more of their rows may be written.
pub spec fn Pool.has_statuses_of(self, other: Pool) -> Bool {
  @is_shaped_like(other)
    and every depth in 0..=max_roles, key: Key { @status(depth, key) == other.status(depth, key) }
}

// Other rules may add rows to the tables.
pub proof fn growth_leaves_pool_ready(pool: Pool, before: [Combinations], after: [Combinations]) {
  require pool.is_ready(before), have_grown(after, before)
  claim pool.is_ready(after)
}

pub spec fn Pool.is_new(self) -> Bool {
  every depth in 0..=max_roles, key: Key {
    @status(depth, key) == if depth == 0 { :watcher(rules.start_state) } else { :absent }
  }
}

// This is `is_after_event`, leaving out the reports.
pub spec fn Pool.has_taken(self, before: Pool, trigger: Trigger, event: Key) -> Bool {
  identical(@program, before.program) and every depth in 0..=max_roles, key: Key {
    @status(depth, key)
      == stepped(before.status(depth, key), before.step_due(trigger, event, depth, key))
  }
}

pub spec fn Pool.is_harmless(self, trigger: Trigger, event: Key) -> Bool {
  every depth in 0..=max_roles, key: Key {
    violations_in(@step_due(trigger, event, depth, key)) == 0
  }
}

pub proof fn Pool.taken(self, after: Pool, trigger: Trigger, event: Key) {
  require after.is_after_event(self, trigger, event),
    identical(after.program, @program),
    @reports.is_empty()
  claim after.has_taken(self, trigger, event)
  claim every depth in 0..=max_roles, key: Key {
    count_reports(after.reports, depth, key) == violations_in(@step_due(trigger, event, depth, key))
  }

  unfold after.is_after_event(self, trigger, event)
}

pub proof fn Pool.taken_quietly(self, after: Pool, trigger: Trigger, event: Key) {
  require after.is_after_event(self, trigger, event),
    identical(after.program, @program),
    after.reports == @reports
  claim after.has_taken(self, trigger, event) and @is_harmless(trigger, event)
}

pub proof fn one_more_report(reports: [Report], at: Int) {
  require 0 <= at < reports.size
  claim every depth in 0..=max_roles, key: Key {
    count_reports(reports[..at + 1], depth, key)
      == count_reports(reports[..at], depth, key)
        + Int(reports[at].depth == depth and agree(key, reports[at].key, depth))
  }
}
