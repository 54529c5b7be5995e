// What the watchers mean, for the other modules' claims, and why freeing one changes no report.
//
// A combination's *lineage* says what's kept for it and for each of its ancestors, by depth. Its
// *run* is the state that its events have led to. Its *outlook* is that run, if that could still
// report the combination. Events act on a lineage as they do on its outlook, and a collection
// changes no outlook.
import ./futures { can_restart, can_violate }
import ./rules { Machine, RoleSet, State, Step, Trigger, max_roles }

// What's kept for a combination.
pub type Status = absent | mark | watcher(State)

// The depth is how many roles have been met.
pub spec data Run { depth: Int, state: State }

// The depth of the watcher or mark that stands for the combination at this depth.
pub spec fn nearest(lineage: [Status], depth: Int) -> Int {
  opaque

  claim 0 <= result <= max(depth, 0)
  claim result == 0 or lineage.get(result) is some(:mark | :watcher(_))
  claim every at, status in lineage {
    if result < at <= depth { status is :absent }
  }

  if depth <= 0 { return 0 }
  if lineage.get(depth) is some(:mark | :watcher(_)) { depth } else { nearest(lineage, depth - 1) }
}

// It's none under a mark.
pub spec fn run_of(lineage: [Status], depth: Int) -> Run? {
  at = nearest(lineage, depth)
  if lineage.get(at) is some(:watcher(state)) { Run { depth: at, state } } else { none }
}

// The step that a run takes on an event which has its objects. It's none if the event does nothing,
// or would skip a role, which no accepted rule allows.
pub spec fn Run.step(self, trigger: Trigger) -> Step? {
  step = try trigger.steps.get(@state)
  if step.next == @state and not step.is_violation { return none }
  if every role in @depth..trigger.depth() { has_bit(trigger.roles, role) } { step } else { none }
}

pub spec fn Run.after(self, trigger: Trigger) -> Run {
  step = @step(trigger) else return self
  Run { depth: max(@depth, trigger.depth()), state: step.next }
}

// The step that gives the combination at this depth a new state of its own, if there's one.
pub spec fn own_step(found: Run?, trigger: Trigger, depth: Int) -> Step? {
  run = try found
  if max(run.depth, trigger.depth()) == depth { run.step(trigger) } else { none }
}

pub spec fn is_reported(found: Run?, trigger: Trigger, depth: Int) -> Bool {
  own_step(found, trigger, depth) is some(step) and step.is_violation
}

// What an event which has the combination's objects has to leave at this depth.
pub spec fn status_after(lineage: [Status], trigger: Trigger, depth: Int) -> Status {
  if own_step(run_of(lineage, depth), trigger, depth) is some(step) { return :watcher(step.next) }
  lineage.get(depth) else :absent
}

// Those of the roles that come before this depth.
pub spec fn before_depth(roles: RoleSet, depth: Int) -> RoleSet {
  opaque

  claim every role in 0..max_roles {
    has_bit(result, role) == (role < depth and has_bit(roles, role))
  }

  if depth >= max_roles { roles } else if depth <= 0 { 0 } else { roles & u8((1 << depth) - 1) }
}

// Whether the run has a route that needs no event on a dead object, to a violation that lists at
// least this many roles.
pub spec fn Run.has_future(self, machine: Machine, dead: RoleSet, depth: Int) -> Bool {
  own = before_depth(dead, @depth)
  if @depth >= depth {
    can_violate(machine, @state, own)
  } else {
    can_restart(machine, @state, own, depth)
  }
}

// A run can't report the combination if it has no future, or has yet to meet an object that's dead.
pub spec fn outlook(machine: Machine, found: Run?, depth: Int, dead: RoleSet) -> Run? {
  run = try found
  can_meet = every role in run.depth..depth { not has_bit(dead, role) }
  if can_meet and run.has_future(machine, dead, depth) { run } else { none }
}

pub spec fn outlook_of(machine: Machine, lineage: [Status], depth: Int, dead: RoleSet) -> Run? {
  outlook(machine, run_of(lineage, depth), depth, dead)
}

// Whether a collection may make this change at one depth. It may free a watcher that has no future,
// and may do without a mark if what the combination then falls back to can't report it.
pub spec fn may_sweep(
  machine: Machine,
  before: [Status],
  after: [Status],
  depth: Int,
  dead: RoleSet,
) -> Bool {
  (was, now) = (before.get(depth) else :absent, after.get(depth) else :absent)
  was == now
    or depth > 0
      and was is not :absent
      and now is not :watcher(_)
      and outlook_of(machine, before, depth, dead) is none
      and outlook_of(machine, after, depth, dead) is none
}

pub proof fn sweeps_keep_outlooks(
  machine: Machine,
  before: [Status],
  after: [Status],
  depth: Int,
  dead: RoleSet,
) {
  require before.size == after.size, 0 <= depth < before.size
  require every at in 0..=depth { may_sweep(machine, before, after, at, dead) }
  claim outlook_of(machine, before, depth, dead) == outlook_of(machine, after, depth, dead)

  if depth > 0 {
    sweeps_keep_outlooks(machine, before, after, depth - 1, dead)
    outlooks_extend(machine, run_of(before, depth - 1), depth - 1, dead, depth, dead)
    outlooks_extend(machine, run_of(after, depth - 1), depth - 1, dead, depth, dead)
  }
}

// A run that's out of reach stays so as more objects die.
pub proof fn deaths_narrow_outlooks(
  machine: Machine,
  found: Run?,
  depth: Int,
  dead: RoleSet,
  more: RoleSet,
) {
  require every role in 0..max_roles {
    if has_bit(dead, role) { has_bit(more, role) }
  }

  claim outlook(machine, found, depth, more)
    == outlook(machine, outlook(machine, found, depth, dead), depth, more)

  if found is some(run) {
    futures.deaths_add_no_routes(
      machine,
      run.state,
      before_depth(dead, run.depth),
      before_depth(more, run.depth),
    )
    futures.restarts_narrow(
      machine,
      run.state,
      before_depth(dead, run.depth),
      depth,
      before_depth(more, run.depth),
      depth,
    )
  }
}

// An event on living objects does to an outlook what it does to the run, and reports the same.
pub proof fn events_follow_outlooks(
  machine: Machine,
  run: Run,
  trigger: Trigger,
  depth: Int,
  dead: RoleSet,
) {
  require machine.triggers.has(trigger), trigger.depth() <= depth, 0 <= run.depth <= depth
  require every role in 0..max_roles { not (has_bit(trigger.roles, role) and has_bit(dead, role)) }
  claim if outlook(machine, run, depth, dead) is none {
    not is_reported(run, trigger, depth)
      and outlook(machine, run.after(trigger), depth, dead) is none
  }

  own = before_depth(dead, run.depth)
  if run.step(trigger) is not none {
    futures.same_roles(own, before_depth(dead, run.after(trigger).depth))
    futures.no_future_lasts(machine, run.state, own, trigger)
    futures.no_restart_lasts(machine, run.state, own, depth, trigger)
  }
}

// An event that leaves each depth's `status_after` has taken the lineage's run its own step.
pub proof fn events_move_runs(before: [Status], after: [Status], trigger: Trigger, depth: Int) {
  require before.size == after.size, trigger.depth() <= depth < before.size
  require every at in 0..=depth { after[at] == status_after(before, trigger, at) }
  claim run_of(after, depth)
    == if run_of(before, depth) is some(run) { run.after(trigger) } else { none }
}

// A run's outlook for a longer combination follows from its outlook for the shorter one.
pub proof fn outlooks_extend(
  machine: Machine,
  found: Run?,
  depth: Int,
  dead: RoleSet,
  deeper: Int,
  more: RoleSet,
) {
  require depth <= deeper, if found is some(run) { run.depth <= depth }
  require every role in 0..max_roles { role >= depth or has_bit(dead, role) == has_bit(more, role) }
  claim outlook(machine, found, deeper, more)
    == outlook(machine, outlook(machine, found, depth, dead), deeper, more)

  if found is some(run) {
    own = before_depth(dead, run.depth)
    futures.same_roles(own, before_depth(more, run.depth))
    futures.restarts_need_a_future(machine, run.state, own, deeper)
  }
}
