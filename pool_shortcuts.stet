// Carries out the shortcuts that program.stet chooses. One that returns false has changed nothing,
// and its event has to make its visits.
part of pool

// Whether the gate shows that its event does nothing to this object's watchers.
pub inline fn Pool.is_shut(self, gate: Gate, slot: Slot) -> Bool {
  if gate.depth == 1 { return @singles.is_marked(slot) }
  level = @levels.get(Int(gate.depth) - 2) else program.refuse_foreign_gate()
  not level.is_on_alert(gate.role, slot)
}

pub inline fn Pool.start_single(edit self, futures: Futures, slot: Slot, state: State) -> Bool {
  status = @singles.find_status(slot)
  if status is :absent { @singles.add(futures, slot, state) }
  status is not :watcher(_)
}

pub inline fn Pool.step_pair(
  edit self,
  table: Combinations,
  row: Row,
  start: State,
  step_of: fn(State) -> Step,
) -> Bool {
  edit level = @level(2)
  state = level.state(row) else {
    level.add(table, row, start)
    return true
  }

  step = step_of(state)
  if not step.is_violation { level.set_state(table, row, step.next) }
  not step.is_violation
}

// Whether `step_pair` may be used for these objects.
pub inline fn Pool.can_step_pair(self, first: Slot, second: Slot) -> Bool {
  @level(2).marks.size() == 0
    and not @deferred.has_family(first)
    and not @deferred.has_family(second)
}

pub inline fn Pool.pair_table(self) -> Size { @level(2).table }
