// Carries out the shortcuts that program.stet chooses. One that returns false has changed nothing,
// and its event has to make its visits.
part of pool

// Whether the gate shows that its event does nothing to this object's watchers.
pub inline fn Pool.is_shut(self, gate: Gate, slot: Slot) -> Bool {
  claim every tables: [Combinations] {
    if result and @fits(tables) { @is_quiet(gate, slot) }
  }

  if gate.depth == 1 { return @singles.is_marked(slot) }
  level = @levels.get(Int(gate.depth) - 2) else program.refuse_misplaced_gate()
  not level.is_on_alert(gate.role, slot)
}

pub inline fn Pool.start_single(
  edit self,
  futures: Futures,
  slot: Slot,
  state: State,
  action: ProofOnly<Action>,
) -> Bool {
  proved require futures.machine == @machine() and @may_take(action, :start_single(state))
  claim identical(@levels, old @levels) and @keeps_children_apart() and @reports == old @reports
  claim result or identical(self, old self)
  claim every event: Key {
    if result and event[0] == slot { @is_after_event(old self, action.trigger, event) }
  }

  status = @singles.find_status(slot)
  if status is :watcher(_) { return false }
  proof start_is_planned(self, action, state)
  if status is :absent { @singles.add(futures, slot, state) }
  prove every event: Key {
    if event[0] == slot { @is_after_event(old self, action.trigger, event) }
  } by {
    single_start_is_a_visit(old self, self, action, state, event)
  }

  true
}

// The row is the pair's, and the event is given by its position in the program.
pub inline fn Pool.step_pair(
  edit self,
  table: Combinations,
  row: Row,
  start: State,
  program: Program,
  event: Size,
) -> Bool {
  spec action = program.actions[event]
  proved require identical(program, @program)
    and event < program.actions.size
    and @may_take(action, :step_pair(start))
  proved require @pair_level_fits(table)
    and table.key_of(row) is some(own)
    and @can_step(own[0], own[1])
  claim @pair_level_fits(table)
    and every at in 1..@levels.size { identical(@levels[at], (old @levels)[at]) }
  claim @keeps_children_apart()
    and @reports == old @reports
    and (result or identical(self, old self))
  claim every key: Key {
    if result and table.is_row_of(row, key) { @is_after_event(old self, action.trigger, key) }
  }

  proof start_is_planned(self, action, start)
  proof level.states_are_in_rows(@levels[0], table)
  spec pair = table.key_of(row) else never
  prove table.is_row_of(row, pair)
  if @level(2).state(row) is some(state) {
    step = program.actions[event].trigger.steps[state]
    if step.is_violation { return false }
    proof if action.trigger.acts_on(state) { step_is_planned(self, action.trigger, 2, pair, state) }
    prove @written(2, pair) == :watcher(state)
    @level(2).set_state(table, row, step.next)
  } else {
    @level(2).add(table, row, start)
  }

  prove every key: Key {
    if table.is_row_of(row, key) {
      @is_after_event(old self, action.trigger, key) and @keeps_children_apart()
    }
  } by {
    pair_step_is_a_visit(old self, self, action, start, key)
  }

  true
}

// Whether `step_pair` may be used for these objects.
pub inline fn Pool.can_step_pair(self, first: Slot, second: Slot) -> Bool {
  claim if result { @can_step(first, second) }

  @level(2).has_no_marks() and not @deferred.has_family(first) and not @deferred.has_family(second)
}

pub inline fn Pool.pair_table(self) -> Size { @level(2).table }
