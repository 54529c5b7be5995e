// What a program promises to the code that runs it.
part of program

// Whether the action visits each depth at which its event could do anything, deepest first.
pub spec fn Action.misses_no_watcher(self, machine: Machine, situations: [Situation]) -> Bool {
  @depth == @trigger.depth()
    and are_visits(@visits, @trigger, situations, 0)
    and every visit in @visits {
      if visit.alerted_role is not none {
        spares_newborns(@trigger, visit.depth, machine, situations)
      }
    }
}

pub spec fn are_visits(
  visits: [Visit],
  trigger: Trigger,
  situations: [Situation],
  lowest: Int,
) -> Bool {
  (every later, visit in visits {
    visit.depth >= lowest and every at in 0..later { visits[at].depth > visit.depth }
  })
    and (every visit in visits {
      visit.is_of(trigger) and any (depth, _) in situations { depth == visit.depth }
    })
    and every (depth, state) in situations {
      if depth >= lowest and trigger.acts_on(state) {
        any visit in visits { visit.depth == depth }
      }
    }
}

pub spec fn Visit.is_of(self, trigger: Trigger) -> Bool {
  @roles == before_depth(trigger.roles, @depth) and @has_its_role() and is_distinct(@rolls)
}

pub spec fn Visit.has_its_role(self) -> Bool {
  only = @alerted_role else return true
  @depth > 1
    and only < max_roles
    and every role in 0..max_roles { has_bit(@roles, role) == (role == only) }
}

// Whether the event does nothing to a watcher that has just split off at this depth.
pub spec fn spares_newborns(
  trigger: Trigger,
  depth: Int,
  machine: Machine,
  situations: [Situation],
) -> Bool {
  every (parent_depth, state) in situations {
    every other in machine.triggers {
      if parent_depth < depth and other.depth() == depth and other.acts_on(state) {
        not trigger.acts_on(other.steps[state].next)
      }
    }
  }
}

spec fn spares(trigger: Trigger, depth: Int, births: [Situation]) -> Bool {
  every (at, state) in births { at != depth or not trigger.acts_on(state) }
}

spec fn has_births(births: [Situation], machine: Machine, depth: Depth, state: State) -> Bool {
  every trigger in machine.triggers {
    if trigger.depth() > depth and trigger.acts_on(state) {
      births.has(trigger.situation_after(depth, state))
    }
  }
}

// Whether a watcher that has these alerts is on alert for each of the action's visits that needs
// it.
pub spec fn Action.is_alerted_by(self, alerts: RoleSet, depth: Int, state: State) -> Bool {
  every visit in @visits {
    if visit.depth == depth and visit.alerted_role is some(role) and @trigger.acts_on(state) {
      has_bit(alerts, role)
    }
  }
}

// Whether a visit that has no role to go by reads this roll, if its event affects the state.
pub spec fn Visit.reads_roll(self, trigger: Trigger, roll: RollNumber?, state: State) -> Bool {
  if @roles == 0 and trigger.acts_on(state) { roll is some(number) and @rolls.has(number) }
}

pub spec fn Action.reads_roll(self, roll: RollNumber?, depth: Int, state: State) -> Bool {
  every visit in @visits {
    visit.depth != depth or visit.reads_roll(@trigger, roll, state)
  }
}

// The roll that a watcher belongs on, if there's a watcher.
pub spec fn roll_for(entries: [Entry], found: State?) -> RollNumber? {
  state = try found
  entry = try entries.get(state)
  entry.roll
}

pub spec fn are_entries(entries: [Entry], depth: Int, machine: Machine, actions: [Action]) -> Bool {
  entries.size == machine.state_count and every state: State {
    if entries.get(state) is some(entry) {
      entry.is_finished == not can_violate(machine, state, 0) and every action in actions {
        action.is_alerted_by(entry.alerts, depth, state)
          and action.reads_roll(entry.roll, depth, state)
      }
    }
  }
}

// Whether the event has just the hub and the last role, and the children that it makes can wait.
pub spec fn Deferral.is_safe(self, machine: Machine, situations: [Situation]) -> Bool {
  2 <= @parent_depth
    and @parent_depth == machine.role_count - 1
    and @hub_role < @parent_depth
    and machine.triggers.has(@trigger)
    and @trigger.depth() == machine.role_count
    and (every role in 0..max_roles {
      has_bit(@trigger.roles, role) == (role == @hub_role or role == @parent_depth)
    })
    and every (depth, state) in situations {
      if depth <= @parent_depth and @trigger.acts_on(state) {
        step = @trigger.steps[state]
        depth == @parent_depth and not step.is_violation and can_violate(machine, step.next, 0)
      }
    }
}

// Whether this writes the rows of every family whose parents or children the event could change.
pub spec fn Preparation.is_enough(
  self,
  trigger: Trigger,
  deferral: Deferral,
  situations: [Situation],
) -> Bool {
  match self {
    :nothing => adds_no_parent(trigger, deferral, situations)
      and every (depth, state) in situations {
        if depth == deferral.parent_depth {
          not trigger.acts_on(state)
            and if deferral.trigger.acts_on(state) {
              not trigger.acts_on(deferral.trigger.steps[state].next)
            }
        }
      }
    :defer => trigger == deferral.trigger
    :write_family => has_bit(trigger.roles, deferral.hub_role)
    :write_families(roles) => adds_no_parent(trigger, deferral, situations)
      and roles == before_depth(trigger.roles, deferral.parent_depth)
  }
}

// What the code that takes a shortcut relies on.
pub spec fn Program.allows(self, action: Action, shortcut: Shortcut) -> Bool {
  trigger = action.trigger
  match shortcut {
    :no_shortcut => true
    :skip(gate) => if gate.depth == 1 {
      gate.role == 0 and action.depth == 1 and @goes_no_deeper(action)
    } else {
      @is_alert_gate(trigger, gate)
    }
    :start_single(state) =>
      action.depth == 1 and @goes_no_deeper(action) and @always_starts(trigger, state)
    :step_pair(state) => action.depth == 2
      and @goes_no_deeper(action)
      and @always_starts(trigger, state)
      and every (depth, _) in @situations { depth != 1 }
    :join_family => @deferral is not none and action.preparation is :defer
  }
}

// Whether the event only affects watchers that are on alert for the gate, and no newborn one.
pub spec fn Program.is_alert_gate(self, trigger: Trigger, gate: Gate) -> Bool {
  gate.depth > 1
    and gate.role < gate.depth
    and has_bit(trigger.roles, gate.role)
    and spares_newborns(trigger, gate.depth, @futures.machine, @situations)
    and every (depth, state) in @situations {
      if trigger.acts_on(state) {
        depth == gate.depth and has_bit(@entries[depth][state].alerts, gate.role)
      }
    }
}

pub spec fn Program.always_starts(self, trigger: Trigger, state: State) -> Bool {
  state != rules.start_state
    and trigger.steps.get(rules.start_state) == Step { next: state }
    and every (depth, root) in @situations { depth != 0 or root == rules.start_state }
}

pub spec fn adds_no_parent(trigger: Trigger, deferral: Deferral, situations: [Situation]) -> Bool {
  trigger.depth() != deferral.parent_depth or every (depth, state) in situations {
    depth >= deferral.parent_depth or not trigger.acts_on(state)
  }
}

// Whether the event affects no watcher that has more roles than it does.
pub spec fn Program.goes_no_deeper(self, action: Action) -> Bool {
  every (depth, state) in @situations {
    if action.trigger.acts_on(state) { depth <= action.depth }
  }
}
