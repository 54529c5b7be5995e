// What a rule means, for the monitor's claims. It's stated for one combination of objects at a
// time, in terms of the events alone, and knows nothing of watchers, marks, slots or collections.
import ./heap { Object }
import ./lineage { Run }
import ./rules { Trigger, max_roles }

// An event as one rule sees it. `roles` has the role of each of its objects, if any.
pub spec data Happening { trigger: Trigger, roles: List<Size?>, objects: List<Object> }

// The first of the objects, from some position on, that has the role.
pub spec fn object_for(roles: [Size?], objects: [Object], role: Int, from: Int) -> Object? {
  decreases roles.size - from
  claim if result is some(object) { objects.has(object) }
  claim if result is none and from >= 0 and roles.size == objects.size {
    every at in from..roles.size { roles[at] != role }
  }

  found = try roles.get(from)
  if found == role { objects.get(from) } else { object_for(roles, objects, role, from + 1) }
}

// A combination is the first `depth` of a list of objects. An event applies to it if it has each of
// the event's objects in that object's role.
pub spec fn Happening.applies_to(self, objects: [Object], depth: Int) -> Bool {
  @trigger.depth() <= depth and every role in 0..max_roles {
    if has_bit(@trigger.roles, role) {
      objects.get(role) is some(object) and object_for(@roles, @objects, role, 0) == object
    }
  }
}

// Where the events that apply to a combination have led it.
pub spec fn run_after(history: [Happening], objects: [Object], depth: Int) -> Run {
  opaque

  claim 0 <= result.depth <= max(depth, 0)

  last = history.last() else return Run { depth: 0, state: rules.start_state }
  run = run_after(history[..history.size - 1], objects, depth)
  if last.applies_to(objects, depth) { run.after(last.trigger) } else { run }
}

// Whether the event is forbidden for the combination, and leaves it with just these roles met.
pub spec fn Happening.is_violation(
  self,
  history: [Happening],
  objects: [Object],
  depth: Int,
) -> Bool {
  @applies_to(objects, depth)
    and lineage.is_reported(run_after(history, objects, depth), @trigger, depth)
}

pub spec fn has_numbers_below(history: [Happening], end: Int) -> Bool {
  every happening in history {
    every object in happening.objects { object.number < end }
  }
}

// A combination can't have met an object that no event has had, or any that comes after it.
pub proof fn new_object_is_unmet(
  history: [Happening],
  objects: [Object],
  depth: Int,
  role: Int,
  next_number: Int,
) {
  require has_numbers_below(history, next_number), 0 <= role < depth <= min(objects.size, max_roles)
  require objects[role].number >= next_number
  claim run_after(history, objects, depth) == run_after(history, objects, role)

  if history.last() is some(last) {
    new_object_is_unmet(history[..history.size - 1], objects, depth, role, next_number)
  }
}
