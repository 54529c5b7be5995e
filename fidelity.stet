// Why one rule's pool reports what history.stet says, whenever the collections are.
//
// The pool is *faithful* if it gives each combination the outlook that its events do. Allocating,
// observing and collecting all keep it so, and an event's reports depend on the outlooks alone.
import bitset { BitSet }
import ./futures
import ./heap { Census, Object }
import ./history { Happening, has_numbers_below, new_object_is_unmet, object_for, run_after }
import ./lineage { Run, before_depth, is_reported, nearest, outlook, run_of }
import ./pool { Pool, violations_in }
import ./rules { RoleSet, Trigger, max_roles }
import ./terms { Key, Slot, matches, roles_in }

pub spec fn is_faithful(pool: Pool, history: [Happening], census: Census) -> Bool {
  opaque

  has_numbers_below(history, census.next_number)
    and pool.names_none_of(slot => not census.is_in_use(slot))
    and every depth in 0..=max_roles, objects: [Object] {
      if depth <= objects.size and are_allocated(census, objects, depth) {
        agrees(pool, history, census, objects, depth)
      }
    }
}

// A combination that has an object whose slot was given up must have no outlook.
spec fn agrees(
  pool: Pool,
  history: [Happening],
  census: Census,
  objects: [Object],
  depth: Int,
) -> Bool {
  outlook(
    pool.machine(),
    run_after(history, objects, depth),
    depth,
    dead_roles(census, objects, depth),
  )
    == if have_slots(census, objects, depth) {
      pool.outlook(depth, key_of(objects), census.named)
    } else {
      none
    }
}

spec fn are_allocated(census: Census, objects: [Object], depth: Int) -> Bool {
  every role, object in objects { role >= depth or object.number < census.next_number }
}

spec fn have_slots(census: Census, objects: [Object], depth: Int) -> Bool {
  every role, object in objects {
    role >= depth or census.is_in_use(object.slot) and census.is_latest(object)
  }
}

pub spec fn are_latest(census: Census, objects: [Object], depth: Int) -> Bool {
  every role, object in objects { role >= depth or census.is_latest(object) }
}

pub spec fn key_of(objects: [Object]) -> Key {
  opaque

  claim every role in 0..max_roles { result[role] == slot_at(objects, role) }

  [
    slot_at(objects, 0),
    slot_at(objects, 1),
    slot_at(objects, 2),
    slot_at(objects, 3),
    slot_at(objects, 4),
    slot_at(objects, 5),
    slot_at(objects, 6),
    slot_at(objects, 7),
  ]
}

pub spec fn slot_at(objects: [Object], role: Int) -> Slot { objects.get(role)?.slot else 0 }

spec fn dead_roles(census: Census, objects: [Object], depth: Int) -> RoleSet {
  opaque

  claim every role in 0..max_roles {
    has_bit(result, role) == (role < depth and is_dead(census, objects, role))
  }

  if depth <= 0 { return 0 }
  earlier = dead_roles(census, objects, depth - 1)
  if depth <= max_roles and is_dead(census, objects, depth - 1) {
    earlier | u8(1 << (depth - 1))
  } else {
    earlier
  }
}

spec fn is_dead(census: Census, objects: [Object], role: Int) -> Bool {
  objects.get(role) is some(object) and not census.is_alive(object)
}

// A rule may start at any time, among objects that are living or dead.
pub proof fn new_pool_is_faithful(pool: Pool, census: Census) {
  require pool.is_new(), census.is_sound()
  claim is_faithful(pool, [], census)

  prove every depth in 0..=max_roles, objects: [Object] {
    if depth <= objects.size { agrees(pool, [], census, objects, depth) }
  } by {
    // Only the root has an outlook, and it's in the start state.
    pool.outlook_is_of_lineage(0, key_of(objects), census.named)
    prove agrees(pool, [], census, objects, 0)
    if depth > 0 { unmet_objects_agree(pool, [], census, objects, 0, depth) }
  }
}

// It doesn't matter how a pool lists its rows.
pub proof fn same_statuses_keep_faith(
  was: Pool,
  after: Pool,
  history: [Happening],
  census: Census,
) {
  require is_faithful(was, history, census), after.has_statuses_of(was)
  claim is_faithful(after, history, census)

  pool.same_statuses_same_outlooks(was, after, census.named)
}

pub proof fn allocating_keeps_faith(
  pool: Pool,
  history: [Happening],
  before: Census,
  after: Census,
  added: Object,
) {
  require is_faithful(pool, history, before),
    before.is_sound(),
    after.is_sound(),
    after.is_after_allocating(before, added)
  claim is_faithful(pool, history, after)

  prove every depth in 0..=max_roles, objects: [Object] {
    if depth <= objects.size and are_allocated(after, objects, depth) {
      agrees(pool, history, after, objects, depth)
    }
  } by {
    known = objects[..depth].find_where(object => object.number >= before.next_number) else depth
    prove are_allocated(before, objects, known) and agrees(pool, history, before, objects, known)
    futures.same_roles(dead_roles(before, objects, known), dead_roles(after, objects, known))
    prove have_slots(after, objects, known) == have_slots(before, objects, known)
    prove agrees(pool, history, after, objects, known)
    if known < depth {
      new_object_is_unmet(history, objects, depth, known, before.next_number)
      if have_slots(after, objects, depth) {
        prove not before.is_in_use(key_of(objects)[known])

        // So nothing is kept for any combination that has the new object.
        prove every deeper in known + 1..=depth { pool.status(deeper, key_of(objects)) is :absent }
      }

      unmet_objects_agree(pool, history, after, objects, known, depth)
    }
  }
}

// A combination that's known no better than its ancestor has that one's outlook, or none.
proof fn unmet_objects_agree(
  pool: Pool,
  history: [Happening],
  census: Census,
  objects: [Object],
  known: Int,
  depth: Int,
) {
  require census.is_sound(),
    0 <= known < depth <= min(objects.size, max_roles),
    agrees(pool, history, census, objects, known)
  require run_after(history, objects, depth) == run_after(history, objects, known)
  require not have_slots(census, objects, depth)
    or every deeper in known + 1..=depth { pool.status(deeper, key_of(objects)) is :absent }
  claim agrees(pool, history, census, objects, depth)

  (key, dead) = (key_of(objects), dead_roles(census, objects, depth))
  lineage.outlooks_extend(
    pool.machine(),
    run_after(history, objects, known),
    known,
    dead_roles(census, objects, known),
    depth,
    dead,
  )
  if have_slots(census, objects, depth) {
    futures.same_roles(dead, roles_in(key, depth, census.named))
    pool.outlook_is_of_lineage(depth, key, census.named)
    pool.outlook_is_of_lineage(known, key, census.named)
    prove nearest(pool.lineage(key), depth) == nearest(pool.lineage(key), known)
    lineage.outlooks_extend(
      pool.machine(),
      run_of(pool.lineage(key), known),
      known,
      roles_in(key, known, census.named),
      depth,
      dead,
    )
  }
}

pub proof fn collecting_keeps_faith(
  was: Pool,
  pool: Pool,
  history: [Happening],
  before: Census,
  after: Census,
  dead: BitSet,
) {
  require is_faithful(was, history, before),
    before.is_sound(),
    after.is_sound(),
    after.is_after_collecting(before, dead)
  require pool.is_after_sweep(was, dead, after.named)
  claim is_faithful(pool, history, after)

  prove pool.names_none_of(slot => not after.is_in_use(slot))
  prove every depth in 0..=max_roles, objects: [Object] {
    if depth <= objects.size and are_allocated(after, objects, depth) {
      agrees(pool, history, after, objects, depth)
    }
  } by {
    collecting_keeps_agreement(was, pool, history, before, after, dead, objects, depth)
  }
}

proof fn collecting_keeps_agreement(
  was: Pool,
  pool: Pool,
  history: [Happening],
  before: Census,
  after: Census,
  dead: BitSet,
  objects: [Object],
  depth: Int,
) {
  require 0 <= depth <= min(objects.size, max_roles), agrees(was, history, before, objects, depth)
  require before.is_sound(),
    after.is_sound(),
    after.is_after_collecting(before, dead),
    pool.machine() == was.machine()

  key = key_of(objects)

  require pool.outlook(depth, key, dead) == was.outlook(depth, key, dead),
    pool.names_none_of(slot => not after.is_in_use(slot))

  claim agrees(pool, history, after, objects, depth)

  (earlier, now) = (dead_roles(before, objects, depth), dead_roles(after, objects, depth))
  lineage.deaths_narrow_outlooks(
    was.machine(),
    run_after(history, objects, depth),
    depth,
    earlier,
    now,
  )
  if have_slots(before, objects, depth) {
    futures.same_roles(earlier, roles_in(key, depth, before.named))
    futures.same_roles(now, roles_in(key, depth, dead))
    was.outlook_is_of_lineage(depth, key, before.named)
    was.outlook_is_of_lineage(depth, key, dead)
    lineage.deaths_narrow_outlooks(
      was.machine(),
      run_of(was.lineage(key), depth),
      depth,
      earlier,
      now,
    )
    prove outlook(was.machine(), run_after(history, objects, depth), depth, now)
      == pool.outlook(depth, key, dead)
    pool.outlook_is_of_lineage(depth, key, dead)
    pool.outlook_is_of_lineage(depth, key, after.named)
    if have_slots(after, objects, depth) {
      futures.same_roles(now, roles_in(key, depth, after.named))
    } else {
      // Nothing names a slot that was given up, so the run had yet to meet its dead object.
      prove any role in nearest(pool.lineage(key), depth)..depth { has_bit(now, role) }
    }
  }
}

// Whether the key has the event's objects, which are alive.
pub spec fn is_key_of(event: Key, happening: Happening, census: Census) -> Bool {
  (every object in happening.objects { census.is_alive(object) }) and every role in 0..max_roles {
    if has_bit(happening.trigger.roles, role) {
      object_for(happening.roles, happening.objects, role, 0) is some(object)
        and event[role] == object.slot
    }
  }
}

// The reports are those that the pool was due to make, for the objects that now have their slots.
pub proof fn observing_keeps_faith(
  was: Pool,
  pool: Pool,
  history: [Happening],
  census: Census,
  happening: Happening,
  event: Key,
) {
  trigger = happening.trigger

  require is_faithful(was, history, census), census.is_sound(), is_key_of(event, happening, census)
  require was.machine().triggers.has(trigger), pool.has_taken(was, trigger, event)

  claim is_faithful(pool, history + [happening], census)
  claim every depth in 0..=max_roles, objects: [Object] {
    if depth <= objects.size {
      reports_agree(was, history, census, happening, event, objects, depth)
    }
  }

  prove every depth in 1..=max_roles, key: Key {
    pool.status(depth, key) is :absent or every role in 0..depth { census.is_in_use(key[role]) }
  } by {
    was.step_has_known_objects(trigger, event, depth, key, slot => not census.is_in_use(slot))
  }

  prove every depth in 0..=max_roles, objects: [Object] {
    if depth <= objects.size {
      reports_agree(was, history, census, happening, event, objects, depth)
        and if are_allocated(census, objects, depth) {
          agrees(pool, history + [happening], census, objects, depth)
        }
    }
  } by {
    was.step_has_known_objects(
      trigger,
      event,
      depth,
      key_of(objects),
      slot => not census.is_in_use(slot),
    )
    if objects[..depth].find_where(object => object.number >= census.next_number) is some(role) {
      new_object_is_unmet(history, objects, depth, role, census.next_number)
      prove if happening.applies_to(objects, depth) { not has_bit(trigger.roles, role) }
      prove not happening.is_violation(history, objects, depth)
        and not have_slots(census, objects, depth)
    } else {
      observing_keeps_agreement(was, pool, history, census, happening, event, objects, depth)
    }
  }
}

pub spec fn reports_agree(
  pool: Pool,
  history: [Happening],
  census: Census,
  happening: Happening,
  event: Key,
  objects: [Object],
  depth: Int,
) -> Bool {
  Int(happening.is_violation(history, objects, depth))
    == if are_latest(census, objects, depth) {
      violations_in(pool.step_due(happening.trigger, event, depth, key_of(objects)))
    } else {
      0
    }
}

proof fn observing_keeps_agreement(
  was: Pool,
  pool: Pool,
  history: [Happening],
  census: Census,
  happening: Happening,
  event: Key,
  objects: [Object],
  depth: Int,
) {
  trigger = happening.trigger
  key = key_of(objects)

  require 0 <= depth <= min(objects.size, max_roles), agrees(was, history, census, objects, depth)
  require census.is_sound(),
    is_key_of(event, happening, census),
    was.machine().triggers.has(trigger),
    pool.has_taken(was, trigger, event)

  claim agrees(pool, history + [happening], census, objects, depth)
  claim Int(happening.is_violation(history, objects, depth))
    == if have_slots(census, objects, depth) {
      violations_in(was.step_due(trigger, event, depth, key))
    } else {
      0
    }

  (run, dead) = (run_after(history, objects, depth), dead_roles(census, objects, depth))
  applies = happening.applies_to(objects, depth)
  prove run_after(history + [happening], objects, depth)
    == if applies { run.after(trigger) } else { run }
  if applies {
    lineage.events_follow_outlooks(was.machine(), run, trigger, depth, dead)
  }

  if have_slots(census, objects, depth) {
    prove applies == (trigger.depth() <= depth and matches(key, event, trigger.roles))
    futures.same_roles(dead, roles_in(key, depth, census.named))
    was.outlook_is_of_lineage(depth, key, census.named)
    pool.outlook_is_of_lineage(depth, key, census.named)
    was.event_moves_run(pool, trigger, event, depth, key)
    if applies and run_of(was.lineage(key), depth) is some(own) {
      lineage.events_follow_outlooks(was.machine(), own, trigger, depth, dead)
    }
  }
}
