// Long random histories in which two monitors are given each other's objects and events.
import random { Rng }
import watchers { Event, Rule }
import ../test/samples { renewable_roster, stale_duty, uncertified_plane }
import ./driver { refusal_of }
import ./lockstep { Lockstep }
import ./random_rules { random_rule }

fn pick_event(run: Lockstep, edit rng: Rng) -> Event {
  run.monitor.event(run.events[rng.below(run.events.size)].name)
}

// Makes a call that has at least one of the stranger's objects, or its event. The others are the
// monitor's own, living or dead, and an event may have the wrong number of them.
fn try_foreign_call(edit run: Lockstep, stranger: Lockstep, edit rng: Rng) {
  foreign = rng.choice(stranger.objects) else return
  own = rng.choice(run.objects) else return
  expect not run.monitor.is_alive(foreign) and not run.objects.has(foreign)

  (own_event, foreign_event) = (pick_event(run, edit rng), pick_event(stranger, edit rng))
  var objects = List.filled_by(rng.below(4), _ => run.objects[rng.below(run.objects.size)])
  (from, to) = if rng.below(2) == 0 { (own, foreign) } else { (foreign, own) }
  call = rng.below(6)
  culprit = if call == 4 { "the event" } else { "object {foreign}" }
  expect refusal_of(() => match call {
    0 => run.monitor.hold(foreign)
    1 => run.monitor.release(foreign)
    2 => run.monitor.link(from, to)
    3 => run.monitor.unlink(from, to)
    4 => { _ = run.monitor.observe(foreign_event, objects) }
    else => {
      objects.insert(rng.below(objects.size + 1), foreign)
      _ = run.monitor.observe(own_event, objects)
    }
  }) == "{culprit} is another monitor's"
}

test "two monitors refuse all of each other's objects and events, and go on as before" (seed: u32) {
  var rng = random.new(seed)
  choices: [[Rule]] = [
    [renewable_roster(), stale_duty(), uncertified_plane()],
    [random_rule(edit rng, "random")],
  ]
  var first = Lockstep.new(choices[rng.below(2)]), second = Lockstep.new(choices[rng.below(2)])
  for _ in 0..100 {
    first.take_random_step(edit rng)
    for _ in 0..3 { try_foreign_call(edit first, second, edit rng) }
    swap(edit first, edit second)
  }
}
