// Compares the package with the plain model, on random rules and random histories.
import random
import watchers { Monitor }
import ./model { Model }
import ./random_rules { object_counts, random_rule }

test "each combination of objects is judged by its own events" (seed: u32) {
  var rng = random.new(seed)
  rules = [random_rule(edit rng, "first"), random_rule(edit rng, "second")]
  var monitor = Monitor.new(rules), model = Model.new(rules, 3)
  objects = List.filled_by(3, _ => monitor.allocate())
  for _ in 0..40 {
    event = rng.below(object_counts.size)
    numbers = List.filled_by(object_counts[event], _ => rng.below(objects.size))
    violations = monitor.observe(monitor.event("{event}"), numbers.map(n => objects[n]))
    reported = violations.map(v => (v.rule, v.objects.map(object => Int(object.number))))
    expect reported == model.observe("{event}", numbers)
  }

  expect monitor.watcher_count() == model.watcher_count()
}
