// Puts the plain model and three monitors through the same random history. One monitor collects
// after every step, one now and then, and one only at the end.
import random { Rng }
import watchers { Monitor, Object, Rule, Violation }
import ./model { Model }
import ./random_rules { object_counts, random_list, random_rule }

const max_objects = 7

// The objects are listed by number.
data Subject {
  monitor: Monitor,
  objects: List<Object> = [],
  // Whether it sends an event to each rule in turn, where the model observes it.
  is_sending: Bool = false,
}

data World { model: Model, subjects: List<Subject>, allocated_count: Size = 0 }

fn World.allocate(edit self) {
  @model.holds.push(@allocated_count)
  @allocated_count += 1
  for edit subject in @subjects { subject.objects.push(subject.monitor.allocate()) }
}

fn World.hold(edit self, number: Int) {
  @model.holds.push(number)
  for edit subject in @subjects { subject.monitor.hold(subject.objects[number]) }
}

fn World.release(edit self, at: Size) {
  number = @model.holds.remove(at)
  for edit subject in @subjects { subject.monitor.release(subject.objects[number]) }
}

fn World.link(edit self, from: Int, to: Int) {
  @model.links.push((from, to))
  for edit subject in @subjects {
    subject.monitor.link(subject.objects[from], subject.objects[to])
  }
}

fn World.unlink(edit self, at: Size) {
  (from, to) = @model.links.remove(at)
  for edit subject in @subjects {
    subject.monitor.unlink(subject.objects[from], subject.objects[to])
  }
}

// Every random rule has every event.
fn World.observe(edit self, name: Str, numbers: [Int], recipient: Str? = none) {
  expected = @model.observe(name, numbers, recipient)
  for edit subject in @subjects {
    (event, objects) = (subject.monitor.event(name), numbers.map(number => subject.objects[number]))
    var violations = List<Violation>()
    if recipient is some(rule) {
      violations = subject.monitor.send(rule, event, objects)
    } else if subject.is_sending {
      for rule in @model.rules {
        violations += subject.monitor.send(rule.name, event, objects)
      }
    } else {
      violations = subject.monitor.observe(event, objects)
    }

    expect violations.map(v => (v.rule, v.objects.map(object => Int(object.number)))) == expected
  }
}

fn World.reload(edit self, rules: [Rule]) {
  @model.reload(rules)
  for edit subject in @subjects { _ = subject.monitor.reload(rules) }
}

// Collects in the first few monitors.
fn World.collect(edit self, how_many: Size) {
  alive = @model.reachable()
  with_future = @model.count_with_future()
  for edit subject in @subjects[..how_many] {
    _ = subject.monitor.collect()
    for number, object in subject.objects {
      expect subject.monitor.is_alive(object) == alive.has(number)
    }

    expect subject.monitor.object_count() == alive.size
    expect subject.monitor.watcher_count() == with_future
  }
}

// Like a real program, this only uses objects that it can reach.
fn World.take_random_step(edit self, edit rng: Rng, recipient: Str?) {
  alive = @model.reachable()
  if alive.size < 3 and @allocated_count < max_objects { return @allocate() }
  if alive.is_empty() { return }
  picked = List.filled_by(3, _ => alive[rng.below(alive.size)])
  match rng.below(30) {
    0 => @hold(picked[0])
    1..=3 => @release(rng.below(@model.holds.size))
    4 => @link(picked[0], picked[1])
    5 => if @model.links.find_where(((from, _)) => from == picked[0]) is some(at) { @unlink(at) }
    else => {
      event = rng.below(object_counts.size)
      @observe("{event}", picked[..object_counts[event]], recipient)
    }
  }
}

fn check_history(seed: Int, has_reloads: Bool = false, has_sends: Bool = false) {
  var rng = random.new(seed)
  var rules: List<Rule> = [random_rule(edit rng, "first"), random_rule(edit rng, "second")]
  var stock = copy rules
  if has_reloads {
    stock += [Rule { ..rules[0], name: "twin" }, random_rule(edit rng, "second")]
  }

  subjects = List.filled_by(3, _ => Subject { monitor: Monitor.new(rules) })
  var world = World { model: Model.new(rules, max_objects), subjects }
  for _ in 0..80 {
    var recipient: Str? = none
    if has_sends {
      if rng.below(3) == 0 { recipient = rules.get(rng.below(max(rules.size, 1)))?.name }
      for edit subject in world.subjects { subject.is_sending = rng.below(2) == 0 }
    }

    world.take_random_step(edit rng, recipient)
    if has_reloads and rng.below(12) == 0 {
      rules = random_list(edit rng, rules, stock)
      world.reload(rules)
    }

    world.collect(if rng.below(10) == 0 { 2 } else { 1 })
  }

  while not world.model.holds.is_empty() { world.release(0) }
  world.collect(3)
  for subject in world.subjects { expect subject.monitor.mark_count() == 0 }
}

test "collection frees exactly what it should, and never changes what's reported" (seed: u32) {
  check_history(seed)
}

test "that's so wherever the reloads fall" (seed: u32) { check_history(seed, has_reloads: true) }

test "that's so whether a rule's events are observed or sent to it" (seed: u32) {
  check_history(seed, has_reloads: true, has_sends: true)
}
