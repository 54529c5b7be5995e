// Gives the package, its plain version and the large model the same calls, and compares every
// answer. The files of histories choose the rules, and which kinds of step to take.
import random { Rng }
import watchers { Event, EventRoles, Misuse, Monitor, Object, Rule, Violation, WrongObjectCount }
import ./driver { refusal_of }
import ./large_model { LargeModel }
import ./plain { PlainMonitor }

// Some rules make a watcher for every pair or triple, so a history sheds objects past this many.
const watcher_budget = 600

// The model frees nothing, so the other two go on without it once it has this many combinations.
const model_budget = 2_000

// The objects are listed by number.
pub data Lockstep {
  monitor: Monitor,
  plain: PlainMonitor,
  model: LargeModel?,
  events: List<EventRoles>,
  // Each event is only looked up once.
  kinds: Map<Text, Event> = Map(),
  objects: List<Object> = [],
  reach: Reach = Reach {},
  // While there's one of these, events are sent to the rule with that name, and not observed.
  recipient: Text? = none,
}

// The highest of each that the model was there to see.
pub data Reach { violation_depth: Size = 0, violation_slot: Size = 0, mark_depth: Size = 0 }

pub fn Lockstep.new(rules: [Rule]) -> Lockstep {
  events = rules.flat_map(rule => rule.events)
  Lockstep {
    monitor: Monitor.new(rules),
    plain: PlainMonitor.new(rules),
    model: LargeModel.new(rules),
    events,
  }
}

pub fn Lockstep.allocate(edit self) -> Int {
  object = @monitor.allocate()
  @plain.allocate()
  expect object.number == @objects.size and object.slot == @plain.slots[object.number]
  @objects.push(object)
  object.number
}

fn Lockstep.hold(edit self, number: Int) {
  @plain.holds.push(number)
  @monitor.hold(@objects[number])
}

pub fn Lockstep.release(edit self, number: Int) {
  at = @plain.holds.find(number) else {
    expect @monitor.release(@objects[number]) fails :not_held(_)
    return
  }

  @plain.holds.remove(at)
  @monitor.release(@objects[number])
}

fn Lockstep.link(edit self, from: Int, to: Int) {
  @plain.links.push((from, to))
  @monitor.link(@objects[from], @objects[to])
}

fn Lockstep.unlink(edit self, from: Int, to: Int) {
  at = @plain.links.find((from, to)) else {
    expect @monitor.unlink(@objects[from], @objects[to]) fails :not_linked(_, _)
    return
  }

  @plain.links.remove(at)
  @monitor.unlink(@objects[from], @objects[to])
}

fn Lockstep.deliver(edit self, event: Event, objects: [Object]) -> List<Violation> {
  rule = @recipient else return @monitor.observe(event, objects)
  @monitor.send(rule, event, objects)
}

pub fn Lockstep.observe(edit self, name: Str, numbers: [Int]) {
  if not @kinds.has(name) { @kinds[name] = @monitor.event(name) }
  (kind, objects) = (@kinds[name], numbers.map(number => @objects[number]))
  if @recipient is some(rule) and @plain.refusal_to_send(rule, name) is some(refusal) {
    expect refusal_of(() => { _ = @deliver(kind, objects) }) == refusal
    return
  }

  violations = @deliver(kind, objects)
  expected = @plain.observe(name, numbers, @recipient)
  expect violations.map(v => (v.rule, v.objects))
    == expected.map(((rule, involved)) => (rule, involved.map(number => @objects[number])))
  expect @monitor.watcher_count() == @plain.watcher_count()
  edit model = @model else return
  expect model.observe(name, numbers, @recipient) == expected
  for violation in violations {
    @reach.violation_depth = max(@reach.violation_depth, violation.objects.size)
    for object in violation.objects {
      @reach.violation_slot = max(@reach.violation_slot, object.slot)
    }
  }
}

pub fn Lockstep.reload(edit self, rules: [Rule]) {
  account = @plain.reload(rules)
  expect @monitor.preview(rules) == account and @monitor.reload(rules) == account
  expect @monitor.watcher_count() == @plain.watcher_count()
  expect @monitor.mark_count() == @plain.mark_count()
  expect @monitor.object_count() == @plain.alive.size
  if edit @model is some(model) { model.reload(rules) }

  // The events that no rule has any more go on being observed.
  for event in rules.flat_map(rule => rule.events) { @events.push_unique(event) }
}

pub fn Lockstep.collect(edit self) {
  (objects, watchers_before) = (@plain.alive.size, @plain.watcher_count())
  @plain.collect()
  freed = @monitor.collect()
  expect freed.objects == objects - @plain.alive.size
  expect freed.watchers == watchers_before - @plain.watcher_count()
  expect @monitor.mark_count() == @plain.mark_count()
  for number, object in @objects { expect @monitor.is_alive(object) == @plain.alive.has(number) }
  if @model is some(model) {
    (with_future, all) = model.count_with_future(@plain.alive)
    expect @monitor.watcher_count() == with_future
    @reach.mark_depth = max(@reach.mark_depth, @plain.deepest_mark())
    if all > model_budget { @model = none }
  }
}

fn Lockstep.release_some(edit self, edit rng: Rng, one_in: Int) {
  for number in @plain.holds.filter(_ => rng.below(one_in) == 0) { @release(number) }
}

// Lets everything die.
pub fn Lockstep.finish(edit self, edit rng: Rng) {
  @release_some(edit rng, 1)
  @collect()
}

// Favors the oldest objects, which so get busy, and the newest, which so meet each other.
pub fn Lockstep.pick(edit self, edit rng: Rng) -> Int {
  if @plain.alive.size < 4 or rng.below(8) == 0 { return @allocate() }
  alive = @plain.alive.keys().sorted()
  match rng.below(4) {
    0 => alive[rng.below(2)]
    1 => alive[rng.below(alive.size)]
    else => alive[alive.size - 1 - rng.below(4)]
  }
}

// Repeats an event, with other objects in one of its places.
fn Lockstep.observe_burst(edit self, edit rng: Rng, count: Int) {
  event = @events[rng.below(@events.size)]
  var numbers = event.roles.map(_ => @pick(edit rng))
  (place, is_fresh) = (rng.below(max(numbers.size, 1)), rng.below(2) == 0)
  for pass in 0..count {
    if pass > 0 and not numbers.is_empty() {
      numbers[place] = if is_fresh { @allocate() } else { @pick(edit rng) }
    }

    if @plain.watcher_count() < 2 * watcher_budget { @observe(event.name, numbers) }
  }
}

// A shortcut mustn't let a bad call through. Later steps show whether one changed anything.
fn Lockstep.try_bad_calls(edit self, edit rng: Rng) {
  event = @events[rng.below(@events.size)]
  numbers = event.roles.map(_ => @pick(edit rng))
  extra = @pick(edit rng)
  var objects = numbers.map(number => @objects[number])
  kind = @monitor.event(event.name)
  expect @deliver(kind, objects + [@objects[extra]]) fails WrongObjectCount { .. }
  if objects.is_empty() { return }
  expect @deliver(kind, objects[1..]) fails WrongObjectCount { .. }
  dead = rng.choice(@objects.filter(object => not @plain.alive.has(object.number))) else return
  objects[rng.below(objects.size)] = dead
  expect @deliver(kind, objects) fails Misuse.dead_object(_)
}

// Has an event that affects some watcher, unless one of its objects is dead.
pub fn Lockstep.lead_a_watcher(edit self, edit rng: Rng) {
  (name, objects) = @plain.suggest_event(edit rng) else return
  if objects.any(object => object is some(number) and not @plain.alive.has(number)) { return }
  @observe(name, objects.map(object => object else @pick(edit rng)))
}

pub fn Lockstep.take_random_step(edit self, edit rng: Rng) {
  match rng.below(60) {
    0 => @hold(@pick(edit rng))
    1..=4 => @release(@pick(edit rng))
    5..=6 => @link(@pick(edit rng), @pick(edit rng))
    7 => @unlink(@pick(edit rng), @pick(edit rng))
    8 => if rng.choice(@plain.links) is some((from, to)) { @unlink(from, to) }
    9 => {
      owner = @pick(edit rng)
      for _ in 0..rng.below(80) {
        owned = @allocate()
        @link(owner, owned)
        @release(owned)
      }
    }
    10 => @release_some(edit rng, 1 + rng.below(6))
    11..=15 => @collect()
    16 => @observe_burst(edit rng, 24)
    17..=24 => @observe_burst(edit rng, 4)
    25..=26 => @try_bad_calls(edit rng)
    else => @observe_burst(edit rng, 1)
  }

  if @plain.watcher_count() > watcher_budget {
    @release_some(edit rng, 2)
    @collect()
  }
}
