// Puts the package, its plain version and the large model through the same long history, and
// compares every answer.
import random { Rng }
import watchers {
  Event, EventRoles, Forbidden, InvalidRule, Misuse, Monitor, Move, Object, Rule, Violation,
  WrongObjectCount,
}
import ../samples {
  late_duty, stale_duty, stale_shift, renewable_roster, unbriefed, uncertified_plane,
}
import ./large_model { LargeModel }
import ./plain { PlainMonitor }
import ./random_rules { keep_if_valid, random_list, random_relay, random_rule, with_surprises }
import ./driver { refusal_of }

// Some rules make a watcher for every pair or triple, so a history sheds objects past this many.
const watcher_budget = 600

// The model frees nothing, so the other two go on without it once it has this many combinations.
const model_budget = 2_000

// The objects are listed by number.
type Pair {
  monitor: Monitor,
  plain: PlainMonitor,
  model: LargeModel?,
  events: List<EventRoles>,
  // Each event is only looked up once.
  kinds: Map<Text, Event> = Map(),
  objects: List<Object> = [],
  reach: Reach = Reach {},
  // While there's one of these, events are sent to the rule with that name, and not observed.
  recipient: Text? = none,
}

// The highest of each that the model was there to see.
data Reach { violation_depth: Size = 0, violation_slot: Size = 0, mark_depth: Size = 0 }

fn Pair.new(rules: [Rule]) -> Pair {
  events = rules.flat_map(rule => rule.events)
  Pair {
    monitor: Monitor.new(rules),
    plain: PlainMonitor.new(rules),
    model: LargeModel.new(rules),
    events,
  }
}

fn Pair.allocate(edit self) -> Int {
  object = @monitor.allocate()
  @plain.allocate()
  expect object.number == @objects.size and object.slot == @plain.slots[object.number]
  @objects.push(object)
  object.number
}

fn Pair.hold(edit self, number: Int) {
  @plain.holds.push(number)
  @monitor.hold(@objects[number])
}

fn Pair.release(edit self, number: Int) {
  at = @plain.holds.find(number) else {
    expect @monitor.release(@objects[number]) fails :not_held(_)
    return
  }

  @plain.holds.remove(at)
  @monitor.release(@objects[number])
}

fn Pair.link(edit self, from: Int, to: Int) {
  @plain.links.push((from, to))
  @monitor.link(@objects[from], @objects[to])
}

fn Pair.unlink(edit self, from: Int, to: Int) {
  at = @plain.links.find((from, to)) else {
    expect @monitor.unlink(@objects[from], @objects[to]) fails :not_linked(_, _)
    return
  }

  @plain.links.remove(at)
  @monitor.unlink(@objects[from], @objects[to])
}

fn Pair.deliver(edit self, event: Event, objects: [Object]) -> List<Violation> {
  rule = @recipient else return @monitor.observe(event, objects)
  @monitor.send(rule, event, objects)
}

fn Pair.observe(edit self, name: Str, numbers: [Int]) {
  if not @kinds.has(name) { @kinds[name] = @monitor.event(name) }
  (kind, objects) = (@kinds[name], numbers.map(number => @objects[number]))
  if @recipient is some(rule) and @plain.refusal_to_send(rule, name) is some(refusal) {
    expect refusal_of(() => { _ = @deliver(kind, objects) }) == refusal
    return
  }

  violations = @deliver(kind, objects)
  expected = @plain.observe(name, numbers, @recipient)
  expect violations.map(v => (v.rule, v.objects))
    == expected.map(((rule, involved)) => (rule, involved.map(number => @objects[number])))
  expect @monitor.watcher_count() == @plain.watcher_count()
  edit model = @model else return
  expect model.observe(name, numbers, @recipient) == expected
  for violation in violations {
    @reach.violation_depth = max(@reach.violation_depth, violation.objects.size)
    for object in violation.objects {
      @reach.violation_slot = max(@reach.violation_slot, object.slot)
    }
  }
}

// A shortcut mustn't let a bad call through. Later steps show whether one changed anything.
fn Pair.try_bad_calls(edit self, edit rng: Rng) {
  event = @events[rng.below(@events.size)]
  numbers = event.roles.map(_ => @pick(edit rng))
  extra = @pick(edit rng)
  var objects = numbers.map(number => @objects[number])
  kind = @monitor.event(event.name)
  expect @deliver(kind, objects + [@objects[extra]]) fails WrongObjectCount { .. }
  if objects.is_empty() { return }
  expect @deliver(kind, objects[1..]) fails WrongObjectCount { .. }
  dead = rng.choice(@objects.filter(object => not @plain.alive.has(object.number))) else return
  objects[rng.below(objects.size)] = dead
  expect @deliver(kind, objects) fails Misuse.dead_object(_)
}

fn Pair.collect(edit self) {
  (objects, watchers_before) = (@plain.alive.size, @plain.watcher_count())
  @plain.collect()
  freed = @monitor.collect()
  expect freed.objects == objects - @plain.alive.size
  expect freed.watchers == watchers_before - @plain.watcher_count()
  expect @monitor.mark_count() == @plain.mark_count()
  for number, object in @objects { expect @monitor.is_alive(object) == @plain.alive.has(number) }
  if @model is some(model) {
    (with_future, all) = model.count_with_future(@plain.alive)
    expect @monitor.watcher_count() == with_future
    @reach.mark_depth = max(@reach.mark_depth, @plain.deepest_mark())
    if all > model_budget { @model = none }
  }
}

// Favors the oldest objects, which so get busy, and the newest, which so meet each other.
fn Pair.pick(edit self, edit rng: Rng) -> Int {
  if @plain.alive.size < 4 or rng.below(8) == 0 { return @allocate() }
  alive = @plain.alive.keys().sorted()
  match rng.below(4) {
    0 => alive[rng.below(2)]
    1 => alive[rng.below(alive.size)]
    else => alive[alive.size - 1 - rng.below(4)]
  }
}

// Repeats an event, with other objects in one of its places.
fn Pair.observe_burst(edit self, edit rng: Rng, count: Int) {
  event = @events[rng.below(@events.size)]
  var numbers = event.roles.map(_ => @pick(edit rng))
  (place, is_fresh) = (rng.below(max(numbers.size, 1)), rng.below(2) == 0)
  for pass in 0..count {
    if pass > 0 and not numbers.is_empty() {
      numbers[place] = if is_fresh { @allocate() } else { @pick(edit rng) }
    }

    if @plain.watcher_count() < 2 * watcher_budget { @observe(event.name, numbers) }
  }
}

fn Pair.release_some(edit self, edit rng: Rng, one_in: Int) {
  for number in @plain.holds.filter(_ => rng.below(one_in) == 0) { @release(number) }
}

fn Pair.take_random_step(edit self, edit rng: Rng) {
  match rng.below(60) {
    0 => @hold(@pick(edit rng))
    1..=4 => @release(@pick(edit rng))
    5..=6 => @link(@pick(edit rng), @pick(edit rng))
    7 => @unlink(@pick(edit rng), @pick(edit rng))
    8 => if rng.choice(@plain.links) is some((from, to)) { @unlink(from, to) }
    9 => {
      owner = @pick(edit rng)
      for _ in 0..rng.below(80) {
        owned = @allocate()
        @link(owner, owned)
        @release(owned)
      }
    }
    10 => @release_some(edit rng, 1 + rng.below(6))
    11..=15 => @collect()
    16 => @observe_burst(edit rng, 24)
    17..=24 => @observe_burst(edit rng, 4)
    25..=26 => @try_bad_calls(edit rng)
    else => @observe_burst(edit rng, 1)
  }

  if @plain.watcher_count() > watcher_budget {
    @release_some(edit rng, 2)
    @collect()
  }
}

fn check_history(rules: [Rule], edit rng: Rng) {
  var pair = Pair.new(rules)
  for _ in 0..300 { pair.take_random_step(edit rng) }
  pair.release_some(edit rng, 1)
  pair.collect()
}

// Adds a few events, moves and forbidden events to a rule.
fn varied(take rule: Rule, edit rng: Rng) -> Rule {
  var states = Set.of(rule.moves.map(move => move.to)).keys() + [rule.start, "other"]
  for extra in 0..rng.below(3) {
    roles = rule.roles.filter(_ => rng.below(2) == 0)
    rule.events.push(EventRoles { name: "extra {extra} of {roles.size}", roles })
  }

  for _ in 0..rng.below(6) {
    (from, to) = (states[rng.below(states.size)], states[rng.below(states.size)])
    on = rule.events[rng.below(rule.events.size)].name
    keep_if_valid(
      edit rule,
      if rng.below(4) == 0 {
        Rule { ..rule, forbidden: rule.forbidden + [Forbidden { state: from, on }] }
      } else {
        Rule { ..rule, moves: rule.moves + [Move { from, on, to }] }
      },
    )
  }

  rule
}

test "an airline's rules get the plain version's answers" (seed: u32) {
  var rng = random.new(seed)
  check_history([renewable_roster(), stale_duty(), uncertified_plane()], edit rng)
}

test "variations on those rules get the plain version's answers" (seed: u32) {
  var rng = random.new(seed)
  other = [renewable_roster(), stale_shift(), uncertified_plane()][rng.below(3)]
  check_history([varied(stale_duty(), edit rng), varied(other, edit rng)], edit rng)
}

test "random rules get the plain version's answers" (seed: u32) {
  var rng = random.new(seed)
  check_history([random_rule(edit rng, "first"), random_rule(edit rng, "second")], edit rng)
}

// Has an event that affects some watcher, unless one of its objects is dead.
fn Pair.lead_a_watcher(edit self, edit rng: Rng) {
  (name, objects) = @plain.suggest_event(edit rng) else return
  if objects.any(object => object is some(number) and not @plain.alive.has(number)) { return }
  @observe(name, objects.map(object => object else @pick(edit rng)))
}

fn check_led_history(rules: [Rule], edit rng: Rng) -> ignorable Reach {
  var pair = Pair.new(rules)
  for _ in 0..120 {
    for _ in 0..3 { pair.lead_a_watcher(edit rng) }
    pair.take_random_step(edit rng)
  }

  pair.release_some(edit rng, 1)
  pair.collect()
  pair.reach
}

fn check_relays(seed: Int, role_count: Size) -> ignorable Reach {
  var rng = random.new(seed)
  relay = random_relay(edit rng, role_count)
  rules = [with_surprises(edit rng, relay, "first"), with_surprises(edit rng, relay, "second")]
  check_led_history(rules, edit rng)
}

type RoleCount = Int where 2 <= it <= 8

test "rules of up to eight roles get the same answers" (seed: u32, role_count: RoleCount) {
  check_relays(seed, role_count)
}

test "the model is still there when those histories get deep and large" {
  reaches = List.filled_by(40, seed => check_relays(seed, 8))
  expect reaches.count(reach => reach.violation_depth == 8) >= 10
  expect reaches.count(reach => reach.mark_depth == 8) >= 10
  expect reaches.count(reach => reach.violation_slot >= 64) >= 10
}

// Gives a roster some new plans and duties, and then lets all of one kind die, or most of them.
fn Pair.raise_and_lose_a_family(edit self, edit rng: Rng) {
  roster = if rng.below(2) == 0 { @allocate() } else { @pick(edit rng) }
  plans = List.filled_by(rng.below(4), _ => @allocate())
  for plan in plans { @observe("assign", [plan, roster]) }
  for _ in 0..rng.below(3) { @lead_a_watcher(edit rng) }
  duties = List.filled_by(1 + rng.below(8), _ => @allocate())
  for duty in duties { @observe("issue", [roster, duty]) }
  for kind in [plans, duties, [roster]] {
    if rng.below(2) == 0 { continue }
    for number in kind.filter(_ => rng.below(8) > 0) { @release(number) }
  }

  @collect()

  // A mark only shows when an event tries to start its watcher again.
  if rng.below(2) == 0 or not @plain.alive.has(roster) { return }
  @observe("close", [roster])
  survivors = duties.filter(number => @plain.alive.has(number))
  for duty in survivors { @observe("issue", [roster, duty]) }
  @observe("close", [roster])
  for duty in survivors { @observe("sign in", [duty]) }
}

test "families that lose their plans or their duties get the same answers" (seed: u32) {
  var rng = random.new(seed), rules: List<Rule> = [stale_duty(), late_duty(), renewable_roster()]
  for edit rule in rules[..2] {
    if rng.below(3) == 0 { rule.roles.swap(0, 1) }
    if rng.below(2) == 0 { rule = varied(rule, edit rng) }
  }

  var pair = Pair.new(rules)
  for _ in 0..30 {
    pair.raise_and_lose_a_family(edit rng)
    for _ in 0..rng.below(6) { pair.take_random_step(edit rng) }
  }

  pair.release_some(edit rng, 1)
  pair.collect()
}

fn Pair.pick_event(self, edit rng: Rng) -> Event {
  @monitor.event(@events[rng.below(@events.size)].name)
}

// Makes a call that has at least one of the stranger's objects, or its event. The others are the
// monitor's own, living or dead, and an event may have the wrong number of them.
fn Pair.try_foreign_call(edit self, stranger: Pair, edit rng: Rng) {
  foreign = rng.choice(stranger.objects) else return
  own = rng.choice(@objects) else return
  expect not @monitor.is_alive(foreign) and not @objects.has(foreign)

  (own_event, foreign_event) = (@pick_event(edit rng), stranger.pick_event(edit rng))
  var objects = List.filled_by(rng.below(4), _ => @objects[rng.below(@objects.size)])
  (from, to) = if rng.below(2) == 0 { (own, foreign) } else { (foreign, own) }
  call = rng.below(6)
  culprit = if call == 4 { "the event" } else { "object {foreign}" }
  expect refusal_of(() => match call {
    0 => @monitor.hold(foreign)
    1 => @monitor.release(foreign)
    2 => @monitor.link(from, to)
    3 => @monitor.unlink(from, to)
    4 => { _ = @monitor.observe(foreign_event, objects) }
    else => {
      objects.insert(rng.below(objects.size + 1), foreign)
      _ = @monitor.observe(own_event, objects)
    }
  }) == "{culprit} is another monitor's"
}

test "two monitors refuse all of each other's objects and events, and go on as before" (seed: u32) {
  var rng = random.new(seed)
  choices: [[Rule]] = [
    [renewable_roster(), stale_duty(), uncertified_plane()],
    [random_rule(edit rng, "random")],
  ]
  var first = Pair.new(choices[rng.below(2)]), second = Pair.new(choices[rng.below(2)])
  for _ in 0..100 {
    first.take_random_step(edit rng)
    for _ in 0..3 { first.try_foreign_call(second, edit rng) }
    swap(edit first, edit second)
  }
}

fn Pair.reload(edit self, rules: [Rule]) {
  account = @plain.reload(rules)
  expect @monitor.preview(rules) == account and @monitor.reload(rules) == account
  expect @monitor.watcher_count() == @plain.watcher_count()
  expect @monitor.mark_count() == @plain.mark_count()
  expect @monitor.object_count() == @plain.alive.size
  if edit @model is some(model) { model.reload(rules) }

  // The events that no rule has any more go on being observed.
  for event in rules.flat_map(rule => rule.events) { @events.push_unique(event) }
}

// Its last rule changes a known event. Later steps show whether the earlier ones changed anything.
fn Pair.try_bad_reload(edit self, rules: [Rule], edit rng: Rng) {
  var event = copy @events[rng.below(@events.size)]
  event.roles = List.filled(event.roles.size + 1, "_")
  bad = Rule { name: "bad", roles: [], events: [event], start: "0", moves: [], forbidden: [] }
  expect @monitor.reload(rules + [bad]) fails InvalidRule { rule: "bad", .. }
}

// The monitor begins with the first three rules of the stock, and is reloaded now and then. A
// send may be to any rule of the stock, running or not.
fn check_reloaded_history(stock: [Rule], edit rng: Rng, has_sends: Bool = false) {
  var rules = copy stock[..3], pair = Pair.new(rules)
  for _ in 0..120 {
    if has_sends { pair.recipient = stock.get(rng.below(2 * stock.size))?.name }
    for _ in 0..3 { pair.lead_a_watcher(edit rng) }
    pair.take_random_step(edit rng)
    if rng.below(20) == 0 {
      pair.try_bad_reload(random_list(edit rng, rules, stock), edit rng)
    }

    while rng.below(12) == 0 {
      rules = random_list(edit rng, rules, stock)
      pair.reload(rules)
    }
  }

  pair.release_some(edit rng, 1)
  pair.collect()
}

test "an airline's rules get the same answers across reloads" (seed: u32) {
  var rng = random.new(seed)
  stock = [renewable_roster(), stale_duty(), unbriefed(), uncertified_plane(), stale_shift()]
  check_reloaded_history(stock + [varied(stale_duty(), edit rng)], edit rng)
}

test "random rules get the same answers across reloads" (seed: u32) {
  var rng = random.new(seed)
  stock = ["first", "second", "third", "first"].map(name => random_rule(edit rng, name))
  check_reloaded_history(stock, edit rng)
}

test "rules of up to eight roles get the same answers across reloads" (
  seed: u32,
  role_count: RoleCount,
) {
  var rng = random.new(seed)
  relay = random_relay(edit rng, role_count)
  stock = ["first", "second", "third", "first"].map(name => with_surprises(edit rng, relay, name))
  check_reloaded_history(stock, edit rng)
}

test "an airline's rules get the same answers when some events are sent" (seed: u32) {
  var rng = random.new(seed)
  stock = [renewable_roster(), varied(stale_duty(), edit rng), unbriefed(), uncertified_plane()]
  check_reloaded_history(stock, edit rng, has_sends: true)
}

test "rules of up to eight roles get the same answers when some events are sent" (
  seed: u32,
  role_count: RoleCount,
) {
  var rng = random.new(seed)
  relay = random_relay(edit rng, role_count)
  stock = ["first", "second", "third", "first"].map(name => with_surprises(edit rng, relay, name))
  check_reloaded_history(stock, edit rng, has_sends: true)
}
