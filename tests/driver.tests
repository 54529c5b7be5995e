// A short way for a test to make a monitor's calls, and to read its answers as text.
import watchers { Account, Event, Freed, Monitor, Object, Rule }

// Looks each event up as soon as the monitor has it, and never again. Objects go by their numbers.
pub data Driver { monitor: Monitor, events: Map<Text, Event> = Map(), objects: List<Object> = [] }

pub fn Driver.new(rule_list: [Rule], object_count: Size = 0) -> Driver {
  var driver = Driver { monitor: Monitor.new(rule_list) }
  driver.look_up(rule_list)
  for _ in 0..object_count { _ = driver.allocate() }
  driver
}

fn Driver.look_up(edit self, rule_list: [Rule]) {
  for event in rule_list.flat_map(rule => rule.events) {
    if not @events.has(event.name) { @events[event.name] = @monitor.event(event.name) }
  }
}

pub fn Driver.allocate(edit self) -> Int {
  @objects.push(@monitor.allocate())
  @objects.size - 1
}

// Releases the objects, and collects.
pub fn Driver.let_die(edit self, numbers: [Int]) -> ignorable Freed {
  for number in numbers { @monitor.release(@objects[number]) }
  @monitor.collect()
}

pub fn Driver.reload(edit self, rule_list: [Rule]) -> ignorable Account {
  account = @monitor.reload(rule_list)
  @look_up(rule_list)
  account
}

// Observes the event, and returns its violations.
pub fn Driver.tell(edit self, name: Str, numbers: [Int]) -> List<Text> {
  objects = numbers.map(number => @objects[number])
  @monitor.observe(@events[name], objects).map(violation => "{violation}")
}

pub fn Driver.tell_allowed(edit self, name: Str, numbers: [Int]) {
  expect @tell(name, numbers).is_empty()
}

pub fn Driver.send(edit self, rule: Str, name: Str, numbers: [Int]) -> List<Text> {
  objects = numbers.map(number => @objects[number])
  @monitor.send(rule, @events[name], objects).map(violation => "{violation}")
}

pub fn Driver.send_allowed(edit self, rule: Str, name: Str, numbers: [Int]) {
  expect @send(rule, name, numbers).is_empty()
}

pub fn Driver.refusal_to_send(edit self, rule: Str, name: Str, numbers: [Int]) -> Text {
  refusal_of(() => { _ = @send(rule, name, numbers) })
}

// Returns the text of the call's refusal.
pub fn refusal_of<Refusal: Shown>(call: fn() fails Refusal) -> Text {
  call() catch refusal { return "{refusal}" }
  "it wasn't refused"
}
