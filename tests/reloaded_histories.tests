// Long random histories in which the rules are reloaded, and some events are sent to one rule.
import random { Rng }
import watchers { InvalidRule, Rule }
import ../test/samples { renewable_roster, stale_duty, stale_shift, unbriefed, uncertified_plane }
import ./lockstep { Lockstep }
import ./random_rules { RoleCount, random_list, random_relay, random_rule, varied, with_surprises }

// Its last rule changes a known event. Later steps show whether the earlier ones changed anything.
fn try_bad_reload(edit run: Lockstep, rules: [Rule], edit rng: Rng) {
  var event = copy run.events[rng.below(run.events.size)]
  event.roles = List.filled(event.roles.size + 1, "_")
  bad = Rule { name: "bad", roles: [], events: [event], start: "0", moves: [], forbidden: [] }
  expect run.monitor.reload(rules + [bad]) fails InvalidRule { rule: "bad", .. }
}

// The monitor begins with the first three rules of the stock, and is reloaded now and then. A
// send may be to any rule of the stock, running or not.
fn check_reloaded_history(stock: [Rule], edit rng: Rng, has_sends: Bool = false) {
  var rules = copy stock[..3], run = Lockstep.new(rules)
  for _ in 0..120 {
    if has_sends { run.recipient = stock.get(rng.below(2 * stock.size))?.name }
    for _ in 0..3 { run.lead_a_watcher(edit rng) }
    run.take_random_step(edit rng)
    if rng.below(20) == 0 {
      try_bad_reload(edit run, random_list(edit rng, rules, stock), edit rng)
    }

    while rng.below(12) == 0 {
      rules = random_list(edit rng, rules, stock)
      run.reload(rules)
    }
  }

  run.finish(edit rng)
}

test "an airline's rules get the same answers across reloads" (seed: u32) {
  var rng = random.new(seed)
  stock = [renewable_roster(), stale_duty(), unbriefed(), uncertified_plane(), stale_shift()]
  check_reloaded_history(stock + [varied(stale_duty(), edit rng)], edit rng)
}

test "random rules get the same answers across reloads" (seed: u32) {
  var rng = random.new(seed)
  stock = ["first", "second", "third", "first"].map(name => random_rule(edit rng, name))
  check_reloaded_history(stock, edit rng)
}

test "rules of up to eight roles get the same answers across reloads" (
  seed: u32,
  role_count: RoleCount,
) {
  var rng = random.new(seed)
  relay = random_relay(edit rng, role_count)
  stock = ["first", "second", "third", "first"].map(name => with_surprises(edit rng, relay, name))
  check_reloaded_history(stock, edit rng)
}

test "an airline's rules get the same answers when some events are sent" (seed: u32) {
  var rng = random.new(seed)
  stock = [renewable_roster(), varied(stale_duty(), edit rng), unbriefed(), uncertified_plane()]
  check_reloaded_history(stock, edit rng, has_sends: true)
}

test "rules of up to eight roles get the same answers when some events are sent" (
  seed: u32,
  role_count: RoleCount,
) {
  var rng = random.new(seed)
  relay = random_relay(edit rng, role_count)
  stock = ["first", "second", "third", "first"].map(name => with_surprises(edit rng, relay, name))
  check_reloaded_history(stock, edit rng, has_sends: true)
}
