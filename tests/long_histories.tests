// Long random histories of events, links and collections, under rules that don't change.
import random { Rng }
import watchers { Rule }
import ../test/samples { renewable_roster, stale_duty, stale_shift, uncertified_plane }
import ./lockstep { Lockstep, Reach }
import ./random_rules { RoleCount, random_relay, random_rule, varied, with_surprises }

fn check_history(rules: [Rule], edit rng: Rng) {
  var run = Lockstep.new(rules)
  for _ in 0..300 { run.take_random_step(edit rng) }
  run.finish(edit rng)
}

test "an airline's rules get the plain version's answers" (seed: u32) {
  var rng = random.new(seed)
  check_history([renewable_roster(), stale_duty(), uncertified_plane()], edit rng)
}

test "variations on those rules get the plain version's answers" (seed: u32) {
  var rng = random.new(seed)
  other = [renewable_roster(), stale_shift(), uncertified_plane()][rng.below(3)]
  check_history([varied(stale_duty(), edit rng), varied(other, edit rng)], edit rng)
}

test "random rules get the plain version's answers" (seed: u32) {
  var rng = random.new(seed)
  check_history([random_rule(edit rng, "first"), random_rule(edit rng, "second")], edit rng)
}

fn check_led_history(rules: [Rule], edit rng: Rng) -> ignorable Reach {
  var run = Lockstep.new(rules)
  for _ in 0..120 {
    for _ in 0..3 { run.lead_a_watcher(edit rng) }
    run.take_random_step(edit rng)
  }

  run.finish(edit rng)
  run.reach
}

fn check_relays(seed: Int, role_count: Size) -> ignorable Reach {
  var rng = random.new(seed)
  relay = random_relay(edit rng, role_count)
  rules = [with_surprises(edit rng, relay, "first"), with_surprises(edit rng, relay, "second")]
  check_led_history(rules, edit rng)
}

test "rules of up to eight roles get the same answers" (seed: u32, role_count: RoleCount) {
  check_relays(seed, role_count)
}

test "the model is still there when those histories get deep and large" {
  reaches = List.filled_by(40, seed => check_relays(seed, 8))
  expect reaches.count(reach => reach.violation_depth == 8) >= 10
  expect reaches.count(reach => reach.mark_depth == 8) >= 10
  expect reaches.count(reach => reach.violation_slot >= 64) >= 10
}
