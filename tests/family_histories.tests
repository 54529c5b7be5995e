// Long random histories in which a roster's plans or duties die together.
import random { Rng }
import watchers { Rule }
import ../test/samples { late_duty, renewable_roster, stale_duty }
import ./lockstep { Lockstep }
import ./random_rules { varied }

// Gives a roster some new plans and duties, and then lets all of one kind die, or most of them.
fn raise_and_lose_a_family(edit run: Lockstep, edit rng: Rng) {
  roster = if rng.below(2) == 0 { run.allocate() } else { run.pick(edit rng) }
  plans = List.filled_by(rng.below(4), _ => run.allocate())
  for plan in plans { run.observe("assign", [plan, roster]) }
  for _ in 0..rng.below(3) { run.lead_a_watcher(edit rng) }
  duties = List.filled_by(1 + rng.below(8), _ => run.allocate())
  for duty in duties { run.observe("issue", [roster, duty]) }
  for kind in [plans, duties, [roster]] {
    if rng.below(2) == 0 { continue }
    for number in kind.filter(_ => rng.below(8) > 0) { run.release(number) }
  }

  run.collect()

  // A mark only shows when an event tries to start its watcher again.
  if rng.below(2) == 0 or not run.plain.alive.has(roster) { return }
  run.observe("close", [roster])
  survivors = duties.filter(number => run.plain.alive.has(number))
  for duty in survivors { run.observe("issue", [roster, duty]) }
  run.observe("close", [roster])
  for duty in survivors { run.observe("sign in", [duty]) }
}

test "families that lose their plans or their duties get the same answers" (seed: u32) {
  var rng = random.new(seed), rules: List<Rule> = [stale_duty(), late_duty(), renewable_roster()]
  for edit rule in rules[..2] {
    if rng.below(3) == 0 { rule.roles.swap(0, 1) }
    if rng.below(2) == 0 { rule = varied(rule, edit rng) }
  }

  var run = Lockstep.new(rules)
  for _ in 0..30 {
    raise_and_lose_a_family(edit run, edit rng)
    for _ in 0..rng.below(6) { run.take_random_step(edit rng) }
  }

  run.finish(edit rng)
}
