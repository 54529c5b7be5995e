// Checks that preparing a rule takes time in proportion to its states.
import random
import watchers { Monitor, Move, Rule }
import ./letter_rules { rule_of }
import ./timing { Timing, best_time, judge }

fn preparing(rule: Rule) -> Duration {
  best_time(() => { _ = Monitor.new([rule]) })
}

// A plane has a limited number of flights left, and each state is how many. The list of moves
// starts from the last flight.
fn countdown(limit: Size) -> Rule {
  moves = List.filled_by(limit, left => Move { from: "{left + 1}", on: "a", to: "{left}" })
  Rule { ..rule_of("worn out", "a", [], ("0", "a")), start: "{limit}", moves }
}

fn time_countdown() -> Timing {
  rule = countdown(10_000)
  Timing {
    load: "prepare a countdown",
    time: preparing(rule),
    yardstick: preparing(Rule { ..rule, moves: rule.moves.reversed() }),
  }
}

// Each state leads to the next by one event, and to an earlier one by another. The moves are in a
// random order.
fn maze(state_count: Size, seed: Int) -> Rule {
  var rng = random.new(seed), moves = List<Move>()
  for state in 0..state_count {
    moves.push(Move { from: "{state}", on: "ab", to: "{state + 1}" })
    moves.push(Move { from: "{state + 1}", on: "b", to: "{rng.below(state + 1)}" })
  }

  rng.shuffle(edit moves)
  rule = rule_of("maze", "ab", [("0", "ab", "1"), ("1", "b", "0")], ("{state_count}", "ab"))
  Rule { ..rule, start: "0", moves }
}

// A rule takes time in proportion to its states, however they're listed.
fn time_rules() -> List<Timing> {
  List.filled_by(3, seed => Timing {
    load: "prepare maze {seed}",
    time: preparing(maze(12_800, seed)),
    yardstick: preparing(maze(100, seed)) * 128,
  })
}

fn main() -> u8 { judge([time_countdown()] + time_rules()) }
