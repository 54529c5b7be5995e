// A short way for the scripts to write rules, in which each role is a letter.
import watchers { EventRoles, Forbidden, Monitor, Move, Object, Rule }

// The events are named for their roles, so "ab" has the first two. A digit tells two events apart.
pub fn rule_of(name: Str, roles: Str, moves: [(Str, Str, Str)], forbidden: (Str, Str)) -> Rule {
  names = Set.of(moves.map(((_, on, _)) => Text(on)) + [Text(forbidden.1)]).keys()
  Rule {
    name,
    roles: letters_of(roles),
    events: names.map(event => EventRoles { name: event, roles: letters_of(event) }),
    start: "new",
    moves: moves.map(((from, on, to)) => Move { from, on, to }),
    forbidden: [Forbidden { state: forbidden.0, on: forbidden.1 }],
  }
}

fn letters_of(text: Str) -> List<Text> {
  text.char_list().filter(letter => not letter.is_digit()).map(letter => "{letter}")
}

pub fn subsets_of(letters: Str) -> List<Text> {
  var subsets: List<Text> = [""]
  for letter in letters.chars { subsets += subsets.map(subset => "{subset}{letter}") }
  subsets
}

pub fn allocate_many(edit monitor: Monitor, count: Size) -> List<Object> {
  List.filled_by(count, _ => monitor.allocate())
}
