// A monitor that runs every combination of objects and frees nothing, like the one in model.tests,
// but has room for hundreds of objects and eight roles. It reads the rules as they're written, and
// has no machines, tables, watchers or marks. It doesn't rely on the order of the roles either.
import watchers { Rule }
import ./model { find_same, has_route }

// Each step down the tree chooses the object for one more role, and a leaf is a combination's run.
// The objects that nothing has told apart yet share the branch `others`.
type Tree = leaf(Run) | fork(Fork)
data Fork { branches: Map<Int, Tree>, others: Box<Tree> }

// `met` has the object of each role that has been in an event that did something.
data Run { state: Text, met: List<Int?> }

// One event, as one rule sees it.
data Happening { objects: List<Int?>, moves: Map<Text, Text>, forbidden_in: Set<Text> }

pub type LargeModel { rules: List<Rule>, trees: List<Tree> }

pub fn LargeModel.new(rules: [Rule]) -> LargeModel {
  trees = rules.map(rule => {
    var tree = Tree.leaf(Run { state: rule.start, met: List.filled(rule.roles.size, none) })
    for _ in rule.roles { tree = :fork(Fork { branches: Map(), others: Box.of(tree) }) }
    tree
  })

  LargeModel { rules, trees }
}

pub fn LargeModel.reload(edit self, rules: [Rule]) {
  var next = LargeModel.new(rules)
  for position, rule in rules {
    if find_same(@rules, rule) is some(at) { next.trees[position] = @trees[at] }
  }

  self = next
}

// Returns each violation's rule and objects. If there's a recipient, no other rule hears the event.
pub fn LargeModel.observe(
  edit self,
  name: Str,
  numbers: [Int],
  recipient: Str? = none,
) -> List<(Text, List<Int>)> {
  var violations = List<(Text, List<Int>)>()
  for position, rule in @rules {
    if recipient is some(only) and only != rule.name { continue }
    event = rule.events.first_where(event => event.name == name) else continue
    happening = Happening {
      objects: rule.roles.map(role => event.roles.find(role).map(at => numbers[at])),
      moves: Map.of(rule.moves.filter(move => move.on == name), move => (move.from, move.to)),
      forbidden_in: Set.of(rule.forbidden.filter(f => f.on == name).map(f => f.state)),
    }

    var found = Set<List<Int>>()
    _ = @trees[position].apply(happening, 0, edit found)
    for involved in found.keys().sorted() { violations.push((rule.name, involved)) }
  }

  violations
}

// Returns whether the event did anything.
fn Tree.apply(edit self, event: Happening, role: Size, edit found: Set<List<Int>>) -> Bool {
  match edit self {
    :leaf(run) => run.apply(event, edit found)
    :fork(fork) => fork.apply(event, role, edit found)
  }
}

fn Fork.apply(edit self, event: Happening, role: Size, edit found: Set<List<Int>>) -> Bool {
  object = event.objects[role] else {
    var has_acted = @others.value.apply(event, role + 1, edit found)
    for _, edit branch in @branches {
      if branch.apply(event, role + 1, edit found) { has_acted = true }
    }

    return has_acted
  }

  if edit @branches.get(object) is some(branch) { return branch.apply(event, role + 1, edit found) }
  var branch = copy @others.value
  if not branch.apply(event, role + 1, edit found) { return false }
  @branches[object] = branch
  true
}

fn Run.apply(edit self, event: Happening, edit found: Set<List<Int>>) -> Bool {
  is_violation = event.forbidden_in.has(@state)
  next = copy (event.moves.get(@state) else @state)
  if next == @state and not is_violation { return false }
  @state = next
  for role, object in event.objects {
    if object is not none { @met[role] = object }
  }

  if is_violation { found.add(@met.filter_map(object => object)) }
  true
}

fn Tree.add_runs(self, edit runs: Map<List<Int?>, Text>) {
  match self {
    :leaf(run) => if run.met.any(object => object is not none) { runs[run.met] = run.state }
    :fork(fork) => {
      fork.others.value.add_runs(edit runs)
      for _, branch in fork.branches { branch.add_runs(edit runs) }
    }
  }
}

// Counts the combinations that have been met and have a route to a violation on which no event
// involves a dead object, and then all those that have been met.
pub fn LargeModel.count_with_future(self, alive: Set<Int>) -> (Size, Size) {
  var with_future = 0, all = 0
  for position, rule in @rules {
    var runs = Map<List<Int?>, Text>(), known = Map<(Text, List<Text>), Bool>()
    @trees[position].add_runs(edit runs)
    all += runs.size
    for met, state in runs {
      var dead_roles = List<Text>()
      for role, found in met {
        if found is some(object) and not alive.has(object) { dead_roles.push(rule.roles[role]) }
      }

      if known.get_or_insert_by((state, dead_roles), () => has_route(rule, state, dead_roles)) {
        with_future += 1
      }
    }
  }

  (with_future, all)
}
