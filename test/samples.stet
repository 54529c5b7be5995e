// The rules that the tests and the scripts share.
import watchers { EventRoles, Forbidden, Move, Rule }

// A roster isn't used after its flight plan changes. This is README.md's rule.
pub fn stale_roster() -> Rule {
  Rule {
    name: "stale roster",
    roles: ["plan", "roster"],
    events: [
      EventRoles { name: "assign", roles: ["plan", "roster"] },
      EventRoles { name: "change", roles: ["plan"] },
      EventRoles { name: "use", roles: ["roster"] },
    ],
    start: "unassigned",
    moves: [
      Move { from: "unassigned", on: "assign", to: "current" },
      Move { from: "current", on: "change", to: "stale" },
    ],
    forbidden: [Forbidden { state: "stale", on: "use" }],
  }
}

// Stale roster, amended so that assigning the plan again makes the roster current.
pub fn renewable_roster() -> Rule {
  var rule = stale_roster()
  rule.moves.push(Move { from: "stale", on: "assign", to: "current" })
  rule
}

// Nobody signs in to a duty after the plan that its roster came from has changed. No single event
// has all three objects.
pub fn stale_duty() -> Rule {
  Rule {
    name: "stale duty",
    roles: ["plan", "roster", "duty"],
    events: [
      EventRoles { name: "assign", roles: ["plan", "roster"] },
      EventRoles { name: "issue", roles: ["roster", "duty"] },
      EventRoles { name: "change", roles: ["plan"] },
      EventRoles { name: "sign in", roles: ["duty"] },
    ],
    start: "unassigned",
    moves: [
      Move { from: "unassigned", on: "assign", to: "assigned" },
      Move { from: "assigned", on: "issue", to: "issued" },
      Move { from: "issued", on: "change", to: "stale" },
    ],
    forbidden: [Forbidden { state: "stale", on: "sign in" }],
  }
}

// A duty is also stale if it's issued after its roster has closed, and the roster is closed again.
// That needs no event on the plan, so the watchers of a dead plan's duties leave marks.
pub fn late_duty() -> Rule {
  var rule = Rule { ..stale_duty(), name: "late duty" }
  rule.events.push(EventRoles { name: "close", roles: ["roster"] })
  rule.moves.push(Move { from: "assigned", on: "close", to: "closed" })
  rule.moves.push(Move { from: "closed", on: "issue", to: "late" })
  rule.moves.push(Move { from: "late", on: "close", to: "stale" })
  rule
}

// A shift isn't worked after the plan behind its duty changes.
pub fn stale_shift() -> Rule {
  var rule = Rule { ..stale_duty(), name: "stale shift", forbidden: [] }
  rule.roles.push("shift")
  rule.events.push(EventRoles { name: "split", roles: ["duty", "shift"] })
  rule.events.push(EventRoles { name: "work", roles: ["shift"] })
  rule.moves.push(Move { from: "issued", on: "split", to: "split" })
  rule.moves.push(Move { from: "split", on: "change", to: "void" })
  rule.forbidden.push(Forbidden { state: "void", on: "work" })
  rule
}

// A plane doesn't fly until it's certified, and is then fine for good.
pub fn uncertified_plane() -> Rule {
  Rule {
    name: "uncertified plane",
    roles: ["plane"],
    events: [
      EventRoles { name: "certify", roles: ["plane"] },
      EventRoles { name: "fly", roles: ["plane"] },
    ],
    start: "new",
    moves: [Move { from: "new", on: "certify", to: "certified" }],
    forbidden: [Forbidden { state: "new", on: "fly" }],
  }
}

// A roster is only used once.
pub fn used_twice() -> Rule {
  Rule {
    name: "used twice",
    roles: ["roster"],
    events: [EventRoles { name: "use", roles: ["roster"] }],
    start: "fresh",
    moves: [Move { from: "fresh", on: "use", to: "used" }],
    forbidden: [Forbidden { state: "used", on: "use" }],
  }
}

// A plan doesn't depart until it's filed.
pub fn unfiled() -> Rule {
  Rule {
    name: "unfiled",
    roles: ["plan"],
    events: ["file", "depart"].map(name => EventRoles { name, roles: ["plan"] }),
    start: "draft",
    moves: [Move { from: "draft", on: "file", to: "filed" }],
    forbidden: [Forbidden { state: "draft", on: "depart" }],
  }
}

// A roster doesn't fly until it's been briefed on each of its plans.
pub fn unbriefed() -> Rule {
  Rule {
    name: "unbriefed",
    roles: ["plan", "roster"],
    events: [
      EventRoles { name: "assign", roles: ["plan", "roster"] },
      EventRoles { name: "brief", roles: ["plan", "roster"] },
      EventRoles { name: "fly", roles: ["roster"] },
    ],
    start: "new",
    moves: [
      Move { from: "new", on: "assign", to: "assigned" },
      Move { from: "assigned", on: "brief", to: "briefed" },
    ],
    forbidden: [Forbidden { state: "assigned", on: "fly" }],
  }
}

// It gives `depart` two objects, where `unfiled` gives it one.
pub fn crewed() -> Rule {
  Rule {
    name: "crewed",
    roles: ["plan", "roster"],
    events: [EventRoles { name: "depart", roles: ["plan", "roster"] }],
    start: "new",
    moves: [],
    forbidden: [Forbidden { state: "new", on: "depart" }],
  }
}

// The same rule, with its parts listed in reverse.
pub fn backward(rule: Rule) -> Rule {
  Rule {
    ..rule,
    events: rule.events.reversed(),
    moves: rule.moves.reversed(),
    forbidden: rule.forbidden.reversed(),
  }
}
