// Rules that several test files use.
import ./rules { EventRoles, Forbidden, Move, Rule }

// A roster isn't used after its flight plan changes, until it's assigned again.
pub fn stale_roster() -> Rule {
  Rule {
    name: "stale roster",
    roles: ["plan", "roster"],
    events: [
      EventRoles { name: "assign", roles: ["plan", "roster"] },
      EventRoles { name: "change", roles: ["plan"] },
      EventRoles { name: "use", roles: ["roster"] },
    ],
    start: "unassigned",
    moves: [
      Move { from: "unassigned", on: "assign", to: "current" },
      Move { from: "current", on: "change", to: "stale" },
      Move { from: "stale", on: "assign", to: "current" },
    ],
    forbidden: [Forbidden { state: "stale", on: "use" }],
  }
}
