// Solves a book as a person would, by deductions that can each be explained. It never guesses.
import ../rules/book { Book }
import ../rules/plan { Plan }
import ./by_branches
import ./by_rooms
import ./by_routes
import ./by_steps
import ./deduction { Deduction, Evidence }

// The tactics are tried in this order, which is roughly how easy they are to spot.
type Tactic =
  | dead_ends
  | full_branches
  | door_counts
  | walls_passed
  | only_ways
  | strangers
  | loops
  | last_exits
  | short_legs
  | borders

fn Tactic.apply(self, seen: Evidence) -> List<Deduction> {
  claim every step in result { step.reason.is_measured_in(seen.book) }

  match self {
    :dead_ends => by_routes.dead_ends(seen)
    :full_branches => by_branches.full_branches(seen)
    :door_counts => by_rooms.door_counts(seen)
    :walls_passed => by_steps.walls_passed(seen)
    :only_ways => by_steps.only_ways(seen)
    :strangers => by_rooms.strangers(seen)
    :loops => by_rooms.loops(seen)
    :last_exits => by_rooms.last_exits(seen)
    :short_legs => by_routes.short_legs(seen)
    :borders => by_branches.borders(seen)
  }
}

// Returns all that's found by the first tactic that finds anything.
pub fn easiest(book: Book, plan: Plan) -> List<Deduction> {
  claim every step in result { step.reason.is_measured_in(book) }

  seen = Evidence(book, plan)
  for tactic in Tactic.all {
    found = tactic.apply(seen)
    if not found.is_empty() { return found }
  }

  []
}

// Returns deductions that settle every edge of a blank plan, or none if the tactics get stuck.
pub fn solve(book: Book) -> List<Deduction>? {
  claim if result is some(steps) {
    every step in steps { step.reason.is_measured_in(book) }
  }

  var plan = Plan(book.grid(), book.gate()), solution = List<Deduction>()
  while not plan.edges_marked(:blank).is_empty() {
    found = easiest(book, plan)
    if found.is_empty() { return none }
    for finding in found.flat_map(it => it.findings) { plan.set(finding.edge, finding.mark) }
    solution.append(found)
  }

  solution
}
