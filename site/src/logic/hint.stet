// Chooses the hint for a plan.
import ../rules/book { is_shown_and_true }
import ../rules/grid { Edge, Room }
import ../rules/plan { Mark, Plan, true_mark }
import ../rules/tour { are_consecutive, rooms_behind }
import ./deduction { Deduction, Finding, Reason }
import ./puzzle { Puzzle }
import ./solver

// A mistake is pointed out before anything else, since reasoning from it would mislead.
pub type Hint = mistake(edge: Edge, others: Int) | next(Deduction)

// Returns none only when every edge is marked correctly.
pub fn hint_for(puzzle: Puzzle, plan: Plan) -> Hint? {
  // Following a hint never leaves the player with a false mark.
  claim if result is some(:next(step)) {
    every finding in step.findings { finding.mark == true_mark(puzzle.tour.maze, finding.edge) }
  }

  // Nor is a true mark ever called a mistake.
  claim if result is some(:mistake(edge, _)) {
    plan.mark(edge) == if puzzle.tour.maze.is_open(edge) { Mark.wall } else { Mark.open }
  }

  // Its count of the other mistakes is exact, with each edge counted once.
  claim if result is some(:mistake(_, others)) {
    others + 1 == plan.grid.inner_edges().count(
      edge => plan.mark(edge) == if puzzle.tour.maze.is_open(edge) { Mark.wall } else { Mark.open }
    )
  }

  // No false mark is passed over, so no deduction starts from one.
  claim (result is some(:mistake(_, _))) == not plan.is_true_of(puzzle.tour.maze)

  // A branch's size comes only from visits that the player can see to be consecutive, and it's the
  // size that the branch has in the maze.
  claim if result is some(:next(step)) and step.reason.branch() is some(branch) {
    puzzle.book.shows(branch)
      and are_consecutive(puzzle.tour, branch.room, branch.left, branch.back)
      and puzzle.tour.maze.grid.has(branch.room)
      and branch.size == rooms_behind(puzzle.tour.maze, puzzle.tour.doors[branch.left - 1])
  }

  maze = puzzle.tour.maze
  mistakes = plan.mistakes(maze)
  if mistakes.first() is some(edge) { return :mistake(edge, mistakes.size - 1) }

  step = try next_deduction(puzzle, plan)
  if not step.findings.all(finding => finding.mark == true_mark(maze, finding.edge)) {
    panic("a tactic drew a false conclusion from true marks")
  }

  proof if step.reason.branch() is some(branch) {
    is_shown_and_true(puzzle.book, puzzle.tour, branch)
  }

  :next(step)
}

fn next_deduction(puzzle: Puzzle, plan: Plan) -> Deduction? {
  if solver.easiest(puzzle.book, plan).first() is some(step) { return step }
  resume_solution(puzzle, plan)
}

// The tactics are only known to get through in the order that the setter used them. Should a
// player's order leave them stuck, the first step of that solution which isn't yet marked still
// holds.
fn resume_solution(puzzle: Puzzle, plan: Plan) -> Deduction? {
  for step in puzzle.solution {
    findings = step.findings.filter(finding => plan.mark(finding.edge) == :blank)
    if not findings.is_empty() {
      return Deduction.of(without_blocked_walks(step.reason, plan), findings)
    }
  }

  none
}

// The player may have marked a wall that the setter hadn't found yet. A hint that offered a walk
// through it would make them doubt a true mark.
fn without_blocked_walks(reason: Reason, plan: Plan) -> Reason {
  match reason {
    :branch_shapes(branch, walks) => :branch_shapes(branch, unblocked(walks, plan))
    :routes(from, to, walks) => :routes(from, to, unblocked(walks, plan))
    else => reason
  }
}

fn unblocked(walks: [List<Room>], plan: Plan) -> List<List<Room>> {
  kept = walks.filter(walk => not plan.blocks(walk))
  if kept.is_empty() { panic("true marks blocked the walk that she took") }
  kept
}

// The marks that the player would make to follow the hint.
pub fn Hint.findings(self) -> List<Finding> {
  match self {
    :mistake(edge, _) => [Finding { edge, mark: :blank }]
    :next(step) => step.findings
  }
}

// Returns what's left to do of a hint that was given for the plan `then`. It lapses when it has
// been followed, or when some other mark changes, since its reasoning may have rested on that one.
pub fn Hint.remaining(self, then: Plan, now: Plan) -> Hint? {
  // A mark stops being called a mistake as soon as it's changed.
  claim if result is some(:mistake(edge, _)) {
    result == self and now.mark(edge) == then.mark(edge)
  }

  // What's left of a deduction has the same reason, and just the marks that are still to be made.
  claim if result is some(:next(rest)) {
    self is :next(whole) and rest.reason == whole.reason and every finding: Finding {
      rest.findings.has(finding)
        == (whole.findings.has(finding) and now.mark(finding.edge) != finding.mark)
    }
  }

  // A deduction stands only while every edge that it doesn't mark is as it was.
  claim if result is not none and self is :next(whole) {
    every edge: Edge {
      now.mark(edge) == then.mark(edge)
        or any it in whole.findings { edge == it.edge or edge == now.grid.across(it.edge) }
    }
  }

  :next(step) = self else return if now == then { self } else { none }

  var rewound = copy now
  for finding in step.findings { rewound.set(finding.edge, :blank) }
  findings = step.findings.filter(finding => now.mark(finding.edge) != finding.mark)
  if rewound != then or findings.is_empty() { return none }
  :next(Deduction.of(step.reason, findings))
}
