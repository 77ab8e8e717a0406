// The hint that a plan gets. Asking for one on the page is in state/asking.tests.
import ../rules/samples { any_true_plan, edge, room, small_plan }
import ./fact_check { Scene }
import ./puzzle { Wing }
import ./sample_puzzles { any_puzzle }
import ./wording { explain }

test "hints finish a puzzle from any true plan" (wing: Wing, seed: u16) {
  set_time_limit(120s)
  puzzle = any_puzzle(wing, seed)
  var plan = any_true_plan(puzzle.tour.maze, seed)
  while hint_for(puzzle, plan) is some(advice) {
    for finding in advice.findings() {
      expect plan.mark(finding.edge) == :blank
      plan.set(finding.edge, finding.mark)
    }
  }

  expect plan == Plan.of(puzzle.tour.maze)
}

test "the setter's solution can be resumed from any true plan" (seed: u16) {
  puzzle = any_puzzle(:courtyard, seed)
  var plan = any_true_plan(puzzle.tour.maze, seed)
  while resume_solution(puzzle, plan) is some(step) {
    for finding in step.findings { plan.set(finding.edge, finding.mark) }
  }

  expect plan == Plan.of(puzzle.tour.maze)
}

test "the setter's solution is that of the book as it's printed" {
  puzzle = any_puzzle(each(Wing.all), each(0..3))
  expect solver.solve(puzzle.book) == puzzle.solution
}

test "a hint's words give a size only for neighbors on a page, and count the rooms rightly" {
  puzzle = any_puzzle(:labyrinth, each(0..12))
  var plan = Plan(puzzle.book.grid(), puzzle.book.gate()), sizes_given = 0
  while hint_for(puzzle, plan) is some(advice) {
    for finding in advice.findings() { plan.set(finding.edge, finding.mark) }
    text = explain(advice, puzzle.book).text
    if not text.contains("branch") { continue }

    // The text begins "Steps 6 and 10 are consecutive visits to B2, so the branch between them has
    // 2".
    words = text.words().list()
    [left, back, size] =
      [1, 3, 15].filter_map(at => words[at].to_int()) else panic("it has three numbers")
    page = puzzle.book.page(room(words[8]))
    expect page.find(left) is some(line) and page[line + 1] == back
    expect Set.of(puzzle.tour.doors[left..back - 1].map(door => door.room)).size == size
    sizes_given += 1
  }

  expect sizes_given > 0
}

test "a puzzle's hints are true word for word, even those taken from the setter's solution" {
  set_time_limit(120s)
  (seed, is_resumed) = (u16(each(0..4)), each(false, true))
  puzzle = any_puzzle(each(Wing.all), seed)
  var plan = any_true_plan(puzzle.tour.maze, seed)
  loop {
    next = if is_resumed { resume_solution(puzzle, plan) } else { next_deduction(puzzle, plan) }
    step = next else break
    said = explain(:next(step), puzzle.book)
    scene = Scene {
      tour: puzzle.tour,
      book: puzzle.book,
      plan,
      lit: said.rooms,
      findings: step.findings,
    }

    expect scene.false_sentences(said.text) == []
    for finding in step.findings { plan.set(finding.edge, finding.mark) }
  }
}

// Returns the words of the hint for saved marks that leave every tactic stuck, which is rare.
fn hint_when_stuck(puzzle: Puzzle, marks: Str) -> Text? {
  plan = Plan(puzzle.book.grid(), puzzle.book.gate()).with_symbols(marks)
  if not solver.easiest(puzzle.book, plan).is_empty() { panic("the tactics aren't stuck") }
  explain(try hint_for(puzzle, plan), puzzle.book).text
}

test "true marks that leave the tactics stuck still get a hint" {
  expect hint_when_stuck(any_puzzle(:courtyard, 441), "....ooo....#.o....#.o..o")
    == "She was in C1 at step 27. If the side toward B1 were open, her left hand would have "
      + "brought her from there after step 26. But that step isn’t on B1’s page, so it’s a wall."
}

test "such a hint doesn't offer a walk through a wall that the player has marked" {
  marks = "ooo#o#o#ooo##oo#oo#o#o###o##o#ooo#o##ooo##o##..#o#oo#o#ooo###o#oo#oo##ooo.oo.oooo#.#"
  expect hint_when_stuck(any_puzzle(:labyrinth, 389), marks)
    == "She had 6 steps to get from C6 at step 17 to D7 at step 23. "
      + "With her left hand on the wall, only C6→C5→D5→C5→C6→C7→D7 fits."
}

test "a mistake comes before any deduction" {
  puzzle = any_puzzle(:courtyard, 0)
  walls = Plan.of(puzzle.tour.maze).edges_marked(:wall)
  var plan = Plan(puzzle.book.grid(), puzzle.book.gate())
  plan.set(walls[2], :open)
  plan.set(walls[5], :open)
  expect hint_for(puzzle, plan) == :mistake(walls[2], 1)
}

test "a mistake's hint lapses when that mark is mended, or another changes its count" {
  (wrong, advice) = (small_plan(walls: [edge("A1", :east)]), Hint.mistake(edge("A1", :east), 0))
  expect advice.remaining(wrong, wrong) == advice
  expect advice.remaining(wrong, small_plan(open: [edge("A1", :east)])) is none
  expect advice.remaining(wrong, small_plan(walls: [edge("A1", :east), edge("B2", :east)])) is none
}

test "of one tactic's deductions, the hint is the one that it ranks easiest" {
  puzzle = any_puzzle(:labyrinth, 7)
  plan = Plan(puzzle.book.grid(), puzzle.book.gate())
  found = solver.easiest(puzzle.book, plan)
  expect found.size > 1 and hint_for(puzzle, plan) == :next(found[0])
}
