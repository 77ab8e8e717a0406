import time { Date }
import ../rules/samples { any_true_plan, room }
import ./puzzle { Wing }
import ./wording { explain }

fn any_puzzle(wing: Wing, seed: u16) -> Puzzle {
  Puzzle(Date { year: 2027, month: 1, day: 1 }.plus_days(seed) else panic("it's in range"), wing)
}

test "hints finish a puzzle from any true plan" (wing: Wing, seed: u16) {
  set_time_limit(120s)
  puzzle = any_puzzle(wing, seed)
  var plan = any_true_plan(puzzle.tour.maze, seed)
  while hint_for(puzzle, plan) is some(advice) {
    for finding in advice.findings() {
      expect plan.mark(finding.edge) == :blank
      plan.set(finding.edge, finding.mark)
    }
  }

  expect plan == Plan.of(puzzle.tour.maze)
}

test "the setter's solution can be resumed from any true plan" (seed: u16) {
  puzzle = any_puzzle(:courtyard, seed)
  var plan = any_true_plan(puzzle.tour.maze, seed)
  while resume_solution(puzzle, plan) is some(step) {
    for finding in step.findings { plan.set(finding.edge, finding.mark) }
  }

  expect plan == Plan.of(puzzle.tour.maze)
}

test "the setter's solution is that of the book as it's printed" {
  puzzle = any_puzzle(each(Wing.all), u16(each(0..3)))
  expect solver.solve(puzzle.book) == puzzle.solution
}

test "a hint's words give a size only for neighbors on a page, and count the rooms rightly" {
  puzzle = any_puzzle(:labyrinth, u16(each(0..12)))
  var plan = Plan(puzzle.book.grid(), puzzle.book.gate()), sizes_given = 0
  while hint_for(puzzle, plan) is some(advice) {
    for finding in advice.findings() { plan.set(finding.edge, finding.mark) }
    text = explain(advice, puzzle.book).text
    if not text.contains("branch") { continue }

    // The text begins "Steps 6 and 10 are consecutive visits to B2, so the branch between them has
    // 2".
    words = text.words().list()
    [left, back, size] =
      [1, 3, 15].filter_map(at => words[at].to_int()) else panic("it has three numbers")
    page = puzzle.book.page(room(words[8]))
    expect page.find(left) is some(line) and page[line + 1] == back
    expect Set.of(puzzle.tour.doors[left..back - 1].map(door => door.room)).size == size
    sizes_given += 1
  }

  expect sizes_given > 0
}

test "a mistake comes before any deduction" {
  puzzle = any_puzzle(:courtyard, 0)
  walls = Plan.of(puzzle.tour.maze).edges_marked(:wall)
  var plan = Plan(puzzle.book.grid(), puzzle.book.gate())
  plan.set(walls[2], :open)
  plan.set(walls[5], :open)
  expect hint_for(puzzle, plan) == :mistake(walls[2], 1)
}
