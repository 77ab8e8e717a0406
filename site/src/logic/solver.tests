import ../rules/grid { GridSize }
import ../rules/plan { true_mark }
import ../rules/samples { any_book, any_maze, any_true_plan, small_book, small_book_of }

test "a full book is solved, and an empty one isn't" {
  expect solve(small_book()) is not none
  expect solve(small_book_of([])) is none
}

test "every tactic finds only what's true and not yet marked" (size: GridSize, seed: u32) {
  maze = any_maze(size, seed)
  (book, plan) = (any_book(maze, seed), any_true_plan(maze, seed))
  seen = Evidence(book, plan)
  for found in Tactic.all.flat_map(tactic => tactic.apply(seen)) {
    expect not found.findings.is_empty()
    for finding in found.findings {
      expect plan.mark(finding.edge) == :blank
      expect finding.mark == true_mark(maze, finding.edge)
    }
  }
}
