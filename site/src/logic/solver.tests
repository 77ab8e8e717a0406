import ../rules/grid { GridSize }
import ../rules/plan { true_mark }
import ../rules/samples {
  any_book, any_maze, any_true_plan, edge, small_book, small_book_of, small_plan,
}
import ../rules/tour { Tour }
import ./fact_check { Scene, phrase_under }
import ./wording { explain }

test "a full book is solved, and an empty one isn't" {
  expect solve(small_book()) is not none
  expect solve(small_book_of([])) is none
}

test "every tactic finds only what's true and not yet marked" (size: GridSize, seed: u32) {
  maze = any_maze(size, seed)
  (book, plan) = (any_book(maze, seed), any_true_plan(maze, seed))
  seen = Evidence(book, plan)
  for found in Tactic.all.flat_map(tactic => tactic.apply(seen)) {
    expect not found.findings.is_empty()
    for finding in found.findings {
      expect plan.mark(finding.edge) == :blank
      expect finding.mark == true_mark(maze, finding.edge)
    }
  }
}

fn marks_of(found: [Deduction]) -> List<Text> {
  found
    .flat_map(it => it.findings)
    .map(it => "{it.edge.room.name()} {it.edge.side.name} {it.mark.name}")
    .sorted()
}

test "a branch whose rooms are all found is walled off, unless a blot hides its size" {
  (book, plan) = (small_book_of(["B2", "B1", "A1"]), small_plan())
  found = Tactic.full_branches.apply(Evidence(book, plan))
  expect marks_of(found) == ["A1 south wall", "A1 south wall", "B1 east wall"]

  blotted = book.with_blot(10)
  expect marks_of(Tactic.full_branches.apply(Evidence(blotted, plan))) == ["A1 south wall"]
}

test "a gap of two finds the dead end next door" {
  (book, plan) = (small_book_of(["A3", "B3"]), small_plan())
  found = Tactic.dead_ends.apply(Evidence(book, plan))
  expect marks_of(found) == ["A2 east wall", "A2 north wall", "A3 north open"]
}

test "two routes settle nothing that they disagree on, until one is blocked" {
  book = small_book_of(["B2", "C1"]).with_blot(16)
  (blank, blocked) = (small_plan(), small_plan(walls: [edge("B1", :east)]))
  expect not marks_of(Tactic.short_legs.apply(Evidence(book, blank))).has("C2 north open")
  expect marks_of(Tactic.short_legs.apply(Evidence(book, blocked))).has("C2 north open")
}

test "a walk is called a branch's shape only if it covers the whole gap" (
  size: GridSize,
  seed: u32,
) {
  maze = any_maze(size, seed)
  (book, plan) = (any_book(maze, seed), any_true_plan(maze, seed))
  for found in Tactic.short_legs.apply(Evidence(book, plan)) {
    :branch_shapes(branch, walks) = found.reason else continue
    expect walks.all(walk => walk.size == branch.back - branch.left + 1)
  }
}

test "no deduction asks the player to compare over three walks, or any of over six steps" {
  var most_walks = 0, most_steps = 0
  for seed in 0..300 {
    maze = any_maze(6, u32(seed))
    (book, plan) = (any_book(maze, u32(seed)), any_true_plan(maze, u32(seed)))
    seen = Evidence(book, plan)
    for found in Tactic.all.flat_map(tactic => tactic.apply(seen)) {
      if found.reason is :branch_shapes(_, walks) | :routes(_, _, walks) {
        most_walks = max(most_walks, walks.size)
        for walk in walks { most_steps = max(most_steps, walk.size - 1) }
      }
    }
  }

  expect (most_walks, most_steps) == (3, 6)
}

test "every sentence that's said for any tactic is true" {
  set_time_limit(120s)
  var titles = Set<Text>()
  for seed in 0..400 {
    maze = any_maze(3 + seed % 5, u32(seed))
    (tour, book, plan) = (Tour(maze), any_book(maze, u32(seed)), any_true_plan(maze, u32(seed)))
    seen = Evidence(book, plan)
    for found in Tactic.all.flat_map(tactic => tactic.apply(seen)) {
      said = explain(:next(found), book)
      scene = Scene { tour, book, plan, lit: said.rooms, findings: found.findings }
      expect (seed, scene.false_sentences(said.text)) == (seed, [])
      expect said.text.contains(phrase_under(said.title))

      // The page that the hint opens is the one that its words begin with.
      expect scene.begins_with(said.text, found.reason.room())
      titles.add(said.title)
    }
  }

  // Every kind of hint came up.
  expect titles.size == 11
}
