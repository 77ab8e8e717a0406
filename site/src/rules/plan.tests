import ./grid { GridSize }
import ./samples { any_maze, any_plan, edge, room, small_maze, small_plan }

test "a mark shows from both rooms, and the outer wall and the gate can't be changed" {
  var plan = small_plan()
  plan.set(edge("B2", :west), :wall)
  plan.set(edge("A1", :north), :open)
  plan.set(edge("B3", :south), :wall)
  expect plan.mark(edge("A2", :east)) == :wall
  expect plan.mark(edge("A1", :north)) == :wall and plan.mark(edge("B3", :south)) == :open
}

test "the outer wall and the gate can't be changed from a room of a larger wing either" {
  var plan = small_plan()
  plan.set(edge("D1", :west), :open)
  plan.set(edge("B4", :north), :wall)
  expect plan.mark(edge("C1", :east)) == :wall and plan.mark(edge("B3", :south)) == :open
}

test "all the walls solve a maze, and so do all the openings, but no fewer" {
  (maze, mark) = (small_maze(), each(Mark.wall, Mark.open))
  var plan = small_plan()
  for next in Plan.of(maze).edges_marked(mark) {
    expect not plan.solves(maze) and not plan.is_full()
    plan.set(next, mark)
  }

  expect plan.solves(maze) and plan.is_full()
}

test "one wrong mark spoils a full plan" {
  maze = small_maze()
  wrong = maze.grid.inner_edges()[each(0..12)]
  var plan = Plan.of(maze)
  plan.set(wrong, if maze.is_open(wrong) { :wall } else { :open })
  expect plan.mistakes(maze) == [wrong] and not plan.solves(maze)
}

test "one blank wall and one blank opening are too many, wherever they are" {
  maze = small_maze()
  var plan = Plan.of(maze)
  (wall, door) = (plan.edges_marked(:wall)[each(0..4)], plan.edges_marked(:open)[each(0..8)])
  plan.set(wall, :blank)
  expect plan.solves(maze)
  plan.set(door, :blank)
  expect not plan.solves(maze)
}

test "only openings join rooms into pieces" {
  pieces = small_plan(open: [edge("A1", :east), edge("B1", :south)]).pieces()
  expect pieces.all.map(piece => piece.size) == [3, 1, 1, 1, 1, 1, 1]
  expect pieces.are_joined(room("A1"), room("B2")) and not pieces.are_joined(room("A1"), room("A2"))
}

test "a saved plan reads back, and text of the wrong length is ignored" {
  plan = small_plan(open: [edge("A1", :east)], walls: [edge("B3", :east)])
  expect plan.symbols() == "o..........#"
  expect small_plan().with_symbols(plan.symbols()) == plan
  expect small_plan().with_symbols("o#") == small_plan()
}

test "an unknown symbol is read as a blank" {
  expect small_plan().with_symbols("o?.........x").symbols() == "o..........."
}

test "any plan reads back as it was saved" (size: GridSize, seed: u32) {
  maze = any_maze(size, seed)
  plan = any_plan(maze, seed)
  expect Plan(maze.grid, maze.gate).with_symbols(plan.symbols()) == plan
}
