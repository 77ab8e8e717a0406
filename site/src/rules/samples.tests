// Mazes and helpers that several files' tests share.
import random
import ./grid { Edge, Grid, GridSize, Room, Side }
import ./book { Book }
import ./tour { Tour }
import ./plan { Mark, Plan, true_mark }
import ./mason
import ./maze { Maze, WayOut }

// Reads a name such as "B3".
pub fn room(name: Str) -> Room { Room { column: name[0] - 'A', row: name[1] - '1' } }

pub fn edge(name: Str, side: Side) -> Edge { room(name).edge(side) }

// Reads rows such as "E3 S2", which give each room's way out and its distance from the gate.
pub fn read_maze(gate: Edge, rows: [Str]) -> Maze? {
  var ways_out = Map<Room, WayOut>()
  for row, line in rows {
    for column, word in line.words().list() {
      side = Side.all[try "NESW".find(word[0])]
      ways_out[Room { column, row }] = WayOut { side, distance: word[1] - '0' }
    }
  }

  Maze.of(Grid { size: rows.size }, gate, ways_out)
}

//     A   B   C
//   +---+---+---+
// 1 |       |   |
//   +---+   +   +
// 2 |   |       |
//   +   +   +   +
// 3 |       |   |
//   +---+   +---+
pub fn small_maze() -> Maze {
  read_maze(edge("B3", :south), ["E3 S2 S3", "S2 S1 W2", "E1 S0 N3"]) else panic("it's a maze")
}

pub fn any_maze(size: GridSize, seed: u32) -> Maze {
  var rng = random.new(seed)
  mason.build(Grid { size }, edit rng)
}

//   8      7 9      12
//   3      6 10 16  11 13 15
//   2 4    1 5 17   14
pub fn small_book() -> Book { Book(Tour(small_maze())) }

pub fn small_plan(open: [Edge] = [], walls: [Edge] = []) -> Plan {
  var plan = Plan(Grid { size: 3 }, edge("B3", :south))
  for door in open { plan.set(door, :open) }
  for wall in walls { plan.set(wall, :wall) }
  plan
}

pub fn small_book_of(names: [Str]) -> Book {
  var book = small_book()
  for other in book.grid().rooms() {
    if not names.has(other.name()) { book = book.without_page(other) }
  }

  book
}

// This book has lost pages and gained blots at random, so it may not be solvable.
pub fn any_book(maze: Maze, seed: u32) -> Book {
  var rng = random.stream(seed, 1), book = Book(Tour(maze))
  for each_room in maze.grid.rooms() {
    if rng.chance(0.5) { book = book.without_page(each_room) }
    if rng.chance(0.3) { book = book.with_blot(1 + rng.below(book.last_step())) }
  }

  book
}

// This plan has anything from none of the maze's marks to all of them.
pub fn any_true_plan(maze: Maze, seed: u32) -> Plan {
  var rng = random.stream(seed, 2), plan = Plan(maze.grid, maze.gate)
  share = rng.float()
  for inner in maze.grid.inner_edges() {
    if rng.chance(share) { plan.set(inner, true_mark(maze, inner)) }
  }

  plan
}

// This plan has a random mark on every edge.
pub fn any_plan(maze: Maze, seed: u32) -> Plan {
  var rng = random.new(seed), plan = Plan(maze.grid, maze.gate)
  mark_at_random(edit plan, maze.grid.inner_edges(), edit rng)
  plan
}

// This is a true plan but for a few random marks, so the thread gets some way before it snags.
pub fn any_spoiled_plan(maze: Maze, seed: u32) -> Plan {
  var rng = random.new(seed), plan = any_true_plan(maze, seed)
  spoiled = rng.sample(maze.grid.inner_edges(), 1 + seed % 12)
  mark_at_random(edit plan, spoiled, edit rng)
  plan
}

fn mark_at_random(edit plan: Plan, edges: [Edge], edit rng: random.Rng) {
  for inner in edges { plan.set(inner, Mark.all[rng.below(3)]) }
}
