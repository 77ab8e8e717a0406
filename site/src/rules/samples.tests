// Mazes and helpers that several files' tests share.
import random
import ./grid { Edge, Grid, GridSize, Room, Side }
import ./book { Book }
import ./tour { Tour }
import ./plan { Plan }
import ./mason
import ./maze { Maze, WayOut }

// Reads a name such as "B3".
pub fn room(name: Str) -> Room { Room { column: name[0] - 'A', row: name[1] - '1' } }

pub fn edge(name: Str, side: Side) -> Edge { room(name).edge(side) }

// Reads rows such as "E3 S2", which give each room's way out and its distance from the gate.
pub fn read_maze(gate: Edge, rows: [Str]) -> Maze? {
  var ways_out = Map<Room, WayOut>()
  for row, line in rows {
    for column, word in line.words().list() {
      side = Side.all[try "NESW".find(word[0])]
      ways_out[Room { column, row }] = WayOut { side, distance: word[1] - '0' }
    }
  }

  Maze.of(Grid { size: rows.size }, gate, ways_out)
}

//     A   B   C
//   +---+---+---+
// 1 |       |   |
//   +---+   +   +
// 2 |   |       |
//   +   +   +   +
// 3 |       |   |
//   +---+   +---+
pub fn small_maze() -> Maze {
  read_maze(edge("B3", :south), ["E3 S2 S3", "S2 S1 W2", "E1 S0 N3"]) else panic("it's a maze")
}

pub fn any_maze(size: GridSize, seed: u32) -> Maze {
  var rng = random.new(seed)
  mason.build(Grid { size }, edit rng)
}

//   8      7 9      12
//   3      6 10 16  11 13 15
//   2 4    1 5 17   14
pub fn small_book() -> Book { Book(Tour(small_maze())) }

pub fn small_plan(open: [Edge] = [], walls: [Edge] = []) -> Plan {
  var plan = Plan(Grid { size: 3 }, edge("B3", :south))
  for door in open { plan.set(door, :open) }
  for wall in walls { plan.set(wall, :wall) }
  plan
}

pub fn small_book_of(names: [Str]) -> Book {
  var book = small_book()
  for other in book.grid().rooms() {
    if not names.has(other.name()) { book = book.without_page(other) }
  }

  book
}
