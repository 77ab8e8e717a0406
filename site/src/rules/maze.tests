import ./grid { GridSize }
import ./samples { any_maze, edge, read_maze, small_maze }

test "the openings are the ways out, from either side" {
  maze = small_maze()
  walls = maze.grid.inner_edges().filter(it => not maze.is_open(it))
  expect walls == [edge("A1", :south), edge("B1", :east), edge("A2", :east), edge("B3", :east)]
  expect maze.is_open(edge("B3", :south)) and not maze.is_open(edge("A3", :south))
}

test "a loop, a sealed pair of rooms, a second gate and an inner gate are all refused" {
  gate = edge("A2", :south)
  expect read_maze(gate, ["S1 W2", "S0 N3"]) is not none
  expect read_maze(gate, ["E3 S2", "N0 W1"]) is none
  expect read_maze(gate, ["E1 W2", "S0 W1"]) is none
  expect read_maze(gate, ["S1 S1", "S0 S0"]) is none
  expect read_maze(edge("A2", :north), ["S1 W2", "N0 N3"]) is none
}

test "a built maze joins all its rooms, with no opening to spare" (size: GridSize, seed: u32) {
  maze = any_maze(size, seed)
  var reached: List<Room> = [maze.gate.room], done = 0
  while done < reached.size {
    for side in Side.all {
      door = reached[done].edge(side)
      if maze.is_open(door)
          and maze.grid.across(door) is some(next)
          and not reached.has(next.room) {
        reached.push(next.room)
      }
    }

    done += 1
  }

  expect reached.size == size * size
  expect maze.grid.inner_edges().count(it => maze.is_open(it)) == size * size - 1
}
