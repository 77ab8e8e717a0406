import ./grid { GridSize }
import ./samples { any_maze, small_maze }

test "she keeps to the left" {
  names = Tour(small_maze()).doors.map(door => door.room.name())
  expect names.join(" ") == "B3 A3 A2 A3 B3 B2 B1 A1 B1 B2 C2 C1 C2 C3 C2 B2 B3"
}

test "a tour has two steps for each room but the first" (size: GridSize, seed: u32) {
  expect Tour(any_maze(size, seed)).last_step() == 2 * size * size - 1
}
