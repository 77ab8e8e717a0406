// The visitor's walk round a maze, with her left hand on the wall.
import ./grid { Edge, Room, Side }
import ./maze { Maze }

part tour_proofs

// At step 1 she's in the gate's room, and `doors[step - 1]` is the opening that she takes next.
pub type Tour { pub readonly maze: Maze, pub readonly doors: List<Edge> }
  claim follows_left_wall(@maze, @doors) and @doors.last() == @maze.gate

// Her hand slides clockwise along the room's walls, beginning at `edge`, until it finds an opening.
fn first_opening(maze: Maze, edge: Edge) -> Edge {
  (ahead, right) = (edge.clockwise(), edge.clockwise().clockwise())
  if maze.is_open(edge) { return edge }
  if maze.is_open(ahead) { return ahead }
  if maze.is_open(right) { right } else { edge.counterclockwise() }
}

// Returns none once she has gone out by the gate.
fn door_after(maze: Maze, door: Edge) -> Edge? {
  came_in_by = try maze.grid.across(door)
  first_opening(maze, came_in_by.clockwise())
}

spec fn follows_left_wall(maze: Maze, doors: [Edge]) -> Bool {
  doors.first() == first_opening(maze, maze.gate.clockwise())
    and every i in 1..doors.size { door_after(maze, doors[i - 1]) == doors[i] }
}

pub fn Tour.new(take maze: Maze) -> Tour {
  claim terminates
  claim identical(result.maze, maze)

  var doors: List<Edge> = [first_opening(maze, maze.gate.clockwise())]
  proof keeps_time(maze, doors, 0)
  while door_after(maze, doors[doors.size - 1]) is some(next) {
    invariant follows_left_wall(maze, doors) and doors.size <= time_at(maze, maze.gate) + 1
    decreases time_at(maze, maze.gate) + 1 - doors.size

    doors.push(next)
    proof keeps_time(maze, doors, doors.size - 1)
    proof gate_is_last(maze, next)
  }

  Tour { maze, doors }
}

pub fn Tour.last_step(self) -> Int { @doors.size }

pub fn Tour.room_at(self, step: Int) -> Room {
  require 1 <= step <= @last_step()

  @doors[step - 1].room
}

// Whether these are all the steps at which she was in the room, in order, and no others.
pub spec fn are_all_visits(tour: Tour, room: Room, steps: [Int]) -> Bool {
  steps.size == tour.doors.count(door => door.room == room)
    and every step in steps {
      1 <= step <= tour.doors.size and tour.doors[step - 1].room == room
    }
    and every at in 0..tour.doors.size {
      if tour.doors[at].room == room { steps.has(at + 1) }
    }
    and every later in 0..steps.size {
      every line in 0..later { steps[line] < steps[later] }
    }
}

pub fn Tour.visits(self, room: Room) -> List<Int> {
  claim are_all_visits(self, room, result)

  var steps = List<Int>()
  for at, door in @doors {
    if door.room == room { steps.push(at + 1) }
  }

  steps
}

// She goes through each opening exactly once from each side, and never through a wall.
pub proof fn crosses_each_opening_twice(tour: Tour, edge: Edge, other_side: Edge) {
  require tour.maze.grid.has(edge.room) and tour.maze.grid.across(edge) == other_side

  times = if tour.maze.is_open(edge) { 1 } else { 0 }
  claim tour.doors.count_of(edge) == times and tour.doors.count_of(other_side) == times

  // The same argument holds from each side.
  counts_crossings(tour, edge)
  counts_crossings(tour, other_side)
}

// This is the rule as the help gives it: she turns left if she can, or else goes straight on, or
// right, or back.
pub proof fn turns_left_first(tour: Tour, at: Int) {
  require 0 <= at < tour.doors.size

  heading = if at == 0 { tour.maze.gate.side.opposite() } else { tour.doors[at - 1].side }
  choices = [heading.counterclockwise(), heading, heading.clockwise(), heading.opposite()]
  room = tour.doors[at].room
  claim choices.first_where(side => tour.maze.is_open(room.edge(side))) == tour.doors[at].side
}

// No room is sealed, since she walks to every one of them.
pub proof fn reaches_every_room(tour: Tour, room: Room) {
  require tour.maze.grid.has(room)
  claim any door in tour.doors { door.room == room }

  reaches_edge(tour, tour.maze.way_out(room))
}

// She's in a room as many times as it has openings.
pub proof fn visits_once_for_each_opening(tour: Tour, room: Room) {
  require tour.maze.grid.has(room)
  claim tour.doors.count(door => door.room == room)
    == Side.all.count(side => tour.maze.is_open(room.edge(side)))

  leaves_by_some_side(tour.doors, room)
  counts_crossings(tour, room.edge(:north))
  counts_crossings(tour, room.edge(:east))
  counts_crossings(tour, room.edge(:south))
  counts_crossings(tour, room.edge(:west))
}

// The number of rooms in the side branch that begins at an edge. A wall or a way out has none.
pub spec fn rooms_behind(maze: Maze, edge: Edge) -> Int {
  require maze.grid.has(edge.room)
  decreases 255 - maze.distance(edge.room)
  claim result >= 0

  if not maze.is_open(edge) or edge == maze.way_out(edge.room) { return 0 }
  back = maze.grid.across(edge) else return 0
  1
    + rooms_behind(maze, back.clockwise())
    + rooms_behind(maze, back.clockwise().clockwise())
    + rooms_behind(maze, back.counterclockwise())
}

// Whether she was in the room at both of these steps, and at none between them.
pub spec fn are_consecutive(tour: Tour, room: Room, left: Int, back: Int) -> Bool {
  1 <= left < back <= tour.doors.size
    and tour.doors[left - 1].room == room
    and tour.doors[back - 1].room == room
    and every i in left..back - 1 { tour.doors[i].room != room }
}

// This is what the puzzle rests on: between consecutive visits she spends two steps on each room of
// one branch.
pub proof fn gap_is_twice_the_branch(tour: Tour, room: Room, left: Int, back: Int) {
  require are_consecutive(tour, room, left, back)
  claim tour.maze.grid.has(room)
  claim back - left == 2 * rooms_behind(tour.maze, tour.doors[left - 1])

  keeps_time(tour.maze, tour.doors, left - 1)
  keeps_time(tour.maze, tour.doors, back - 1)
  reaches_edge(tour, tour.doors[left - 1].clockwise())
  sides_are_in_order(tour.maze, tour.doors[left - 1], tour.doors[back - 1])
}
