// The lemmas behind tour.stet's claims. They work out from the maze alone when her hand should
// reach each edge, and then show that her walk keeps to that timetable.
part of tour

// How many doors she has left rooms by when her hand reaches this edge.
spec fn time_at(maze: Maze, edge: Edge) -> Int {
  require maze.grid.has(edge.room)
  decreases maze.distance(edge.room)
  claim result >= 0

  way_in = maze.grid.across(maze.way_out(edge.room))
  arrival = if way_in is some(door) { time_at(maze, door) + 1 } else { 0 }
  arrival + 2 * rooms_before(maze, edge)
}

// The rooms in the branches that she takes from this room before her hand reaches this edge.
spec fn rooms_before(maze: Maze, edge: Edge) -> Int {
  require maze.grid.has(edge.room)
  claim result >= 0

  left = maze.way_out(edge.room).clockwise()
  (ahead, right) = (left.clockwise(), left.clockwise().clockwise())
  if edge == left { return 0 }
  if edge == ahead { return rooms_behind(maze, left) }
  if edge == right { return rooms_behind(maze, left) + rooms_behind(maze, ahead) }
  rooms_behind(maze, left) + rooms_behind(maze, ahead) + rooms_behind(maze, right)
}

proof fn a_wall_takes_no_time(maze: Maze, edge: Edge) {
  require maze.grid.has(edge.room)
  claim maze.is_open(edge) or time_at(maze, edge.clockwise()) == time_at(maze, edge)
}

proof fn finds_an_opening(maze: Maze, edge: Edge) {
  require maze.grid.has(edge.room)

  door = first_opening(maze, edge)
  claim door.room == edge.room and maze.is_open(door)
  claim time_at(maze, door) == time_at(maze, edge)

  a_wall_takes_no_time(maze, edge)
}

proof fn a_door_takes_one_step(maze: Maze, door: Edge, back: Edge) {
  require maze.is_open(door) and maze.grid.across(door) == back
  claim time_at(maze, back.clockwise()) == time_at(maze, door) + 1
}

proof fn gate_is_last(maze: Maze, edge: Edge) {
  require maze.grid.has(edge.room)
  decreases maze.distance(edge.room)
  claim time_at(maze, edge) <= time_at(maze, maze.gate)

  way_out = maze.way_out(edge.room)
  if maze.grid.across(way_out) is some(back) {
    a_door_takes_one_step(maze, way_out, back)
    gate_is_last(maze, back.clockwise())
  }
}

proof fn sides_are_in_order(maze: Maze, door: Edge, later: Edge) {
  require maze.is_open(door) and later.room == door.room
  require time_at(maze, door) < time_at(maze, later)
  claim rooms_behind(maze, door) > 0
  claim time_at(maze, door.clockwise()) == time_at(maze, door) + 2 * rooms_behind(maze, door)
  claim time_at(maze, door.clockwise()) <= time_at(maze, later)
}

// Each door that she takes is open, and is taken on time. So she takes none of them twice.
proof fn keeps_time(maze: Maze, doors: [Edge], at: Int) {
  require follows_left_wall(maze, doors) and 0 <= at < doors.size
  claim maze.is_open(doors[at]) and time_at(maze, doors[at]) == at

  if at == 0 {
    // Her hand starts just inside the gate, at time 0.
    finds_an_opening(maze, maze.gate.clockwise())
  } else {
    keeps_time(maze, doors, at - 1)
    prove door_after(maze, doors[at - 1]) == doors[at]
    if maze.grid.across(doors[at - 1]) is some(back) {
      a_door_takes_one_step(maze, doors[at - 1], back)
      finds_an_opening(maze, back.clockwise())
    }
  }
}

// Her hand misses no edge, since it didn't miss the one before.
proof fn reaches_edge(tour: Tour, edge: Edge) {
  require tour.maze.grid.has(edge.room)
  decreases (
    time_at(tour.maze, edge),
    (Int(edge.side) - Int(tour.maze.way_out(edge.room).side) + 3) % 4,
  )
  claim time_at(tour.maze, edge) < tour.doors.size
  claim tour.doors[time_at(tour.maze, edge)] == first_opening(tour.maze, edge)

  before = edge.counterclockwise()
  if not tour.maze.is_open(before) {
    a_wall_takes_no_time(tour.maze, before)
    reaches_edge(tour, before)
  } else if tour.maze.grid.across(before) is some(door) {
    a_door_takes_one_step(tour.maze, door, before)
    reaches_edge(tour, door)
    prove door_after(tour.maze, door) == tour.doors[time_at(tour.maze, door) + 1]
  } else {
    // The only opening in the outer wall is the gate, so this is the first edge that she touches.
    prove before == tour.maze.gate
  }
}

proof fn counts_crossings(tour: Tour, edge: Edge) {
  require tour.maze.grid.has(edge.room)
  claim tour.doors.count_of(edge) == if tour.maze.is_open(edge) { 1 } else { 0 }

  time = if tour.maze.is_open(edge) { time_at(tour.maze, edge) } else { -1 }
  reaches_edge(tour, edge)
  prove every i in 0..tour.doors.size { (tour.doors[i] == edge) == (i == time) } by {
    keeps_time(tour.maze, tour.doors, i)
  }
}

proof fn leaves_by_some_side(doors: [Edge], room: Room) {
  claim doors.count(door => door.room == room)
    == doors.count_of(room.edge(:north))
      + doors.count_of(room.edge(:east))
      + doors.count_of(room.edge(:south))
      + doors.count_of(room.edge(:west))
}
