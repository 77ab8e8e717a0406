// A maze, in a form that can't have a loop or a sealed room.
import ./grid { Edge, Grid, Room, Side }

// The side of a room that leads toward the gate, and how many openings away the gate's room is.
pub data WayOut { side: Side, distance: u8 }

// The openings are the rooms' ways out, and everything else is wall.
pub type Maze { pub readonly grid: Grid, pub readonly gate: Edge, ways_out: Map<Room, WayOut> }
  claim @grid.has(@gate.room) and @grid.across(@gate) is none
  claim @ways_out.get(@gate.room) == WayOut { side: @gate.side, distance: 0 }
  claim every room: Room {
    if @grid.has(room) and room != @gate.room { leads_nearer(@grid, @ways_out, room) }
  }

fn leads_nearer(floor: Grid, ways_out: Map<Room, WayOut>, room: Room) -> Bool {
  way = ways_out.get(room) else return false
  next = floor.across(room.edge(way.side)) else return false
  next_way = ways_out.get(next.room) else return false
  Int(next_way.distance) + 1 == Int(way.distance)
}

// Returns none unless the ways out lead from every room to a gate in the outer wall.
pub fn Maze.of(floor: Grid, gate: Edge, take ways_out: Map<Room, WayOut>) -> Maze? {
  if not floor.has(gate.room) or floor.across(gate) is not none { return none }
  if ways_out.get(gate.room) != (WayOut { side: gate.side, distance: 0 }) { return none }

  for row in 0..floor.size {
    for column in 0..floor.size {
      room = Room { column, row }
      if room != gate.room and not leads_nearer(floor, ways_out, room) { return none }
    }
  }

  Maze { grid: floor, gate, ways_out }
}

pub fn Maze.way_out(self, room: Room) -> Edge {
  require @grid.has(room)

  room.edge(@ways_out[room].side)
}

pub fn Maze.distance(self, room: Room) -> Int {
  require @grid.has(room)

  @ways_out[room].distance
}

pub fn Maze.is_open(self, edge: Edge) -> Bool {
  if not @grid.has(edge.room) { return false }
  @way_out(edge.room) == edge or (@grid.across(edge) is some(back) and @way_out(back.room) == back)
}

// Whether someone who goes through `door` can go on through `next`, without turning back.
pub spec fn leads_on(maze: Maze, door: Edge, next: Edge) -> Bool {
  maze.is_open(door)
    and maze.grid.across(door) is some(back)
    and back.room == next.room
    and back != next
}

// Nobody can walk in a ring through the openings.
pub proof fn has_no_loops(maze: Maze, ring: [Edge]) {
  require ring.size > 0
  require every i in 1..ring.size { leads_on(maze, ring[i - 1], ring[i]) }
  claim not leads_on(maze, ring[ring.size - 1], ring[0])

  if leads_on(maze, ring[ring.size - 1], ring[0]) { goes_out_then_in(maze, ring, ring.size - 1) }
}

// A walk that never turns back may head for the gate at first, but once it heads away it keeps on.
proof fn goes_out_then_in(maze: Maze, walk: [Edge], last: Int) {
  require 0 <= last < walk.size and maze.is_open(walk[0]) and maze.is_open(walk[last])
  require every i in 1..walk.size { leads_on(maze, walk[i - 1], walk[i]) }

  (start, end) = (walk[0].room, walk[last].room)
  claim if walk[last] == maze.way_out(end) {
    walk[0] == maze.way_out(start) and maze.distance(end) <= maze.distance(start)
  }

  claim if walk[0] != maze.way_out(start) { maze.distance(end) >= maze.distance(start) }

  if last > 0 { goes_out_then_in(maze, walk, last - 1) }
}

// A maze that uses only another's openings has to use them all.
pub proof fn has_no_opening_to_spare(maze: Maze, other: Maze, edge: Edge) {
  require is_within(other, maze)
  claim other.is_open(edge) == maze.is_open(edge)

  prove every room: Room {
    if maze.grid.has(room) { other.way_out(room) == maze.way_out(room) }
  } by {
    shares_its_way_out(maze, other, room)
  }
}

// Whether two mazes have one grid and one gate, and each opening of the first is in the second too.
pub spec fn is_within(first: Maze, second: Maze) -> Bool {
  first.grid == second.grid and first.gate == second.gate and every edge: Edge {
    if first.grid.is_inner(edge) and first.is_open(edge) { second.is_open(edge) }
  }
}

proof fn shares_its_way_out(maze: Maze, other: Maze, room: Room) {
  require is_within(other, maze) and other.grid.has(room)
  decreases other.distance(room)
  claim other.way_out(room) == maze.way_out(room)

  if other.grid.across(other.way_out(room)) is some(nearer) {
    shares_its_way_out(maze, other, nearer.room)
  }
}
