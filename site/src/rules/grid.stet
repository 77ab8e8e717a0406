// The square floor that every maze is built on: its rooms, and the four sides of each.

const largest_size = 8

pub type GridSize = Int where 2 <= it <= largest_size
pub type Coordinate = Int where 0 <= it < largest_size

// A list of this size has a place for each `Room.slot`, or each `Edge.slot`, of any grid.
pub const room_slots = largest_size * largest_size
pub const edge_slots = 4 * room_slots

// The sides are in clockwise order, which is the order that a left hand meets them in.
pub table Side | dx: Int | dy: Int {
  north        | 0       | -1
  east         | 1       | 0
  south        | 0       | 1
  west         | -1      | 0
}

pub fn Side.clockwise(self) -> Side {
  // With rows counted downward, this is a quarter turn to the right.
  claim result.dx == -@dy and result.dy == @dx

  match self {
    :north => :east
    :east => :south
    :south => :west
    :west => :north
  }
}

pub fn Side.opposite(self) -> Side { @clockwise().clockwise() }

pub fn Side.counterclockwise(self) -> Side { @opposite().clockwise() }

pub data Room { column: Coordinate, row: Coordinate }

pub fn Room.slot(self) -> Int { @row * largest_size + @column }

// Rooms are named as in a spreadsheet, with A1 at the top left.
pub fn Room.name(self) -> Text { "{column_letter(@column)}{@row + 1}" }

pub fn column_letter(column: Coordinate) -> Char { Char(u8(65 + column)) }

// The fewest steps between two rooms, if no wall were in the way.
pub fn Room.distance_to(self, other: Room) -> Int {
  (@column - other.column).abs() + (@row - other.row).abs()
}

pub fn Room.edge(self, side: Side) -> Edge { Edge { room: self, side } }

// One side of a room, as it's seen from inside. It's either a wall or an opening.
pub data Edge { room: Room, side: Side }

pub fn Edge.slot(self) -> Int { 4 * @room.slot() + Int(@side) }

pub fn Edge.clockwise(self) -> Edge { @room.edge(@side.clockwise()) }

pub fn Edge.counterclockwise(self) -> Edge { @room.edge(@side.counterclockwise()) }

pub data Grid { size: GridSize }

pub fn Grid.has(self, room: Room) -> Bool { room.column < @size and room.row < @size }

pub fn Grid.room_at(self, column: Int, row: Int) -> Room? {
  if 0 <= column < @size and 0 <= row < @size { Room { column, row } } else { none }
}

// Returns the same edge as it's seen from the room next door, or none at the outer wall.
pub fn Grid.across(self, edge: Edge) -> Edge? {
  spec column = edge.room.column + edge.side.dx
  spec row = edge.room.row + edge.side.dy
  claim (result is none) == not (0 <= column < @size and 0 <= row < @size)
  claim if result is some(back) {
    back.room.column == column
      and back.room.row == row
      and back.side.dx == -edge.side.dx
      and back.side.dy == -edge.side.dy
  }

  room = try @room_at(edge.room.column + edge.side.dx, edge.room.row + edge.side.dy)
  room.edge(edge.side.opposite())
}

// For an edge that's known to be between two rooms, such as one that can be marked.
pub fn Grid.room_beyond(self, edge: Edge) -> Room {
  @across(edge)?.room else panic("the outer wall has no room beyond it")
}

// Whether the edge is between two of this grid's rooms.
pub spec fn Grid.is_inner(self, edge: Edge) -> Bool {
  @has(edge.room) and @across(edge) is not none
}

// Every maze on a grid has the same number of openings between its rooms, and so of walls too.
pub fn Grid.opening_count(self) -> Int { @size * @size - 1 }

pub fn Grid.wall_count(self) -> Int { (@size - 1) * (@size - 1) }

// Lists the rooms in reading order.
pub fn Grid.rooms(self) -> List<Room> {
  claim every room in result { @has(room) }
  claim every room: Room {
    if @has(room) { result.get(room.row * @size + room.column) == room }
  }

  List.filled_by(@size * @size, i => Room { column: i % @size, row: i / @size })
}

// Lists each edge between two rooms once, as it's seen from the west or the north.
pub fn Grid.inner_edges(self) -> List<Edge> {
  claim every edge: Edge {
    result.has(edge) == (@is_inner(edge) and edge.side is :east | :south)
  }

  @rooms()
    .flat_map(room => [room.edge(:east), room.edge(:south)])
    .filter(edge => @across(edge) is not none)
}

// Returns an edge as `inner_edges` lists it, or none if it isn't between two rooms.
pub fn Grid.as_listed(self, edge: Edge) -> Edge? {
  if not @has(edge.room) { return none }
  other_side = try @across(edge)
  if edge.side is :east | :south { edge } else { other_side }
}
