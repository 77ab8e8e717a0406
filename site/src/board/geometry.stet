// Where things are on the board, in the drawing's own units. A1's top left corner is the origin.
import ../rules/grid { Edge, Grid, Room }

pub const room_width = 100.0

// The margins hold the rooms' letters and numbers, and the gate's sign.
pub const margin = 32.0
const bottom_margin = 44.0

pub data Point { x: F64, y: F64 }

pub fn Point.text(self) -> Text { "{@x.to_fixed(0)} {@y.to_fixed(0)}" }

pub fn Point.distance_to(self, other: Point) -> F64 { (other.x - @x).hypot(other.y - @y) }

// Moves this far toward another point, but not past it.
pub fn Point.toward(self, other: Point, length: F64) -> Point {
  if length >= @distance_to(other) { return other }
  share = length / @distance_to(other)
  Point { x: @x + (other.x - @x) * share, y: @y + (other.y - @y) * share }
}

pub fn width(floor: Grid) -> F64 { F64(floor.size) * room_width + 2.0 * margin }

pub fn view_box(floor: Grid) -> Text {
  "{-margin} {-margin} {width(floor)} {width(floor) - margin + bottom_margin}"
}

// A larger maze is drawn smaller, so its letters and numbers have to grow.
pub fn legend_size(floor: Grid) -> Int { 9 + 3 * floor.size / 2 }

pub fn center(room: Room) -> Point {
  Point { x: (F64(room.column) + 0.5) * room_width, y: (F64(room.row) + 0.5) * room_width }
}

// The end of an edge that a left hand meets first, on a square that's `reach` from the room's
// center.
pub fn corner(edge: Edge, reach: F64 = room_width / 2.0) -> Point {
  (middle, side, before) = (center(edge.room), edge.side, edge.side.counterclockwise())
  Point {
    x: middle.x + F64(side.dx + before.dx) * reach,
    y: middle.y + F64(side.dy + before.dy) * reach,
  }
}

pub fn along(edge: Edge) -> Text {
  "M {corner(edge).text()} L {corner(edge.clockwise()).text()}"
}

// A transform for something that's drawn round the origin, and belongs in the middle of a room.
pub fn in_room(room: Room) -> Text { "translate({center(room).text()})" }

// The same for the middle of an edge, with the edge along the x axis and its room below.
pub fn on_edge(edge: Edge) -> Text {
  "{in_room(edge.room)} rotate({90 * Int(edge.side)}) translate(0 -50)"
}

expect along(Room { column: 1, row: 0 }.edge(:south)) == "M 200 100 L 100 100"

expect on_edge(Room { column: 1, row: 0 }.edge(:east))
  == "translate(150 50) rotate(90) translate(0 -50)"
