// The line that her hand draws, just inside the walls.
import ../rules/grid { Edge }
import ../rules/plan { Plan }
import ../rules/thread { Thread }
import ./geometry { Point, corner, room_width }

const reach = 38.0
const bend = 10.0

// Where her hand crosses a doorway, beside the given corner of the room.
fn threshold(door: Edge, beside: Point) -> Point {
  gap = room_width / 2.0 - reach
  Point { x: beside.x + F64(door.side.dx) * gap, y: beside.y + F64(door.side.dy) * gap }
}

// The corners that her hand passes after one edge of a room, until it comes to another.
fn corners_between(from: Edge, to: Edge) -> List<Point> {
  var edge = from.clockwise()
  var points: List<Point> = [corner(edge, reach)]
  while edge != to {
    edge = edge.clockwise()
    points.push(corner(edge, reach))
  }

  points
}

// Her hand's line through one room, from doorway to doorway.
pub fn through_room(entry: Edge, exit: Edge) -> List<Point> {
  points = corners_between(entry, exit)
  [threshold(entry, points[0])] + points + [threshold(exit, points[points.size - 1])]
}

// As much of one step's line as is known. With only one door, it runs along the walls up to a
// blank.
pub fn known_part(known: Thread, plan: Plan, step: Int) -> List<Point>? {
  (entry, exit) = (known.door(step, :backward), known.door(step, :forward))
  var points = through_room(
    entry else try known.hand(plan, step, :backward),
    exit else try known.hand(plan, step, :forward),
  )
  if exit is none { _ = points.pop() }
  if entry is none { _ = points.remove(0) }
  points
}

// Draws a line through the points as an SVG path, with its corners rounded.
pub fn rounded(points: [Point]) -> Text {
  var path = "M {points[0].text()}"
  for i in 1..points.size - 1 {
    is_straight = points[i - 1].x == points[i + 1].x or points[i - 1].y == points[i + 1].y
    if is_straight { continue }

    (before, after) = (points[i].toward(points[i - 1], bend), points[i].toward(points[i + 1], bend))
    path.add(" L {before.text()} Q {points[i].text()} {after.text()}")
  }

  "{path} L {points[points.size - 1].text()}"
}
