// Works out what a press, a drag and a release on the board mean.
import ../rules/draft { Draft }
import ../rules/grid { Edge, Grid, Room, Side }
import ../rules/plan { Mark }
import ./geometry { Point, center, room_width }

// A press this near a room's center is on the room, and any other is on its nearest edge.
const room_reach = 28.0

// A drag has to come this near a stop to reach it, so that a shaky tap draws nothing.
const stop_reach = 36.0

// An edge is named from the west or the north, so that both of its sides are one spot.
pub type Spot = room(Room) | edge(Edge)

pub fn spot_at(floor: Grid, point: Point) -> Spot? {
  room = try floor.room_at(whole_rooms(point.x), whole_rooms(point.y))
  (dx, dy) = (point.x - center(room).x, point.y - center(room).y)
  if max(dx.abs(), dy.abs()) <= room_reach { return :room(room) }

  nearest = Side.all.max_by(side => dx * F64(side.dx) + dy * F64(side.dy))
  edge = room.edge(nearest else panic("a room has four sides"))
  if floor.as_listed(edge) is some(listed) { :edge(listed) } else { :room(room) }
}

fn whole_rooms(length: F64) -> Int { (length / room_width).floor().to_int_clamped(-100, 100) }

// A drag goes from stop to stop. The stops are rooms' centers for openings, and their corners for
// walls.
data Stop { column: Int, row: Int }

pub type Gesture { grid: Grid, mark: Mark, stop: Stop, pressed: Spot?, swept: List<Edge> = [] }

pub fn Gesture.new(floor: Grid, point: Point) -> Gesture {
  pressed = spot_at(floor, point)
  is_at_corner = distance(point, nearest_stop(point, :wall), :wall) < room_width / 2.0 - room_reach
  mark: Mark = if pressed is some(:room(_)) and not is_at_corner { :open } else { :wall }
  Gesture { grid: floor, mark, stop: nearest_stop(point, mark), pressed }
}

fn inset(mark: Mark) -> F64 {
  if mark == :open { room_width / 2.0 } else { 0.0 }
}

fn nearest_stop(point: Point, mark: Mark) -> Stop {
  shift = room_width / 2.0 - inset(mark)
  Stop { column: whole_rooms(point.x + shift), row: whole_rooms(point.y + shift) }
}

fn distance(point: Point, stop: Stop, mark: Mark) -> F64 {
  dx = point.x - F64(stop.column) * room_width - inset(mark)
  dy = point.y - F64(stop.row) * room_width - inset(mark)
  max(dx.abs(), dy.abs())
}

pub fn Gesture.move_to(edit self, point: Point) {
  goal = nearest_stop(point, @mark)
  if goal == @stop or distance(point, goal, @mark) > stop_reach { return }

  // A quick drag may skip stops. A straight line is filled in, but a diagonal could have gone
  // either way.
  if goal.row == @stop.row {
    for column in crossed(@stop.column, goal.column) {
      @sweep(column, goal.row, if @mark == :open { :east } else { :north })
    }
  } else if goal.column == @stop.column {
    for row in crossed(@stop.row, goal.row) {
      @sweep(goal.column, row, if @mark == :open { :south } else { :west })
    }
  }

  (@stop, @pressed) = (goal, none)
}

// Lists the stretches between two stops in the order that they're crossed, each by its lower end.
fn crossed(from: Int, to: Int) -> List<Int> {
  List.filled_by((to - from).abs(), i => if from < to { from + i } else { from - 1 - i })
}

fn Gesture.sweep(edit self, column: Int, row: Int, side: Side) {
  if @grid.room_at(column, row) is some(room) { @swept.push(room.edge(side)) }
}

// Returns what was tapped, if the gesture ends here without having become a drag.
pub fn Gesture.tapped(self, point: Point) -> Spot? {
  if spot_at(@grid, point) == @pressed { @pressed } else { none }
}

// A drag only fills in blanks, so it can't spoil the marks that it crosses.
pub fn Gesture.drawn_on(self, take draft: Draft) -> Draft {
  for edge in @swept {
    if draft.mark(edge) == :blank { draft.set(edge, @mark) }
  }

  draft
}
