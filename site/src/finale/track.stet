// The whole line of her hand round a maze, measured so that she can be moved along it at an even
// pace.
import ../board/geometry { Point }
import ../board/strands
import ../rules/tour { Tour }

// She starts and ends this far outside the gate, which is in the south wall.
const doorstep = 24.0

// She looks this far ahead and behind, so that she turns corners smoothly.
const turning_span = 30.0

data Waypoint { point: Point, distance: F64, step: Int }

pub type Track { waypoints: List<Waypoint> }

pub fn Track.new(walk: Tour) -> Track {
  var track = Track { waypoints: [] }, entry = walk.maze.gate
  for at, exit in walk.doors {
    var points = strands.through_room(entry, exit)
    if entry == walk.maze.gate { points[0].y += doorstep }
    if exit == walk.maze.gate { points[points.size - 1].y += doorstep }
    for point in points { track.add(point, at + 1) }
    entry = walk.maze.grid.across(exit) else break
  }

  track
}

fn Track.add(edit self, point: Point, step: Int) {
  distance = @waypoints.last().map(last => last.distance + last.point.distance_to(point)) else 0.0
  @waypoints.push(Waypoint { point, distance, step })
}

pub fn Track.length(self) -> F64 { @waypoints[@waypoints.size - 1].distance }

// The position of the waypoint that she's heading for, which is never the first.
fn Track.next(self, distance: F64) -> Int {
  @waypoints.partition_point(it => it.distance <= distance).clamp(1, @waypoints.size - 1)
}

pub fn Track.step_at(self, distance: F64) -> Int { @waypoints[@next(distance)].step }

pub fn Track.point_at(self, distance: F64) -> Point {
  next = @next(distance)
  passed = @waypoints[next - 1]
  passed.point.toward(@waypoints[next].point, distance - passed.distance)
}

// The way that she faces, in radians clockwise from east.
pub fn Track.heading_at(self, distance: F64) -> F64 {
  (behind, ahead) = (@point_at(distance - turning_span), @point_at(distance + turning_span))
  (ahead.y - behind.y).atan2(ahead.x - behind.x)
}

pub fn Track.up_to(self, distance: F64) -> List<Point> {
  @waypoints[..@next(distance)].map(it => it.point) + [@point_at(distance)]
}

pub fn Track.middle_of(self, step: Int) -> F64 {
  during = @waypoints.filter(it => it.step == step)
  (during[0].distance + during[during.size - 1].distance) / 2.0
}
