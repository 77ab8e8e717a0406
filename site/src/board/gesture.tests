// Returns a point this far along an edge from its middle, and this far out through it.
fn near(edge: Edge, along: F64, out: F64) -> Point {
  (middle, dx, dy) = (center(edge.room), F64(edge.side.dx), F64(edge.side.dy))
  Point {
    x: middle.x + dx * (50.0 + out) + dy * along,
    y: middle.y + dy * (50.0 + out) + dx * along,
  }
}

// A wall is drawn 12 units thick.
test "a shaky tap anywhere on a wall's place is a tap on that edge" {
  floor = Grid { size: 3 }
  for edge in floor.inner_edges() {
    for along in [-30.0, 0.0, 30.0] {
      points =
        [-6.0, 0.0, 6.0].flat_map(out => [-6.0, 6.0].map(slip => near(edge, along + slip, out)))
      for press in points {
        for release in points {
          var gesture = Gesture(floor, press)
          gesture.move_to(release)
          expect gesture.tapped(release) is some(:edge(hit))
            and (hit == edge or hit == floor.across(edge))
        }
      }
    }
  }
}
