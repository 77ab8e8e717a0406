import ../rules/samples { small_plan }

// Returns a point this far along an edge from its middle, and this far out through it.
fn near(edge: Edge, along: F64, out: F64) -> Point {
  (middle, dx, dy) = (center(edge.room), F64(edge.side.dx), F64(edge.side.dy))
  Point {
    x: middle.x + dx * (50.0 + out) + dy * along,
    y: middle.y + dy * (50.0 + out) + dx * along,
  }
}

// A wall is drawn 12 units thick.
test "a shaky tap anywhere on a wall's place is a tap on that edge" {
  floor = Grid { size: 3 }
  for edge in floor.inner_edges() {
    for along in [-30.0, 0.0, 30.0] {
      points =
        [-6.0, 0.0, 6.0].flat_map(out => [-6.0, 6.0].map(slip => near(edge, along + slip, out)))
      for press in points {
        for release in points {
          var gesture = Gesture(floor, press)
          gesture.move_to(release)
          expect gesture.tapped(release) is some(:edge(hit))
            and (hit == edge or hit == floor.across(edge))
        }
      }
    }
  }
}

test "a quick drag marks its edges in the order crossed, whichever way it goes" {
  (from, to, chalk) = each(
    ((50.0, 50.0), (250.0, 50.0), "o0 o2"),
    ((250.0, 50.0), (50.0, 50.0), "o2 o0"),
    ((50.0, 50.0), (50.0, 250.0), "o1 o6"),
    ((50.0, 250.0), (50.0, 50.0), "o6 o1"),
    ((0.0, 100.0), (300.0, 100.0), "#1 #3 #4"),
    ((300.0, 100.0), (0.0, 100.0), "#4 #3 #1"),
    ((100.0, 0.0), (100.0, 300.0), "#0 #5 #10"),
    ((100.0, 300.0), (100.0, 0.0), "#10 #5 #0"),
  )
  var gesture = Gesture(Grid { size: 3 }, Point { x: from.0, y: from.1 })
  gesture.move_to(Point { x: to.0, y: to.1 })
  expect gesture.drawn_on(Draft(small_plan()).supposing()).chalk_words() == chalk
}
