// Reasoning about the few ways that she could have gone from one known step to the next.
import ../rules/grid { Edge, Room, Side }
import ../rules/plan { Mark }
import ../rules/thread { Sighting }
import ./deduction { Deduction, Evidence, Finding, Reason }

// Past these limits, a person couldn't be expected to list the routes in their head.
const longest_leg = 6
const most_routes = 3

// A walk that's being tried out, with the marks that it would need.
data Route { rooms: List<Room>, came_in_by: Edge?, needs: List<Finding> = [] }

// A gap of two is the plainest case: she looked into one room, and came straight back.
pub fn dead_ends(seen: Evidence) -> List<Deduction> {
  legs(seen)
    .filter(((from, to)) => from.room == to.room and to.step - from.step == 2)
    .filter_map(((from, to)) => compare_routes(seen, from, to, 1))
}

pub fn short_legs(seen: Evidence) -> List<Deduction> {
  legs(seen)
    .sorted_by(((from, to)) => to.step - from.step)
    .filter_map(((from, to)) => compare_routes(seen, from, to, most_routes))
}

// A leg runs between two known steps, and has at least one unknown step in it.
fn legs(seen: Evidence) -> List<(Sighting, Sighting)> {
  claim every leg in result { leg.1.step - leg.0.step <= longest_leg }

  known = seen.thread.sightings()
  List
    .filled_by(known.size - 1, i => (known[i], known[i + 1]))
    .filter(((from, to)) => 2 <= to.step - from.step <= longest_leg)
}

// Whatever every possible route needs must be so.
fn compare_routes(seen: Evidence, from: Sighting, to: Sighting, limit: Int) -> Deduction? {
  proved require limit <= most_routes and to.step - from.step <= longest_leg

  var routes = List<Route>()
  start = Route { rooms: [from.room], came_in_by: seen.thread.door(from.step, :backward) }
  explore(seen, start, from.step, to.step, edit routes)
  if routes.is_empty() or routes.size > limit { return none }

  findings = routes[0].needs.filter(it => routes.all(route => route.mark(seen, it.edge) == it.mark))
  if findings.is_empty() { return none }

  walks = routes.map(route => route.rooms)
  reason: Reason = if seen.book.branch_after(from.step) is some(branch) and branch.back == to.step {
    :branch_shapes(branch, walks)
  } else {
    :routes(from, to, walks)
  }

  Deduction.of(reason, findings)
}

fn explore(seen: Evidence, route: Route, step: Int, end: Int, edit found: List<Route>) {
  spec length = route.rooms.size + end - step
  claim if every it in old found { it.rooms.size == length } {
    every it in found { it.rooms.size == length }
  }

  if found.size > most_routes { return }
  if step == end {
    exit = seen.thread.door(end, :forward) else return found.push(route)
    if route.sliding_to(seen, exit) is some(whole) { found.push(whole) }
    return
  }

  here = route.rooms[route.rooms.size - 1]
  for side in Side.all {
    longer = route.through(seen, here.edge(side), step) else continue
    explore(seen, longer, step + 1, end, edit found)
  }
}

fn Route.mark(self, seen: Evidence, edge: Edge) -> Mark {
  other_side = seen.plan.grid.across(edge)
  @needs.first_where(it => it.edge == edge or it.edge == other_side)?.mark else seen.plan.mark(edge)
}

// For her to leave by `door`, every edge that her hand meets before it has to be a wall.
fn Route.sliding_to(self, seen: Evidence, door: Edge) -> Route? {
  var route = self
  var edge = (@came_in_by else return route).clockwise()
  while edge != door {
    match @mark(seen, edge) {
      :open => return none
      :blank => route.needs.push(Finding { edge, mark: :wall })
      :wall => {}
    }

    edge = edge.clockwise()
  }

  route
}

// Returns the route with one more step, unless the marks or the book forbid it or it makes a loop.
fn Route.through(self, seen: Evidence, door: Edge, step: Int) -> Route? {
  beyond = try seen.plan.grid.across(door)
  mark = @mark(seen, door)
  if mark == :wall { return none }
  if seen.thread.obstacle(seen.book, beyond.room, step + 1, :forward) is not none { return none }
  if mark == :blank and @rooms.any(room => seen.pieces.are_joined(room, beyond.room)) {
    return none
  }

  var route = try @sliding_to(seen, door)
  if mark == :blank { route.needs.push(Finding { edge: door, mark: :open }) }
  route.rooms.push(beyond.room)
  route.came_in_by = beyond
  route
}
