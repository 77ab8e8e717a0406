// Reasoning from a branch as a whole. It joins the rest of the maze only at the room that measures
// it.
import ../rules/book { Branch }
import ../rules/grid { Edge, Room }
import ./deduction { Deduction, Evidence }

// Once all of a branch's rooms are found, it's walled off from every other.
pub fn full_branches(seen: Evidence) -> List<Deduction> {
  var found = List<Deduction>()
  for branch in seen.book.branches() {
    inside = known_rooms(seen, branch, is_inside: true)
    if inside.size != branch.size { continue }

    walls = blanks_from(seen, inside, room => room != branch.room and not inside.has(room))
    if not walls.is_empty() {
      found.push(Deduction(:branch_full(branch, inside), walls, :wall))
    }
  }

  found
}

// A room that's in a branch has no opening to one that isn't.
pub fn borders(seen: Evidence) -> List<Deduction> {
  var found = List<Deduction>()
  for branch in seen.book.branches() {
    inside = known_rooms(seen, branch, is_inside: true)
    outside = known_rooms(seen, branch, is_inside: false)
    walls = blanks_from(seen, inside, room => outside.has(room))
    if not walls.is_empty() {
      found.push(Deduction(:branch_border(branch, inside), walls, :wall))
    }
  }

  found
}

// Lists the rooms that she was seen in during the branch, or else outside it, and all that are
// joined to those.
fn known_rooms(seen: Evidence, branch: Branch, is_inside: Bool) -> List<Room> {
  visited = seen.thread.sightings()
    .filter(it => it.room != branch.room and (branch.left < it.step < branch.back) == is_inside)
    .map(it => it.room)
  seen.plan.spread(visited, (mark, room) => mark == :open and room != branch.room)
}

fn blanks_from(seen: Evidence, rooms: [Room], is_target: fn(Room) -> Bool) -> List<Edge> {
  rooms
    .flat_map(room => seen.plan.sides_marked(room, :blank))
    .filter(edge => seen.plan.grid.across(edge) is some(beyond) and is_target(beyond.room))
}
