// Reasoning about the one step before or after a known visit.
import ../rules/grid { Edge }
import ../rules/thread { Direction }
import ./deduction { Deduction, Evidence, Move }

// The only side that she can have gone through is an opening.
pub fn only_ways(seen: Evidence) -> List<Deduction> {
  var found = List<Deduction>()
  for (step, direction) in loose_ends(seen) {
    door = seen.thread.only_way(seen.book, seen.plan, step, direction) else continue
    move = move_through_blank(seen, door, step, direction) else continue
    is_next_known = seen.thread.room(step + direction.delta) is not none
    found.push(
      Deduction(if is_next_known { :next_door(move) } else { :only_way(move) }, [door], :open)
    )
  }

  found.sorted_by(it => it.reason is :only_way(_))
}

// She takes the first opening that her hand meets, so an edge that she can't have taken is a wall.
pub fn walls_passed(seen: Evidence) -> List<Deduction> {
  var found = List<Deduction>()
  for (step, direction) in loose_ends(seen) {
    edge = seen.thread.hand(seen.plan, step, direction) else continue
    move = move_through_blank(seen, edge, step, direction) else continue
    obstacle =
      seen.thread.obstacle(seen.book, move.to, step + direction.delta, direction) else continue
    found.push(Deduction(:passed_by(move, obstacle), [edge], :wall))
  }

  found
}

fn loose_ends(seen: Evidence) -> List<(Int, Direction)> {
  var ends = List<(Int, Direction)>()
  for direction in Direction.all {
    for sighting in seen.thread.sightings() {
      if seen.thread.door(sighting.step, direction) is none {
        ends.push((sighting.step, direction))
      }
    }
  }

  ends
}

fn move_through_blank(seen: Evidence, edge: Edge, step: Int, direction: Direction) -> Move? {
  if seen.plan.mark(edge) != :blank { return none }
  Move { step, direction, from: edge.room, to: seen.plan.grid.room_beyond(edge) }
}
