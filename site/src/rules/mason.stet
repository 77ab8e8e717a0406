// The minotaur's morning work: building a maze at random.
import random { Rng }
import ./grid { Edge, Grid, Room, Side }
import ./maze { Maze, WayOut }

// Carrying on from the newest room makes corridors, and starting elsewhere makes side branches.
const chance_of_carrying_on = 0.6

// The gate is always in the south wall.
pub fn build(floor: Grid, edit rng: Rng) -> Maze {
  gate = Room { column: rng.below(floor.size), row: floor.size - 1 }.edge(:south)
  var ways_out = Map<Room, WayOut>()
  ways_out[gate.room] = WayOut { side: gate.side, distance: 0 }

  var growing: List<Room> = [gate.room]
  while not growing.is_empty() {
    carries_on = rng.float() < chance_of_carrying_on
    at = if carries_on { growing.size - 1 } else { rng.below(growing.size) }
    room = growing[at]
    ways = unbuilt_beside(floor, ways_out, room)
    if ways.is_empty() {
      _ = growing.remove(at)
    } else {
      way = ways[rng.below(ways.size)]
      ways_out[way.room] = WayOut { side: way.side, distance: ways_out[room].distance + 1 }
      growing.push(way.room)
    }
  }

  Maze.of(floor, gate, ways_out) else panic("the mason left a room with no way out")
}

// Lists the edges that face `room` from its neighbors that aren't in the maze yet.
fn unbuilt_beside(floor: Grid, built: Map<Room, WayOut>, room: Room) -> List<Edge> {
  Side.all
    .filter_map(side => floor.across(room.edge(side)))
    .filter(edge => not built.has(edge.room))
}
