// The lemmas which show that true marks break none of the three rules.
part of warnings

import ./book { has_an_opening_for_each_line }
import ./maze { Maze }
import ./plan { Mark }

spec fn is_true_plan(plan: Plan, maze: Maze) -> Bool {
  plan.grid == maze.grid and plan.gate == maze.gate and plan.is_true_of(maze)
}

proof fn fits_its_page(book: Book, walk: Tour, plan: Plan, room: Room) {
  require book.records(walk) and is_true_plan(plan, walk.maze) and plan.grid.has(room)
  claim page_fault(plan, room, book.page(room).size) is none

  // The outer wall and the gate are true as well.
  prove every side: Side {
    plan.mark(room.edge(side))
      != if walk.maze.is_open(room.edge(side)) { Mark.wall } else { Mark.open }
  }

  openings = Side.all.count(side => walk.maze.is_open(room.edge(side)))
  prove Side.all.count(side => plan.mark(room.edge(side)) == :open) <= openings
  prove Side.all.count(side => plan.mark(room.edge(side)) != :wall) >= openings
  if book.has_page(room) { has_an_opening_for_each_line(book, room) }
}

// No true wall stands on a room's way out.
proof fn is_not_sealed(plan: Plan, maze: Maze, in_reach: [Room], room: Room) {
  require is_true_plan(plan, maze) and maze.grid.has(room) and in_reach.has(plan.gate.room)
  require every edge: Edge {
    if in_reach.has(edge.room)
        and plan.grid.across(edge) is some(beyond)
        and plan.mark(beyond) != :wall {
      in_reach.has(beyond.room)
    }
  }

  decreases maze.distance(room)
  claim in_reach.has(room)

  if maze.grid.across(maze.way_out(room)) is some(nearer) {
    is_not_sealed(plan, maze, in_reach, nearer.room)
  }
}

proof fn is_not_on_a_loop(plan: Plan, maze: Maze, room: Room) {
  require is_true_plan(plan, maze) and maze.grid.has(room)
  claim not is_on_a_loop(plan, room)

  prove every side: Side { not closes_a_loop(plan, room.edge(side)) } by {
    closes_no_loop(plan, maze, room.edge(side))
  }
}

// Whether the way from a room to the gate goes through `top`.
spec fn is_behind(maze: Maze, room: Room, top: Room) -> Bool {
  require maze.grid.has(room) and maze.grid.has(top)
  decreases maze.distance(room)
  claim if result { maze.distance(room) >= maze.distance(top) }

  if room == top { return true }
  nearer = maze.grid.across(maze.way_out(room)) else return false
  is_behind(maze, nearer.room, top)
}

// A true opening is some room's way out, and the only opening that leaves the rooms behind it.
proof fn closes_no_loop(plan: Plan, maze: Maze, door: Edge) {
  require is_true_plan(plan, maze) and maze.grid.has(door.room)
  claim not closes_a_loop(plan, door)

  if plan.mark(door) == :open and maze.grid.across(door) is some(back) {
    top = if maze.way_out(door.room) == door { door.room } else { back.room }
    if joined_without(plan, door).find(back.room) is some(at) {
      stays_on_its_side(plan, maze, door, top, at)
    }
  }
}

proof fn stays_on_its_side(plan: Plan, maze: Maze, door: Edge, top: Room, at: Int) {
  joined = joined_without(plan, door)

  require is_true_plan(plan, maze) and maze.grid.is_inner(door) and maze.grid.has(top)
  require maze.way_out(top) == door or maze.way_out(top) == maze.grid.across(door)
  require 0 <= at < joined.size

  claim maze.grid.has(joined[at])
    and is_behind(maze, joined[at], top) == is_behind(maze, door.room, top)

  prove every earlier in 0..at {
    maze.grid.has(joined[earlier])
      and is_behind(maze, joined[earlier], top) == is_behind(maze, door.room, top)
  } by {
    stays_on_its_side(plan, maze, door, top, earlier)
  }
}
