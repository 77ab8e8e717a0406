import random
import ./grid { Grid, GridSize }
import ./plan { Mark }
import ./samples {
  any_book, any_maze, any_true_plan, edge, room, small_book, small_book_of, small_plan,
}

fn rooms_at_fault(found: [Warning], fault: Fault) -> Text {
  found.filter(it => it.fault == fault).map(it => it.room.name()).join(" ")
}

fn ring_at(corner: Room) -> List<Edge> {
  far = Room { column: corner.column + 1, row: corner.row + 1 }
  [corner.edge(:east), corner.edge(:south), far.edge(:north), far.edge(:west)]
}

test "a passage between two rings isn't on either" {
  maze = any_maze(5, 1)
  var plan = Plan(maze.grid, maze.gate)
  for door in ring_at(room("A1")) + ring_at(room("D1")) + [edge("C1", :west), edge("C1", :east)] {
    plan.set(door, :open)
  }

  expect rooms_at_fault(warnings_for(any_book(maze, 1), plan), :on_a_loop)
    == "A1 B1 D1 E1 A2 B2 D2 E2"
}

test "walling in the gate's room seals all the others" {
  plan = small_plan(walls: [edge("B3", :west), edge("B3", :north), edge("B3", :east)])
  expect rooms_at_fault(warnings_for(small_book_of([]), plan), :sealed) == "A1 B1 C1 A2 B2 C2 A3 C3"
}

test "a blot is a line, the gate is an opening, and the outer wall is a wall" {
  book = small_book().with_blot(5)
  expect warnings_for(book, small_plan(open: [edge("B3", :west), edge("B3", :north)])).is_empty()
  expect warnings_for(book, small_plan(walls: [edge("C2", :west)]))
    == [Warning { room: room("C2"), fault: :too_few_openings(2, 3) }]

  plan = small_plan(open: [edge("B3", :west), edge("B3", :north), edge("B3", :east)])
  expect warnings_for(book, plan) == [Warning { room: room("B3"), fault: :too_many_openings(4, 3) }]
  expect warnings_for(small_book_of(["A1"]), plan).is_empty()
}

test "true marks draw no warning" (size: GridSize, seed: u32) {
  maze = any_maze(size, seed)
  expect warnings_for(any_book(maze, seed), any_true_plan(maze, seed)).is_empty()
  expect warnings_for(any_book(maze, seed), Plan.of(maze)).is_empty()
}

// The rest is a slow model, written from the rules' words. It shares no search with the code.

fn neighbors(plan: Plan, from: Room, marks: [Mark]) -> List<Room> {
  Side.all
    .filter(side => marks.has(plan.mark(from.edge(side))))
    .filter_map(side => plan.grid.room_at(from.column + side.dx, from.row + side.dy))
}

// Grows a set of rooms until no more can be added.
fn joined_to(plan: Plan, start: Room, marks: [Mark], avoided: Room? = none) -> List<Room> {
  var joined: List<Room> = [start]
  loop {
    more = plan.grid.rooms().filter(it => {
      it != avoided and not joined.has(it) and neighbors(plan, it, marks).any(by => joined.has(by))
    })

    if more.is_empty() { return joined }
    joined.append(more)
  }
}

fn model(book: Book, plan: Plan) -> List<Warning> {
  var loops = List<Warning>(), sealed = List<Warning>(), pages = List<Warning>()
  from_gate = joined_to(plan, book.gate().room, [:open, :blank])
  for here in plan.grid.rooms() {
    // A ring leaves by one neighbor and comes back by another.
    next_door = neighbors(plan, here, [:open])
    for first in next_door {
      if joined_to(plan, first, [:open], avoided: here).count(it => next_door.has(it)) > 1 {
        loops.push(Warning { room: here, fault: :on_a_loop })
        break
      }
    }

    if not from_gate.has(here) { sealed.push(Warning { room: here, fault: :sealed }) }
    if not book.has_page(here) { continue }

    (lines, gates) = (book.page(here).size, if here == book.gate().room { 1 } else { 0 })
    (least, most) = (next_door.size + gates, neighbors(plan, here, [:open, :blank]).size + gates)
    if least > lines {
      pages.push(Warning { room: here, fault: :too_many_openings(least, lines) })
    }

    if most < lines {
      pages.push(Warning { room: here, fault: :too_few_openings(most, lines) })
    }
  }

  loops + sealed + pages
}

test "the warnings for any marks are the model's, in its order" (size: GridSize, seed: u32) {
  set_time_limit(120s)
  maze = any_maze(size, seed)
  var rng = random.stream(seed, 3), plan = Plan(maze.grid, maze.gate)
  (filled, opened) = (rng.float(), rng.float())
  for inner in maze.grid.inner_edges() {
    if rng.chance(filled) {
      plan.set(inner, if rng.chance(opened) { :open } else { :wall })
    }
  }

  book = any_book(maze, seed)
  expect warnings_for(book, plan) == model(book, plan)
}
