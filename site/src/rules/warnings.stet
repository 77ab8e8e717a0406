// The house rules that the player's marks break. These are found from the marks, the gate and the
// number of lines on each page, so they give nothing away.
import ./book { Book }
import ./grid { Edge, Room, Side }
import ./plan { Plan }
import ./tour { Tour }

part warnings_proofs

pub type Fault =
  | on_a_loop
  | sealed
  | too_many_openings(marked: Int, lines: Int)
  | too_few_openings(at_most: Int, lines: Int)

pub data Warning { room: Room, fault: Fault }

// Lists the loops, then the sealed rooms, then the pages, each in reading order. A room may be
// listed for more than one.
pub fn warnings_for(book: Book, plan: Plan) -> List<Warning> {
  // True marks never draw a warning.
  claim every walk: Tour {
    if book.records(walk) and is_true_plan(plan, walk.maze) { result.is_empty() }
  }

  // A page is flagged just when it breaks its rule, and both of its numbers are right.
  claim every room: Room, marked: Int, lines: Int {
    result.has(Warning { room, fault: :too_many_openings(marked, lines) })
      == (plan.grid.has(room)
        and lines == book.page(room).size
        and marked == Side.all.count(side => plan.mark(room.edge(side)) == :open)
        and 0 < lines < marked)
  }

  claim every room: Room, at_most: Int, lines: Int {
    result.has(Warning { room, fault: :too_few_openings(at_most, lines) })
      == (plan.grid.has(room)
        and lines == book.page(room).size
        and at_most == Side.all.count(side => plan.mark(room.edge(side)) != :wall)
        and at_most < lines)
  }

  rooms = plan.grid.rooms()
  in_reach = plan.spread([plan.gate.room], (mark, _) => mark != :wall)

  // An opening that closes no loop joins two pieces into one, so counting usually saves the search.
  has_a_loop = plan.edges_marked(:open).size > rooms.size - plan.pieces().all.size

  looped = rooms.filter(room => has_a_loop and is_on_a_loop(plan, room))
  sealed = rooms.filter(room => not in_reach.has(room))
  pages = rooms.filter_map(
    room => page_fault(plan, room, book.page(room).size).map(fault => Warning { room, fault })
  )

  prove every walk: Tour {
    if book.records(walk) and is_true_plan(plan, walk.maze) {
      looped.is_empty() and sealed.is_empty() and pages.is_empty()
    }
  } by {
    if book.records(walk) and is_true_plan(plan, walk.maze) {
      if looped.first() is some(room) { is_not_on_a_loop(plan, walk.maze, room) }
      if sealed.first() is some(room) { is_not_sealed(plan, walk.maze, in_reach, room) }
      if pages.first() is some(warning) { fits_its_page(book, walk, plan, warning.room) }
    }
  }

  looped.map(room => Warning { room, fault: :on_a_loop })
    + sealed.map(room => Warning { room, fault: :sealed })
    + pages
}

fn is_on_a_loop(plan: Plan, room: Room) -> Bool {
  Side.all.any(side => closes_a_loop(plan, room.edge(side)))
}

// Whether this is a marked opening between two rooms that other marked openings join too.
fn closes_a_loop(plan: Plan, door: Edge) -> Bool {
  if plan.mark(door) != :open { return false }
  beyond = plan.grid.across(door) else return false
  joined_without(plan, door).has(beyond.room)
}

// Lists the rooms that the other marked openings join to this door's room.
fn joined_without(plan: Plan, door: Edge) -> List<Room> {
  var others = plan
  others.set(door, :blank)
  others.spread([door.room], (mark, _) => mark == :open)
}

// A room with no lines has no page. The plan has the gate as an opening, and the outer wall as
// walls.
fn page_fault(plan: Plan, room: Room, lines: Int) -> Fault? {
  spec unwalled = Side.all.count(side => plan.mark(room.edge(side)) != :wall)
  claim (result == some(:too_few_openings(unwalled, lines))) == (unwalled < lines)

  if lines == 0 { return none }

  marked = Side.all.count(side => plan.mark(room.edge(side)) == :open)
  at_most = Side.all.count(side => plan.mark(room.edge(side)) != :wall)
  if marked > lines { return :too_many_openings(marked, lines) }
  if at_most < lines { :too_few_openings(at_most, lines) } else { none }
}
