// The house rules that the player's marks break. These are found from the marks, the gate and the
// number of lines on each page, so they give nothing away.
import ./book { Book }
import ./grid { Edge, Room, Side }
import ./plan { Plan }

pub type Fault =
  | on_a_loop
  | sealed
  | too_many_openings(marked: Int, lines: Int)
  | too_few_openings(at_most: Int, lines: Int)

pub data Warning { room: Room, fault: Fault }

// Lists the loops, then the sealed rooms, then the pages, each in reading order. A room may be
// listed for more than one.
pub fn warnings_for(book: Book, plan: Plan) -> List<Warning> {
  rooms = plan.grid.rooms()
  in_reach = plan.spread([plan.gate.room], (mark, _) => mark != :wall)

  // An opening that closes no loop joins two pieces into one, so counting usually saves the search.
  has_a_loop = plan.edges_marked(:open).size > rooms.size - plan.pieces().all.size

  var found = List<Warning>()
  for room in rooms {
    if has_a_loop and is_on_a_loop(plan, room) { found.push(Warning { room, fault: :on_a_loop }) }
  }

  for room in rooms {
    if not in_reach.has(room) { found.push(Warning { room, fault: :sealed }) }
  }

  for room in rooms {
    if page_fault(plan, room, book.page(room).size) is some(fault) {
      found.push(Warning { room, fault })
    }
  }

  found
}

fn is_on_a_loop(plan: Plan, room: Room) -> Bool {
  Side.all.any(side => closes_a_loop(plan, room.edge(side)))
}

// Whether this is a marked opening between two rooms that other marked openings join too.
fn closes_a_loop(plan: Plan, door: Edge) -> Bool {
  if plan.mark(door) != :open { return false }
  beyond = plan.grid.across(door) else return false

  var others = plan
  others.set(door, :blank)
  others.spread([door.room], (mark, _) => mark == :open).has(beyond.room)
}

// A room with no lines has no page. The plan has the gate as an opening, and the outer wall as
// walls.
fn page_fault(plan: Plan, room: Room, lines: Int) -> Fault? {
  if lines == 0 { return none }

  marked = Side.all.count(side => plan.mark(room.edge(side)) == :open)
  at_most = Side.all.count(side => plan.mark(room.edge(side)) != :wall)
  if marked > lines { return :too_many_openings(marked, lines) }
  if at_most < lines { :too_few_openings(at_most, lines) } else { none }
}
