// Reasoning from single pages, and from the maze having no loops or sealed rooms.
import ../rules/book { Book }
import ../rules/grid { Room }
import ./deduction { Deduction, Evidence }

// She comes in once by each of a room's openings, so it has as many as its page has entries.
pub fn door_counts(seen: Evidence) -> List<Deduction> {
  var found = List<Deduction>()
  for room in seen.plan.grid.rooms() {
    if not seen.book.has_page(room) { continue }
    blanks = seen.plan.sides_marked(room, :blank)
    if blanks.is_empty() { continue }

    missing = seen.book.page(room).size - seen.plan.sides_marked(room, :open).size
    if missing == 0 { found.push(Deduction(:doors_found(room), blanks, :wall)) }
    if missing == blanks.size { found.push(Deduction(:doors_needed(room), blanks, :open)) }
  }

  found
}

// An opening between two rooms would put numbers that are one apart on their pages.
pub fn strangers(seen: Evidence) -> List<Deduction> {
  var found = List<Deduction>()
  for edge in seen.plan.edges_marked(:blank) {
    beyond = seen.plan.grid.room_beyond(edge)
    if are_strangers(seen.book, edge.room, beyond) {
      found.push(Deduction(:strangers(edge.room, beyond), [edge], :wall))
    }
  }

  found
}

// A blot might hide the very number that's wanted, so it settles nothing.
fn are_strangers(book: Book, a: Room, b: Room) -> Bool {
  if not book.has_page(a) or not book.has_page(b) { return false }
  others = book.page(b)
  book.page(a)
    .all(entry => others.all(other => entry is some(x) and other is some(y) and (x - y).abs() != 1))
}

pub fn loops(seen: Evidence) -> List<Deduction> {
  var found = List<Deduction>()
  for edge in seen.plan.edges_marked(:blank) {
    beyond = seen.plan.grid.room_beyond(edge)
    if seen.pieces.are_joined(edge.room, beyond) {
      found.push(Deduction(:would_loop(edge.room, beyond), [edge], :wall))
    }
  }

  found
}

pub fn last_exits(seen: Evidence) -> List<Deduction> {
  var found = List<Deduction>()
  for piece in seen.pieces.all.sorted_by(rooms => rooms.size) {
    exits = piece
      .flat_map(room => seen.plan.sides_marked(room, :blank))
      .filter(
        edge => seen.plan.grid.across(edge) is some(beyond)
          and not seen.pieces.are_joined(edge.room, beyond.room)
      )
    if exits.size == 1 { found.push(Deduction(:would_seal(piece), exits, :open)) }
  }

  found
}
