// The guest book's pages, lying in their rooms.
import ../rules/book { Book }
import ./geometry { in_room }

pub view Leaves(book: Book) {
  for room in book.grid().rooms() key room.slot() {
    if not book.has_page(room) { continue }
    entries = book.page(room)
    <g class="leaf entries-{entries.size}" data-room={room.name()} transform={in_room(room)}>
      <path class="shadow" d="M -28 -28 H 32 V 23 L 23 32 H -28 Z"/>
      <path class="paper" d="M -30 -30 H 30 V 22 L 22 30 H -30 Z"/>
      <path class="fold" d="M 30 22 H 22 V 30 Z"/>
      for line, entry in entries key line {
        <g transform="translate({place(entries.size, line)})">
          if entry is some(step) { <text>"{step}"</text> } else { <Blot/> }
        </g>
      }
    </g>
  }
}

// A page's entries are laid out in reading order.
pub table place(count: Int, line: Int) -> Str {
  1 | _ => "0 0"
  2 | 0 => "0 -13"
  2 | _ => "0 14"
  _ | 0 => "-14 -13"
  _ | 1 => "14 -13"
  3 | _ => "0 13"
  _ | 2 => "-14 13"
  _ | _ => "14 13"
}

pub view Blot() {
  <g class="blot">
    <path d="M -8 -3 C -12 -9 -5 -11 -2 -7 C 1 -12 7 -10 6 -5 C 13 -6 13 2 8 3 C 11 9 4 11 1 7 C -2 12 -9 9 -7 4 C -13 4 -13 -2 -8 -3 Z"/>
    <circle cx="11" cy="-9" r="1.6"/>
    <circle cx="-11" cy="9" r="1.2"/>
  </g>
}
