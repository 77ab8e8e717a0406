// What's drawn on the board to direct the player's eye.
import ../rules/book { Book }
import ../rules/grid { Room }
import ../rules/thread { Thread }
import ./geometry { in_room }

// Frames the chosen room, and tints each room that's known to be in one of its branches.
pub view Choice(chosen: Room, book: Book, known: Thread) {
  for line, entry in book.page(chosen) key line {
    branch = book.branch_after(entry else continue) else continue
    for room in book.grid().rooms() key room.slot() {
      if not known.steps_in(room).any(step => branch.left < step < branch.back) { continue }
      <rect
        class="tint branch-{line}"
        data-room={room.name()}
        transform={in_room(room)}
        x="-30"
        y="-30"
        width="60"
        height="60"
        rx="2"
      />
    }
  }
  <path
    class="cursor"
    transform={in_room(chosen)}
    d="M -33 -19 V -33 H -19 M 19 -33 H 33 V -19 M 33 19 V 33 H 19 M -19 33 H -33 V 19"
  />
}
