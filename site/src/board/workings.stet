// What follows from the player's marks: the thread, and the steps that it gives to rooms with no
// page.
import ../rules/book { Book }
import ../rules/grid { Room }
import ../rules/plan { Plan }
import ../rules/thread { Thread }
import ./geometry { in_room, on_edge }
import ./leaves
import ./strands

pub view Workings(known: Thread, book: Book, plan: Plan) {
  for step in 1..=book.last_step() {
    points = strands.known_part(known, plan, step) else continue
    <path class="thread" data-step={step} d={strands.rounded(points)}/>
  }
  for room in plan.grid.rooms() key room.slot() {
    if not book.has_page(room) { <Penciled room={room} steps={known.steps_in(room)}/> }
  }
  for edge in known.snags key edge.slot() {
    <g class="snag" transform={on_edge(edge)}>
      <circle r="10"/>
      <path d="M -4 -4 L 4 4 M 4 -4 L -4 4"/>
    </g>
  }
}

pub view Penciled(room: Room, steps: [Int]) {
  <g class="penciled" data-room={room.name()} transform={in_room(room)}>
    for line, step in steps key step {
      <text transform="translate({leaves.place(steps.size, line)})">"{step}"</text>
    }
  </g>
}
