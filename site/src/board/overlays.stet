// What's drawn on the board to direct the player's eye.
import ../logic/deduction { Finding }
import ../rules/grid { Grid, Room }
import ../rules/pencil { Gap }
import ../rules/plan { Mark }
import ../rules/thread { Thread }
import ../rules/warnings { Warning }
import ./geometry { in_room, on_edge }

// Frames the chosen room, and tints each room that's known to be in one of its branches.
pub view Choice(floor: Grid, chosen: Room, gaps: [Gap], known: Thread) {
  for line, gap in gaps key line {
    :branch(left, back, _) = gap else continue
    within = known.sightings().filter(it => left < it.step < back)
    for room in floor.rooms() key room.slot() {
      if not within.any(it => it.room == room) { continue }
      <rect
        class="tint branch-{line}"
        data-room={room.name()}
        transform={in_room(room)}
        x="-30"
        y="-30"
        width="60"
        height="60"
        rx="2"
      />
    }
  }
  <path
    class="cursor"
    transform={in_room(chosen)}
    d="M -33 -19 V -33 H -19 M 19 -33 H 33 V -19 M 33 19 V 33 H 19 M -19 33 H -33 V 19"
  />
}

// Flags each room that has a warning. It's drawn under the pages and the steps, so it hides none.
pub view Flags(floor: Grid, warnings: [Warning]) {
  for room in floor.rooms() key room.slot() {
    if not warnings.any(it => it.room == room) { continue }
    <g class="flag" data-room={room.name()} transform={in_room(room)}>
      <rect x="-45" y="-45" width="90" height="90"/>
      <path d="M -45 -45 h 27 l -27 27 Z M 45 -45 v 27 l -27 -27 Z M 45 45 h -27 l 27 -27 Z M -45 45 v -27 l 27 27 Z"/>
    </g>
  }
}

// Dims every room but those that a hint is about.
pub view Spotlight(floor: Grid, rooms: [Room]) {
  for room in floor.rooms() key room.slot() {
    if rooms.has(room) { continue }
    <rect
      class="dimmed"
      data-room={room.name()}
      transform={in_room(room)}
      x="-50"
      y="-50"
      width="100"
      height="100"
    />
  }
}

// The marks that a hint proposes. A wall lies along its edge, and an opening is an arrow through
// it.
pub view Proposals(findings: [Finding]) {
  for finding in findings key finding.edge.slot() {
    <path
      class="proposal proposed-{finding.mark.name}"
      transform={on_edge(finding.edge)}
      d={symbol(finding.mark)}
    />
  }
}

table symbol(mark: Mark) -> Str {
  :wall  => "M -42 -5 H 42 V 5 H -42 Z"
  :open  => "M 0 -19 L 11 -7 H 4 V 7 H 11 L 0 19 L -11 7 H -4 V -7 H -11 Z"
  :blank => "M -42 -10 H 42 V 10 H -42 Z"
}
