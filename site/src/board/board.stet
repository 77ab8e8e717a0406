// The board that the player marks.
import ../rules/grid { Edge, Room, Side }
import ../rules/pencil { Entry, Visits }
import ../state/asking
import ../state/game
import ../state/history
import ../state/keys
import ../state/moves
import ./chalk { Chalk }
import ./geometry { Point }
import ./gesture { Gesture, Spot, spot_at }
import ./leaves { Leaves }
import ./masonry { Floor, Gate, Walls }
import ./overlays { Choice, Flags, Proposals, Spotlight }
import ./workings { Workings }

const main_button = 0
const right_button = 2

// A press marks only in the phase in which it began, so that one begun in chalk can't end in ink.
data Press { pointer: Int, gesture: Gesture, phase: Int }

pub view Board() {
  var press: Press? = none
  var hovered: Spot? = none

  // A drag shows as it goes, but becomes part of the draft only when it's let go.
  live draft = if @press is some(held) and held.phase == game.phase {
    held.gesture.drawn_on(game.draft)
  } else {
    game.draft
  }

  fn begin(event: PointerEvent) {
    // A second finger is a pinch or a slip, so it calls off the first one's drag.
    if @press is some(held) and held.pointer != event.id {
      @press = none
    } else if event.button == main_button {
      gesture = Gesture(game.plan.grid, point_of(event))
      @press = Press { pointer: event.id, gesture, phase: game.phase }
    } else if event.button == right_button and spot_of(event) is some(:edge(edge)) {
      moves.mark(edge, if game.plan.mark(edge) == :open { :blank } else { :open })
    }
  }

  fn follow(event: PointerEvent) {
    @hovered = if event.touch { none } else { spot_of(event) }
    if edit @press is some(held) and held.pointer == event.id {
      held.gesture.move_to(point_of(event))
    }
  }

  fn finish(event: PointerEvent) {
    if @press?.pointer != event.id { return }
    held = @press.take() else return
    match held.gesture.tapped(point_of(event)) {
      some(:room(room)) => game.choose(room)
      _ if held.phase != game.phase => {}
      some(:edge(edge)) => moves.cycle(edge)
      none => history.change_draft(held.gesture.drawn_on(game.draft))
    }
  }

  <svg
    id="board"
    viewBox={geometry.view_box(game.plan.grid)}
    font-size={geometry.legend_size(game.plan.grid)}
    role="application"
    aria-label="The maze. Choose a room with the arrows, and mark its sides with W, A, S and D."
    tabindex="0"
    on.keydown={keys.press(event, keys.on_board)}
    on.pointerdown={begin(event)}
    on.pointermove={follow(event)}
    on.pointerup={finish(event)}
    on.pointercancel={@press = none}
    on.pointerleave={@hovered = none}
    on.contextmenu={event.prevent_default()}
  >
    <Floor plan={@draft.plan()}/>
    <Gate gate={game.book.gate()}/>
    <Flags floor={game.plan.grid} warnings={game.warnings}/>
    <Leaves book={game.book}/>
    <Choice
      floor={game.plan.grid}
      chosen={game.chosen}
      gaps={game.visits.gaps}
      known={game.thread}
    />
    <Walls plan={@draft.ink}/>
    <Chalk strokes={@draft.chalk}/>
    <Workings known={game.thread} book={game.book} plan={game.plan}/>
    if asking.explanation is some(about) { <Spotlight floor={game.plan.grid} rooms={about.rooms}/> }
    if asking.hint is some(advice) { <Proposals findings={advice.findings()}/> }
    if @press is none and @hovered is some(:edge(edge)) {
      <path class="hovered" d={geometry.along(edge)}/>
    }
  </svg>
  <p class="sr-only" id="spoken" aria-live="polite">{spoken(game.chosen, game.visits)}</p>
}

fn spoken(room: Room, visits: Visits) -> Text {
  var entries = visits.entries.map(spoken_entry)
  if not game.book.has_page(room) { entries.insert(0, "no page") }
  sides = Side.all.map(side => "{side.name} is {spoken_mark(room.edge(side))}")
  flag = if game.warnings.any(it => it.room == room) { " It’s flagged." } else { "" }
  "{room.name()}: {entries.join(", ")}; {sides.join(", ")}.{flag}"
}

fn spoken_entry(entry: Entry) -> Text {
  match entry {
    :written(step) => "{step}"
    :penciled(step) => "{step} in pencil"
    :blot => "a blot"
  }
}

fn spoken_mark(edge: Edge) -> Text {
  stroke = game.draft.chalk_on(edge) else return game.plan.mark(edge).noun
  "{stroke.mark.noun} in chalk{if stroke == game.draft.premise() { " (the premise)" } else { "" }}"
}

fn point_of(event: PointerEvent) -> Point {
  scale = geometry.width(game.plan.grid) / event.width
  Point { x: event.x * scale - geometry.margin, y: event.y * scale - geometry.margin }
}

fn spot_of(event: PointerEvent) -> Spot? { spot_at(game.plan.grid, point_of(event)) }
