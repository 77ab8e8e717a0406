// The finished maze, with the visitor walking her tour again.
import icons { Icon }
import ../board/geometry
import ../board/masonry { Floor, Gate, Walls }
import ../board/strands
import ../board/workings { Penciled }
import ../rules/plan { Plan }
import ../state/game
import ../state/playback
import ./figures { Figure }

pub view Replay() {
  live walk = game.puzzle.tour
  live plan = Plan.of(@walk.maze)

  task start { playback.begin() }

  <svg
    id="replay"
    viewBox={geometry.view_box(@plan.grid)}
    font-size={geometry.legend_size(@plan.grid)}
    role="img"
    aria-label="The finished maze, with her tour"
  >
    <Floor plan={@plan}/>
    <Gate gate={@walk.maze.gate}/>
    <Walls plan={@plan}/>
    for room in @plan.grid.rooms() key room.slot() {
      if playback.displays.any(it => it.room == room) { continue }
      <Penciled room={room} steps={@walk.visits(room).filter(step => step <= playback.step)}/>
    }
    for display in playback.displays {
      <g
        class="display"
        class.seen={display.step <= playback.step}
        transform={geometry.in_room(display.room)}
      >
        <circle r="33"/>
        <g transform="scale(0.88)"><Figure exhibit={display.exhibit}/></g>
      </g>
    }
    <path class="thread" d={strands.rounded(playback.track.up_to(playback.distance))}/>
    <Visitor/>
  </svg>
}

// She's seen from above, in a straw hat. She's drawn facing east, with her left hand at the origin.
view Visitor() {
  live hand = playback.track.point_at(playback.distance)
  live heading = playback.track.heading_at(playback.distance)
  live stride = 9.0 * (playback.distance / 14.0).sin()

  <g class="visitor" transform="translate({@hand.text()}) rotate({@heading.to_fixed(0)})">
    <ellipse class="sandal" cx={3.0 + @stride} cy="16" rx="6" ry="3"/>
    <ellipse class="sandal" cx={3.0 - @stride} cy="26" rx="6" ry="3"/>
    <path class="arms" d="M -1 9 L 2 -3 M -1 33 L {@stride} 38"/>
    <path class="cloak" d="M 0 5 C 10 8 10 34 0 37 C -12 37 -21 31 -20 21 C -21 11 -12 5 0 5 Z"/>
    <circle class="brim" cx="1" cy="21" r="11"/>
    <circle class="crown" cx="1" cy="21" r="5"/>
  </g>
}

pub view Controls() {
  <div class="controls">
    <button on.click={playback.play_or_pause()}>
      if playback.is_playing {
        <Icon name={icons.pause}/>"Pause"
      } else if playback.has_ended {
        <Icon name={icons.rotate_ccw}/>"Replay"
      } else {
        <Icon name={icons.play}/>"Play"
      }
    </button>
    <input
      type="range"
      aria-label="Step"
      min="1"
      max={game.book.last_step()}
      value={playback.step}
      on.input={playback.go_to(value)}
    />
    <span class="position muted">
      "Step {playback.step}, {game.puzzle.tour.room_at(playback.step).name()}"
    </span>
  </div>
}
