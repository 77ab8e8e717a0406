// The finished maze, with the visitor walking her tour again.
import icons { Icon }
import ../board/geometry
import ../board/masonry { Floor, Gate, Walls }
import ../board/strands
import ../board/workings { Penciled }
import ../rules/plan { Plan }
import ../state/game
import ../state/playback
import ./figures { Figure }
import ./visitor { Visitor }

pub view Replay() {
  live walk = game.puzzle.tour
  live plan = Plan.of(@walk.maze)

  task start { playback.begin() }

  <svg
    id="replay"
    viewBox={geometry.view_box(@plan.grid)}
    font-size={geometry.legend_size(@plan.grid)}
    role="img"
    aria-label="The finished maze, with her tour"
  >
    <Floor plan={@plan}/>
    <Gate gate={@walk.maze.gate}/>
    <Walls plan={@plan}/>
    for room in @plan.grid.rooms() key room.slot() {
      if playback.displays.any(it => it.room == room) { continue }
      <Penciled room={room} steps={@walk.visits(room).filter(step => step <= playback.step)}/>
    }
    for display in playback.displays {
      <g
        class="display"
        class.seen={display.step <= playback.step}
        transform={geometry.in_room(display.room)}
      >
        <circle r="33"/>
        <g transform="scale(0.88)"><Figure exhibit={display.exhibit}/></g>
      </g>
    }
    <path class="thread" d={strands.rounded(playback.track.up_to(playback.distance))}/>
    <Visitor track={playback.track} distance={playback.distance}/>
  </svg>
}

pub view Controls() {
  <div class="controls">
    <button on.click={playback.play_or_pause()}>
      if playback.is_playing {
        <Icon name={icons.pause}/>"Pause"
      } else if playback.has_ended {
        <Icon name={icons.rotate_ccw}/>"Replay"
      } else {
        <Icon name={icons.play}/>"Play"
      }
    </button>
    <input
      type="range"
      aria-label="Step"
      min="1"
      max={game.book.last_step()}
      value={playback.step}
      on.input={playback.go_to(value)}
    />
    <span class="position muted">
      "Step {playback.step}, {game.puzzle.tour.room_at(playback.step).name()}"
    </span>
  </div>
}
