// How far the replay of a finished maze has got.
import ../finale/exhibits
import ../finale/track { Track }
import ../logic/puzzle { Wing, seed_of }
import ./game

pub var distance = 0.0
pub var is_playing = false

pub live track = Track(game.puzzle.tour)

pub live displays =
  exhibits.arrange(game.puzzle.tour, seed_of(game.day) * Wing.all.size + Int(game.wing))

pub live step = @track.step_at(@distance)
pub live has_ended = @distance >= @track.length()

// She walks faster in a larger maze, which is drawn smaller. This is in the board's units a second.
live pace = 55.0 * F64(game.wing.size)

// Someone who has asked for less motion is shown the finished tour, and can play it if they like.
pub fn begin() {
  @is_playing = not Window.matches_media("(prefers-reduced-motion: reduce)")
  @distance = if @is_playing { 0.0 } else { @track.length() }
}

pub fn play_or_pause() {
  if @has_ended { @distance = 0.0 }
  @is_playing = not @is_playing
}

pub fn go_to(wanted: Int) {
  @is_playing = false
  @distance = @track.middle_of(wanted)
}

task walk {
  run while @is_playing and game.is_solved

  var last_frame = await Window.next_frame()
  while not @has_ended {
    now = await Window.next_frame()

    // A hidden tab gets no frames, so a long gap counts as a short one.
    @distance = min(@distance + @pace * min(now - last_frame, 100.0) / 1000.0, @track.length())
    last_frame = now
  }

  @is_playing = false
}
