// The puzzle that's open, and the player's marks on it.
import locale
import router
import time { Date }
import ../logic/puzzle { Puzzle, Wing }
import ../rules/plan { Plan }

pub var today = local_today()
pub var day = Date.parse(router.query("day") else "") else local_today()
pub var wing = Wing.from_name(router.query("wing") else "") else Wing.courtyard

pub live puzzle = Puzzle(@day, @wing)
pub live book = @puzzle.book
pub live plan = Plan(@book.grid(), @book.gate())

fn local_today() -> Date { locale.local_date(Clock.now()) else time.date(Clock.now()) }

// Midnight offers a new maze, but doesn't take away the one that's open.
task watch_the_date {
  loop {
    await sleep(1m)
    @today = local_today()
  }
}

// The address names the puzzle, so that it can be sent to a friend.
pub fn open(new_day: Date, new_wing: Wing) {
  (@day, @wing) = (new_day, new_wing)
  router.replace("?day={new_day}&wing={new_wing.name}")
}
