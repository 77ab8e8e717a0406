// Today's date, as the player's device has it.
import locale
import time { Date }

pub var today = local_today()

// Midnight offers a new maze, but doesn't take away the one that's open.
task watch_the_date {
  loop {
    await sleep(1m)
    @today = local_today()
  }
}

fn local_today() -> Date { locale.local_date(Clock.now()) else time.date(Clock.now()) }
