// The puzzle that's open, and the player's marks on it.
import locale
import time { Date }
import ../logic/puzzle { Puzzle, Wing }
import ../rules/plan { Plan }

pub var day = local_today()
pub var wing = Wing.courtyard

pub live puzzle = Puzzle(@day, @wing)
pub live book = @puzzle.book
pub live plan = Plan(@book.grid(), @book.gate())

fn local_today() -> Date { locale.local_date(Clock.now()) else time.date(Clock.now()) }
