// The puzzle that's open, and all that follows from its saved marks.
import router
import time { Date }
import ../logic/puzzle { Puzzle, Wing }
import ../rules/grid { Room }
import ../rules/pencil { Visits }
import ../rules/plan { Plan }
import ../rules/thread { Thread }
import ../rules/warnings { warnings_for }
import ./asking
import ./calendar
import ./history
import ./saves

pub var day = Date.parse(router.query("day") else "") else calendar.today
pub var wing = Wing.from_name(router.query("wing") else "") else Wing.courtyard
var last_chosen: Room? = none

pub live puzzle = Puzzle(@day, @wing)
pub live book = @puzzle.book
pub live blank_plan = Plan(@book.grid(), @book.gate())

pub live work = saves.work_on(@day, @wing)
pub live draft = @work.draft(@blank_plan)
pub live plan = @draft.plan()
pub live thread = Thread(@book, @plan)
pub live warnings = warnings_for(@book, @plan)
pub live is_solved = @draft.ink.solves(@puzzle.tour.maze)

// This goes up by one whenever a supposition begins or ends, in any tab.
pub live phase = 2 * Int(@work.suppositions_ended) + if @draft.is_supposing { 1 } else { 0 }

pub live solved_wings = Wing.all.filter(it => saves.work_on(@day, it).is_solved)

pub live next_wing = Wing.all
  .filter(it => not @solved_wings.has(it))
  .min_by(it => (Int(it) - Int(@wing)).floor_mod(Wing.all.size))

// Until the player chooses a room, the busiest page shows how to read a gap.
pub live chosen =
  @last_chosen else @book.grid().rooms().sorted_by(room => -@book.page(room).size)[0]

pub live visits = Visits(@book, @plan, @thread, @chosen)

pub fn open(new_day: Date, new_wing: Wing) {
  if (new_day, new_wing) == (@day, @wing) { return }
  (@day, @wing) = (new_day, new_wing)

  // None of these is carried from one puzzle to another.
  history.forget()
  asking.forget()
  @last_chosen = none

  // The address names the puzzle, so that it can be sent to a friend.
  router.replace("?day={new_day}&wing={new_wing.name}")
}

pub fn choose(room: Room) { @last_chosen = room }
