// The puzzle that's open, and the player's marks on it.
import router
import time { Date }
import extra/undo
import ../logic/puzzle { Puzzle, Wing }
import ../rules/draft { Draft, Ending }
import ../rules/grid { Edge, Room }
import ../rules/pencil { Visits }
import ../rules/plan { Mark, Plan }
import ../rules/thread { Thread }
import ../rules/warnings { warnings_for }
import ./asking
import ./calendar
import ./saves

pub var day = Date.parse(router.query("day") else "") else calendar.today
pub var wing = Wing.from_name(router.query("wing") else "") else Wing.courtyard
var last_chosen: Room? = none
var history = undo.History<Draft>.new()
var last_kept: Draft? = none

pub live work = saves.work_on(@day, @wing)

pub live puzzle = Puzzle(@day, @wing)
pub live book = @puzzle.book
pub live blank_plan = Plan(@book.grid(), @book.gate())
pub live draft = @work.draft(@blank_plan)
pub live plan = @draft.plan()
pub live thread = Thread(@book, @plan)
pub live warnings = warnings_for(@book, @plan)
pub live is_solved = @draft.ink.solves(@puzzle.tour.maze)

// This goes up by one whenever a supposition begins or ends, in any tab.
pub live phase = 2 * Int(@work.suppositions_ended) + if @draft.is_supposing { 1 } else { 0 }

pub live solved_wings = Wing.all.filter(it => saves.work_on(@day, it).is_solved)

// Undo mustn't erase what another tab has done since, so it needs the draft as this tab left it.
live is_as_left = @last_kept == @draft
pub live can_undo = @is_as_left and @history.can_undo()
pub live can_redo = @is_as_left and @history.can_redo()

pub live next_wing = Wing.all
  .filter(it => not @solved_wings.has(it))
  .min_by(it => (Int(it) - Int(@wing)).floor_mod(Wing.all.size))

// Until the player chooses a room, the busiest page shows how to read a gap.
pub live chosen =
  @last_chosen else @book.grid().rooms().sorted_by(room => -@book.page(room).size)[0]

pub live visits = Visits(@book, @plan, @thread, @chosen)

// The address names the puzzle, so that it can be sent to a friend.
pub fn open(new_day: Date, new_wing: Wing) {
  if (new_day, new_wing) == (@day, @wing) { return }
  (@day, @wing) = (new_day, new_wing)
  @history.clear()
  asking.forget()
  @last_chosen = none
  router.replace("?day={new_day}&wing={new_wing.name}")
}

pub fn choose(room: Room) { @last_chosen = room }

pub fn mark(edge: Edge, new_mark: Mark) {
  if @is_solved { return }
  var marked = copy @draft
  marked.set(edge, new_mark)
  change_draft(marked)
}

pub fn cycle(edge: Edge) { mark(edge, @plan.mark(edge).next()) }

pub fn suppose() {
  // Another tab may have begun one, or solved the puzzle.
  saves.catch_up()

  if not @is_solved { change_draft(@draft.supposing()) }
}

pub fn end_supposition(ending: Ending) {
  premise = @draft.premise()
  if not @draft.can_end(ending) or not is_still_supposing() { return }
  if ending == :opposite and @draft.premise() != premise { return }
  if @draft.can_end(ending) { change_draft(@draft.ended(ending)) }
}

// Like any other change, this spares the ink of a save that this tab missed.
pub fn start_over() {
  seen = Draft(@draft.ink)
  rest = if is_still_supposing() { @draft.ended(:drop) } else { @draft }
  change_draft(rest.with_change(seen, Draft(@blank_plan)))
}

// If this tab shows a supposition, catches up with any missed save, and says whether it's going on.
fn is_still_supposing() -> Bool {
  if not @draft.is_supposing { return false }
  ended = @work.suppositions_ended
  saves.catch_up()
  @draft.is_supposing and @work.suppositions_ended == ended
}

// However much changes, it's one step to undo.
pub fn change_draft(changed: Draft) {
  if changed == @draft { return }
  if not @is_as_left { @history.clear() }
  @history.record(@draft)
  keep(changed)
}

pub fn undo_change() {
  var earlier = copy @draft
  if @can_undo and @history.undo(edit earlier) { keep(earlier) }
}

pub fn redo_change() {
  var later = copy @draft
  if @can_redo and @history.redo(edit later) { keep(later) }
}

// This tab may have missed another's save, so only its change is made to the marks that are saved.
fn keep(changed: Draft) {
  ended = @work.suppositions_ended
  (blank, before, maze) = (@blank_plan, @draft, @puzzle.tour.maze)
  saves.change(@day, @wing, saved => {
    if before.is_supposing and saved.suppositions_ended != ended { return }

    latest = saved.draft(blank).with_change(before, changed)
    (saved.marks, saved.is_solved) = (latest.ink.symbols(), latest.ink.solves(maze))

    // Ink from a tab that missed the supposition may win, and a solved puzzle has none.
    chalk = if saved.is_solved { none } else { latest.chalk_words() }
    if saved.chalk is not none and chalk is none { saved.suppositions_ended += 1 }
    saved.chalk = chalk
  })

  @last_kept = changed
}
