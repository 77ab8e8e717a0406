// What the player can do to the marks.
import ../rules/draft { Draft, Ending }
import ../rules/grid { Edge }
import ../rules/plan { Mark }
import ./game
import ./history
import ./saves

pub fn mark(edge: Edge, new_mark: Mark) {
  if game.is_solved { return }
  var marked = copy game.draft
  marked.set(edge, new_mark)
  history.change_draft(marked)
}

pub fn cycle(edge: Edge) { mark(edge, game.plan.mark(edge).next()) }

pub fn suppose() {
  // Another tab may have begun one, or solved the puzzle.
  saves.catch_up()

  if not game.is_solved { history.change_draft(game.draft.supposing()) }
}

// The player chose this ending by what the tab showed, but it acts on the newest chalk.
pub fn end_supposition(ending: Ending) {
  (shown, shown_phase) = (game.draft, game.phase)
  if not shown.can_end(ending) { return }

  // In a save that this tab missed, another may have ended the supposition or rubbed out its chalk.
  saves.catch_up()
  newest = game.draft
  if game.phase != shown_phase or not newest.can_end(ending) { return }

  // Or it may have changed the premise, whose opposite the player never asked for.
  if ending == :opposite and newest.premise() != shown.premise() { return }
  history.change_draft(newest.ended(ending))
}

// This rubs out the ink that the tab shows, and the supposition that it shows, with all its chalk.
// Like any other change, it spares the ink or the new supposition of a save that the tab missed.
pub fn start_over() {
  (shown, shown_phase) = (game.draft, game.phase)
  if shown.is_supposing { saves.catch_up() }

  is_same_supposition = shown.is_supposing and game.phase == shown_phase
  rest = if is_same_supposition { game.draft.ended(:drop) } else { game.draft }
  history.change_draft(rest.with_change(Draft(shown.ink), Draft(game.blank_plan)))
}
