// Saves a change to the marks, without losing what another tab has saved.
import ../rules/draft { Draft }
import ./game
import ./saves

// This tab may have missed another's save, so only its change is made to the marks that are saved.
pub fn save(changed: Draft) {
  (shown, ended) = (game.draft, game.work.suppositions_ended)
  (blank, maze) = (game.blank_plan, game.puzzle.tour.maze)
  saves.change(game.day, game.wing, saved => {
    // The supposition that this tab shows is over, so its chalk has nowhere to go.
    if shown.is_supposing and saved.suppositions_ended != ended { return }

    merged = saved.draft(blank).with_change(shown, changed)
    (saved.marks, saved.is_solved) = (merged.ink.symbols(), merged.ink.solves(maze))

    // Ink from a tab that missed the supposition may win, and a solved puzzle has none.
    chalk = if saved.is_solved { none } else { merged.chalk_words() }
    if saved.chalk is not none and chalk is none { saved.suppositions_ended += 1 }
    saved.chalk = chalk
  })
}
