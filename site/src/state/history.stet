// Undo and Redo. Every change to the marks comes through here on its way to being saved.
import extra/undo
import ../rules/draft { Draft }
import ./game
import ./merging

var steps = undo.History<Draft>.new()

// Undo mustn't erase what another tab has done since, so it needs the draft as this tab left it.
var as_left: Draft? = none
live is_as_left = @as_left == game.draft

pub live can_undo = @is_as_left and @steps.can_undo()
pub live can_redo = @is_as_left and @steps.can_redo()

pub fn forget() { @steps.clear() }

// However much changes, it's one step to undo.
pub fn change_draft(changed: Draft) {
  if changed == game.draft { return }
  if not @is_as_left { forget() }
  @steps.record(game.draft)
  save(changed)
}

pub fn undo_change() {
  var earlier = copy game.draft
  if @can_undo and @steps.undo(edit earlier) { save(earlier) }
}

pub fn redo_change() {
  var later = copy game.draft
  if @can_redo and @steps.redo(edit later) { save(later) }
}

fn save(changed: Draft) {
  merging.save(changed)
  @as_left = changed
}
