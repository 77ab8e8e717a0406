// Asking for hints: which one shows, and which are counted. logic/hint.stet says what a hint is.
import ../logic/hint { Hint, hint_for }
import ../logic/wording
import ../rules/plan { Plan }
import ./game
import ./history
import ./saves

data Asked { advice: Hint, plan: Plan }

// These are all the hints that were asked for since this puzzle was opened, oldest first.
var asked: List<Asked> = []

// The hint that shows is the newest that fits the marks.
pub live hint = if not game.is_solved and not game.draft.is_supposing {
  @asked.filter_map(it => it.advice.remaining(it.plan, game.plan)).last()
} else {
  none
}

pub live explanation = @hint.map(advice => wording.explain(advice, game.book))
pub live hints_used = Int(game.work.hints)

pub fn forget() { @asked.clear() }

// Asks for a hint, or follows the one that's showing.
pub fn use_hint() {
  advice = @hint else return ask_for_hint()
  var marked = copy game.draft
  for finding in advice.findings() { marked.set(finding.edge, finding.mark) }
  history.change_draft(marked)
}

fn ask_for_hint() {
  // A hint for marks that are out of date would be counted, and then lapse unseen.
  saves.catch_up()

  if game.is_solved or game.draft.is_supposing or @hint is not none { return }
  advice = hint_for(game.puzzle, game.plan) else panic("an unsolved plan always has a hint")
  if advice is :next(step) { game.choose(step.reason.room()) }
  @asked.push(Asked { advice, plan: game.plan })

  marks = game.plan.symbols()
  saves.change(game.day, game.wing, saved => {
    if saved.hinted_marks != marks { saved.hints += 1 }
    saved.hinted_marks = marks
  })
}
