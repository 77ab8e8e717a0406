// The buttons under the board.
import icons { Icon }
import widgets/dialog
import ../finale/replay { Controls }
import ../rules/draft { Draft, Ending }
import ../state/game
import ../state/history
import ../state/moves

pub view Tools() {
  <div class="row tools">
    if game.is_solved { <Controls/> } else { <Tally/> }
    <div class="row end">
      <button
        class="ghost icon"
        aria-label="Undo"
        data-tip="Undo"
        disabled={not history.can_undo}
        on.click={history.undo_change()}
      >
        <Icon name={icons.undo_2}/>
      </button>
      <button
        class="ghost icon"
        aria-label="Redo"
        data-tip="Redo"
        disabled={not history.can_redo}
        on.click={history.redo_change()}
      >
        <Icon name={icons.redo_2}/>
      </button>
      <button
        class="ghost icon"
        aria-label="Start over"
        data-tip="Start over"
        disabled={game.draft == Draft(game.blank_plan)}
        on.click={await start_over()}
      >
        <Icon name={icons.eraser}/>
      </button>
    </div>
  </div>
  if not game.is_solved { <ChalkButtons/> }
}

// All four always show, so that none appears under a finger that has just pressed another.
view ChalkButtons() {
  <div class="chalk-buttons" role="group" aria-label="Chalk">
    <button
      data-tip="Mark in chalk"
      data-tip-keys="C"
      disabled={game.draft.is_supposing}
      on.click={moves.suppose()}
    >
      "Suppose"
    </button>
    <End ending={:keep} label="Keep" tip="Ink all the chalk" shortcut="K"/>
    <End ending={:drop} label="Drop" tip="Rub out the chalk" shortcut="X"/>
    <End ending={:opposite} label="Opposite" tip="Ink the premise’s opposite" shortcut="O"/>
  </div>
}

view End(ending: Ending, label: Str, tip: Str, shortcut: Str) {
  <button
    data-tip={tip}
    data-tip-keys={shortcut}
    disabled={not game.draft.can_end(ending)}
    on.click={moves.end_supposition(ending)}
  >
    {label}
  </button>
}

view Tally() {
  live walls = game.plan.edges_marked(:wall).size
  live openings = game.plan.edges_marked(:open).size

  <p class="tally muted">
    <span><b>"{@walls}"</b>" of {game.plan.grid.wall_count()} walls"</span>
    <span><b>"{@openings}"</b>" of {game.plan.grid.opening_count()} openings"</span>
  </p>
}

fn start_over() {
  if await dialog.confirm("Rub out all your marks?", accept: "Rub them out", is_destructive: true) {
    moves.start_over()
  }
}
