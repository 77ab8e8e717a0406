// The buttons under the board.
import icons { Icon }
import widgets/dialog
import ../finale/replay { Controls }
import ../state/game

pub view Tools() {
  <div class="row tools">
    if game.is_solved { <Controls/> } else { <Tally/> }
    <div class="row end">
      <button
        class="ghost icon"
        aria-label="Undo"
        data-tip="Undo"
        disabled={not game.can_undo}
        on.click={game.undo_change()}
      >
        <Icon name={icons.undo_2}/>
      </button>
      <button
        class="ghost icon"
        aria-label="Redo"
        data-tip="Redo"
        disabled={not game.can_redo}
        on.click={game.redo_change()}
      >
        <Icon name={icons.redo_2}/>
      </button>
      <button
        class="ghost icon"
        aria-label="Start over"
        data-tip="Start over"
        disabled={game.plan == game.blank_plan}
        on.click={await start_over()}
      >
        <Icon name={icons.eraser}/>
      </button>
    </div>
  </div>
}

view Tally() {
  live walls = game.plan.edges_marked(:wall).size
  live openings = game.plan.edges_marked(:open).size

  <p class="tally muted">
    <span><b>"{@walls}"</b>" of {game.plan.grid.wall_count()} walls"</span>
    <span><b>"{@openings}"</b>" of {game.plan.grid.opening_count()} openings"</span>
  </p>
}

fn start_over() {
  if await dialog.confirm("Rub out all your marks?", accept: "Rub them out", is_destructive: true) {
    game.change_plan(game.blank_plan)
  }
}
