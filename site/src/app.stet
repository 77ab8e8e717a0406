import widgets/dialog
import widgets/tabs
import widgets/toasts
import widgets/tooltips
import ./board/board { Board }
import ./finale/remarks { Remarks }
import ./finale/replay { Replay }
import ./opening { OnceOpen, press_once_open }
import ./panels/choosers { Mornings, Wings }
import ./panels/help { Help }
import ./panels/host { Host }
import ./panels/itinerary { Itinerary }
import ./panels/reading { Reading }
import ./panels/tools { Tools }
import ./state/game
import ./state/saves

// A toast with a button goes when its task is stopped, which a plain one doesn't.
task tell_of_an_unreadable_save {
  run while saves.are_unreadable

  notice = "I couldn’t read your saved marks, so you’re starting afresh."
  _ = await toasts.show_with_button(notice, "OK", kind: :warning, duration: 0s)
}

view Page() {
  <div class="page dark" on.keydown={press_once_open(event)}>
    <header class="masthead">
      <hgroup>
        <h1>"The Minotaur’s Guest Book"</h1>
        <p>"She kept her left hand on the wall. Where were the walls?"</p>
      </hgroup>
      <Mornings/>
      <Help/>
    </header>
    <OnceOpen><Game/></OnceOpen>
    <dialog.ConfirmDialog/>
    <toasts.ToastList/>
    <tooltips.Tooltips/>
  </div>
}

view Game() {
  live puzzle_name = "{game.day} {game.wing.name}"

  <Wings/>
  <tabs.Panel id="wings" class="game">
    <div class="play-area">
      if game.is_solved { <Replay key={@puzzle_name}/> } else { <Board key={@puzzle_name}/> }
      <Tools/>
    </div>
    <div class="panels">
      <Host/>
      if game.is_solved {
        <Remarks/>
      } else {
        <Reading room={game.chosen} book={game.book} visits={game.visits}/>
        <Itinerary/>
      }
    </div>
  </tabs.Panel>
}
