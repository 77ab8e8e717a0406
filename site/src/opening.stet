// Nothing is played while the page opens, since a move made before the saves are back would replace
// what a crash took. A move could come in three ways, and this file shuts each of them.
import browser
import ./state/keys
import ./state/saves

// The game can't be clicked, since it isn't drawn.
pub view OnceOpen(children: view()) {
  if saves.are_back {
    <main on.mount={ignore_earlier_input()}>children()</main>
  } else {
    <p class="muted">"Fetching your marks…"</p>
  }
}

// The page hears the keys with or without the game, so it passes them on only once that's drawn.
pub fn press_once_open(event: KeyEvent) {
  if saves.are_back { keys.press(event, keys.anywhere) }
}

// Setting the puzzle keeps the page busy, so a move made while it was blank can arrive only now. It
// mustn't change marks that the player hadn't seen.
fn ignore_earlier_input() {
  drawn_at = window.performance.now()
  window.on_keydown(event => stop_if_before(event, drawn_at), capture: true)
  window.on_pointerdown(event => stop_if_before(event, drawn_at), capture: true)
  window.on_click(event => stop_if_before(event, drawn_at), capture: true)
}

fn stop_if_before(event: Event, time: F64) {
  if event.time_stamp < time { event.stop_propagation() }
}
