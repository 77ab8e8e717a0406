// Every step of the tour in order, with its room if that's known.
import ../state/game

pub view Itinerary() {
  live placed = game.thread.sightings().size

  <section class="itinerary" aria-label="Her steps in order">
    <header>
      <h2>"Her steps in order"</h2>
      <p class="muted">"{@placed} of {game.book.last_step()} placed"</p>
    </header>
    <ol>
      for step in 1..=game.book.last_step() {
        <li>
          if game.thread.room(step) is some(room) {
            <button
              class="plain step"
              class.signed={game.book.signed_at(step) is not none}
              aria-label="Step {step}, in {room.name()}"
              aria-pressed={room == game.chosen}
              on.click={game.choose(room)}
            >
              <b>"{step}"</b>
              <small>{room.name()}</small>
            </button>
          } else {
            <span class="step missing">"{step}"</span>
          }
        </li>
      }
    </ol>
  </section>
}
