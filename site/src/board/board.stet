// The board that the player marks.
import ../state/game
import ./geometry
import ./leaves { Leaves }
import ./masonry { Floor, Gate, Walls }

pub view Board() {
  <svg id="board" viewBox={geometry.view_box(game.plan.grid)} role="img" aria-label="The maze">
    <Floor plan={game.plan}/>
    <Gate gate={game.book.gate()}/>
    <Leaves book={game.book}/>
    <Walls plan={game.plan}/>
  </svg>
}
