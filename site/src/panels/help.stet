// The rules, with a worked example that's drawn by the board's own views.
import icons { Icon }
import widgets/dialog
import widgets/shortcuts
import ../board/geometry
import ../board/leaves { Leaves }
import ../board/masonry { Floor, Gate, Walls }
import ../board/workings { Workings }
import ../logic/example { example_for }
import ../rules/book { Book }
import ../rules/plan { Plan }
import ../rules/thread { Thread }
import ../state/game
import ../state/keys

pub view Help() {
  var is_open = false

  <button on.click={@is_open = true}><Icon name={icons.book_open}/>"How to play"</button>
  if @is_open {
    <dialog.Dialog class="help" aria-label="The rules" on.close={@is_open = false}>
      <header>
        <h2>"House rules"</h2>
        <button class="ghost icon" aria-label="Close" on.click={@is_open = false}>
          <Icon name={icons.x}/>
        </button>
      </header>
      <Rules/>
      <Marking/>
      <Supposing/>
      <Warnings/>
      <Keyboard/>
    </dialog.Dialog>
  }
}

view Rules() {
  live chosen = example_for(game.day)
  live example = @chosen.puzzle()

  <p>
    "The maze has no loops and no sealed rooms. A visitor comes in by the gate and keeps her left hand "
    "on the wall, so she sees every room and crosses each opening twice. The gate’s room is step 1, "
    "and each move to another room is one step more. Only one maze fits the pages."
  </p>
  <div class="examples">
    <Example
      book={@example.book}
      plan={Plan(@example.book.grid(), @example.book.gate())}
      caption="What the book says"
    />
    <Example book={@example.book} plan={Plan.of(@example.tour.maze)} caption="Where her hand went"/>
  </div>
  <ul>
    <li>
      <b>"Count the visits. "</b>
      "A page lists every visit to its room, and there’s one for each opening."
    </li>
    <li>
      <b>"Halve the gap. "</b>
      "Between one visit and the next she explored a side branch, at two steps a room. "
      "So the {@chosen.gap} mean a branch of two rooms, which turn out to be {@chosen.branch}."
    </li>
    <li>
      <b>"Left comes first. "</b>
      "She turns left if she can, or else goes straight on, or right, or back."
    </li>
    <li>
      <b>"Beware of blots. "</b>"Each hides one visit, so the gap across it isn’t a single branch."
    </li>
  </ul>
}

view Example(book: Book, plan: Plan, caption: Str) {
  <figure>
    <svg
      viewBox={geometry.view_box(plan.grid)}
      font-size="17"
      role="img"
      aria-label="A maze of nine rooms"
    >
      <Floor plan={plan}/>
      <Gate gate={book.gate()}/>
      <Leaves book={book}/>
      <Walls plan={plan}/>
      <Workings known={Thread(book, plan)} book={book} plan={plan}/>
    </svg>
    <figcaption>{caption}</figcaption>
  </figure>
}

view Marking() {
  <h2>"Marking the maze"</h2>
  <p>
    "Click between two rooms for a wall, again for an opening, and again to clear it. Drag through "
    "rooms to open a path, or from corner to corner to build a wall. Click a room to read its page, "
    "and to tint the rooms that are known to be in each of its branches. "
    "A slanted number in a broken ring is in pencil: the thread worked it out from your marks, right or "
    "wrong, and its gaps get a size only once she can’t have come back in between. "
    "You win when you’ve marked all the walls or all the openings, with no mistakes."
  </p>
}

view Supposing() {
  <h2>"Supposing in chalk"</h2>
  <p>
    "When you’re stuck, press Suppose and try a mark. Your marks are now chalk, and those in ink can’t "
    "be changed. A chalk wall is a broken white line, and a chalk opening is a white ring. The oldest "
    "is your premise, and has a blue halo. Chalk never wins, and there are no hints until you end it "
    "in one of three ways."
  </p>
  <ul>
    <li><b>"Keep "</b>"inks all the chalk."</li>
    <li><b>"Drop "</b>"rubs it out, and leaves your ink as it was."</li>
    <li>
      <b>"Opposite "</b>
      "rubs it out, and inks the opposite of the premise. Use it when the premise has broken a rule."
    </li>
  </ul>
}

view Warnings() {
  <h2>"Warnings"</h2>
  <p>
    "A room is flagged with red corners when your marks, in ink or chalk, break one of these rules."
  </p>
  <ul>
    <li><b>"No loops. "</b>"It’s on a ring of openings."</li>
    <li>
      <b>"No sealed rooms. "</b>
      "Walls cut it off from the gate, even if every blank edge were open."
    </li>
    <li>
      <b>"An opening for each visit. "</b>
      "It has more openings than its page has lines, or too many walls ever to have enough. "
      "A blot is a line, and the gate is an opening."
    </li>
  </ul>
  <p>"A warning isn’t counted as a hint, and a wrong mark doesn’t always draw one."</p>
}

view Keyboard() {
  <details>
    <summary>"Keyboard"</summary>
    <p>"The letter keys need a Latin layout."</p>
    <shortcuts.Sheet commands={keys.on_board + keys.anywhere}/>
  </details>
}
