// The chosen room's page, with the branch that each of its gaps measures.
import ../board/leaves { Blot }
import ../rules/book { Book, Branch }
import ../rules/grid { Room }
import ../rules/thread { Thread }

pub view Reading(room: Room, book: Book, known: Thread) {
  live entries = book.page(room)
  live gate = if room == book.gate().room { " with the gate" } else { "" }

  <section class="parchment reading" aria-label="The chosen room’s page">
    <header>
      <h2>"Room {room.name()}"</h2>
      if book.has_page(room) {
        <p>
          "{@entries.size.with_noun("visit", "visits")}, so {@entries.size.with_noun("opening", "openings")}{@gate}"
        </p>
      }
    </header>
    if book.has_page(room) {
      <ol>
        for line, entry in @entries key line {
          <li class="entry">
            if entry is some(step) {
              "{step}"
            } else {
              <svg viewBox="-14 -14 28 28" role="img" aria-label="A blot"><Blot/></svg>
            }
          </li>
          if line + 1 < @entries.size {
            <Gap
              branch={if entry is some(step) { book.branch_after(step) } else { none }}
              line={line}
            />
          }
        }
      </ol>
    } else {
      <p class="no-page">{about_bare_room(known.steps_in(room))}</p>
    }
  </section>
}

view Gap(branch: Branch?, line: Int) {
  if branch is some(measured) {
    <li class="gap branch-{line}">
      <small>"{measured.back - measured.left} steps"</small>
      <b>{measured.size.with_noun("room", "rooms")}</b>
    </li>
  } else {
    <li class="gap unknown"><small>"blotted"</small><b>"size unknown"</b></li>
  }
}

fn about_bare_room(steps: [Int]) -> Text {
  if steps.is_empty() {
    return "This room has no page, but she came through it all the same."
  }

  noun = if steps.size == 1 { "step" } else { "steps" }
  "This room has no page, but the thread puts her here at {noun} {steps.map(step => "{step}").join(", ")}."
}
