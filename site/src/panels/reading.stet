// The chosen room's visits, with the branch that each of their gaps measures.
import ../board/leaves { Blot }
import ../rules/book { Book }
import ../rules/grid { Room }
import ../rules/pencil { Entry, Gap, Visits }

pub view Reading(room: Room, book: Book, visits: Visits) {
  live count = visits.entries.size
  live gate = if room == book.gate().room { " with the gate" } else { "" }

  <section class="parchment reading" aria-label="The chosen room’s page">
    <header>
      <h2>"Room {room.name()}"</h2>
      if book.has_page(room) {
        <p>
          "{@count.with_noun("visit", "visits")}, so {@count.with_noun("opening", "openings")}{@gate}"
        </p>
      } else if @count > 0 {
        <p>"No page: from the thread"</p>
      }
    </header>
    if @count > 0 {
      <ol class.crowded={@count > 3}>
        for line, entry in visits.entries key line {
          <Visit entry={entry}/>
          if visits.gaps.get(line) is some(gap) { <Between gap={gap} line={line}/> }
        }
      </ol>
    } else {
      <p class="no-page">"This room has no page, but she came through it all the same."</p>
    }
  </section>
}

view Visit(entry: Entry) {
  <li class="entry">
    match entry {
      :written(step) => "{step}"
      :penciled(step) => <span class="pencil">
        "{step}"<span class="sr-only">" in pencil"</span>
      </span>
      :blot => <svg viewBox="-14 -14 28 28" role="img" aria-label="A blot"><Blot/></svg>
    }
  </li>
}

view Between(gap: Gap, line: Int) {
  match gap {
    :branch(left, back, size) => <li class="gap branch-{line}">
      <small>"{back - left} steps"</small>
      <b>{size.with_noun("room", "rooms")}</b>
    </li>
    :unsure(steps) => <li class="gap unknown">
      <small>"{steps} steps"</small><b>"size unknown"</b>
    </li>
    :blotted => <li class="gap unknown"><small>"blotted"</small><b>"size unknown"</b></li>
  }
}
