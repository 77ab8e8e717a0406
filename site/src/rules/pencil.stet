// A room's visits as the player can read them: its page, with the thread's steps in pencil.
import ./book { Book, measures_to_the_next_line }
import ./grid { Room }
import ./plan { Plan }
import ./thread { Thread }

pub type Entry = written(Int) | penciled(Int) | blot

pub fn Entry.step(self) -> Int? {
  match self {
    :written(step) | :penciled(step) => step
    :blot => none
  }
}

// What lies between two neighboring entries. It's `unsure` if she may have come back in between.
// This has no `Branch`, since those are true whatever the marks are, and hints rely on that.
pub type Gap = branch(left: Int, back: Int, size: Int) | unsure(steps: Int) | blotted

// `gaps[line]` comes after `entries[line]`.
pub type Visits { pub readonly entries: List<Entry>, pub readonly gaps: List<Gap> }

pub fn Visits.new(book: Book, plan: Plan, known: Thread, room: Room) -> Visits {
  spec page = book.page(room)
  spec lines = result.entries

  // A page keeps its lines. Its own numbers are never penciled, and pencil never passes for them.
  claim if book.has_page(room) {
    lines.size == page.size and every line in 0..page.size {
      if page[line] is some(step) {
        lines[line] == :written(step)
      } else {
        lines[line] is not :written(_)
      }
    }
  } else {
    lines == known.steps_in(room).map(step => Entry.penciled(step))
  }

  // Pencil shows only steps that the thread puts in this room.
  claim every entry in lines {
    if entry is :penciled(step) { known.steps_in(room).has(step) }
  }

  // A size is half of the gap between two neighboring numbers, and there's none beside a blot.
  claim result.gaps.size == max(lines.size - 1, 0)
  claim every line in 0..result.gaps.size {
    match result.gaps[line] {
      :branch(left, back, size) =>
        lines[line].step() == left and lines[line + 1].step() == back and size == (back - left) / 2
      :unsure(_) => not book.has_page(room)
      :blotted => lines[line] == :blot or lines[line + 1] == :blot
    }
  }

  steps = known.steps_in(room)
  entries = if book.has_page(room) {
    filled_in(book.page(room), steps)
  } else {
    steps.map(step => Entry.penciled(step))
  }

  gaps = List.filled_by(max(entries.size - 1, 0), line => {
    left = entries[line].step() else return Gap.blotted
    back = entries[line + 1].step() else return :blotted

    // A page has a line for every visit, but the thread may have missed one.
    is_sure = book.has_page(room) or known.rules_out_a_visit(book, plan, room, left, back)
    if is_sure { :branch(left, back, (back - left) / 2) } else { :unsure(back - left) }
  })

  Visits { entries, gaps }
}

// Whatever the marks are, the gap between two of the book's own numbers is the book's own branch,
// whose size is true.
pub proof fn keeps_the_books_branches(
  book: Book,
  plan: Plan,
  known: Thread,
  room: Room,
  line: Int,
) {
  page = book.page(room)

  require 0 <= line < page.size - 1

  claim if Visits(book, plan, known, room) returns visits {
    if (page[line], page[line + 1]) is (some(left), some(back)) {
      book.branch_after(left) is some(branch)
        and visits.gaps[line] == :branch(left, back, branch.size)
    }
  }

  if page[line] is some(left) { measures_to_the_next_line(book, room, line, left) }
}

fn filled_in(page: [Int?], steps: [Int]) -> List<Entry> {
  is_settled = settles(steps, page)
  List.filled_by(page.size, line => match page[line] {
    some(step) => Entry.written(step)
    none if is_settled => :penciled(steps[line])
    none => :blot
  })
}

// Whether the thread has a step for each line of a page, so that it's plain which is under a blot.
fn settles(steps: [Int], page: [Int?]) -> Bool {
  if steps.size != page.size { return false }
  for line, entry in page {
    if entry is some(step) and step != steps[line] { return false }
  }

  true
}
