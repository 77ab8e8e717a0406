// A room's visits as the player can read them: its page, with the thread's steps in pencil.
import ./book { Book }
import ./grid { Room }
import ./plan { Plan }
import ./thread { Thread }

pub type Entry = written(Int) | penciled(Int) | blot

pub fn Entry.step(self) -> Int? {
  match self {
    :written(step) | :penciled(step) => step
    :blot => none
  }
}

// What lies between two neighboring entries. It's `unsure` if she may have come back in between.
// This has no `Branch`, since those are true whatever the marks are, and hints rely on that.
pub type Gap = branch(left: Int, back: Int, size: Int) | unsure(steps: Int) | blotted

// `gaps[line]` comes after `entries[line]`.
pub type Visits { pub readonly entries: List<Entry>, pub readonly gaps: List<Gap> }

pub fn Visits.new(book: Book, plan: Plan, known: Thread, room: Room) -> Visits {
  steps = known.steps_in(room)
  entries = if book.has_page(room) {
    filled_in(book.page(room), steps)
  } else {
    steps.map(step => Entry.penciled(step))
  }

  var gaps = List<Gap>()
  for line in 1..entries.size {
    gaps.push(match (entries[line - 1].step(), entries[line].step()) {
      // A page has a line for every visit, but the thread may have missed one.
      (some(left), some(back)) => if book.has_page(room)
          or known.rules_out_a_visit(book, plan, room, left, back) {
        :branch(left, back, (back - left) / 2)
      } else {
        :unsure(back - left)
      }
      else => :blotted
    })
  }

  Visits { entries, gaps }
}

fn filled_in(page: [Int?], steps: [Int]) -> List<Entry> {
  is_settled = settles(steps, page)
  List.filled_by(page.size, line => match page[line] {
    some(step) => Entry.written(step)
    none if is_settled => :penciled(steps[line])
    none => :blot
  })
}

// Whether the thread has a step for each line of a page, so that it's plain which is under a blot.
fn settles(steps: [Int], page: [Int?]) -> Bool {
  if steps.size != page.size { return false }
  for line, entry in page {
    if entry is some(step) and step != steps[line] { return false }
  }

  true
}
