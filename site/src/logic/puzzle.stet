// Sets each morning's puzzles.
import random { Rng }
import time { Date }
import ../rules/book { Book }
import ../rules/grid { Grid, GridSize }
import ../rules/mason
import ../rules/tour { Tour }
import ./deduction { Deduction }
import ./solver

// A puzzle keeps more pages, or has fewer blots, if it couldn't otherwise be solved.
pub table Wing | title: Str  | size: GridSize | pages: Int | blots: Int {
  porch        | "Porch"     | 3              | 4          | 0
  courtyard    | "Courtyard" | 4              | 6          | 0
  gallery      | "Gallery"   | 5              | 9          | 1
  palace       | "Palace"    | 6              | 12         | 3
  labyrinth    | "Labyrinth" | 7              | 16         | 6
}

pub type Puzzle {
  pub readonly tour: Tour,
  pub readonly book: Book,
  pub readonly solution: List<Deduction>,
}
  // The book that the player reads is about the maze that their marks are judged by.
  claim @book.records(@tour)
  // Hints may come from the solution, so it mustn't measure by a page that has since been spoiled.
  claim every step in @solution { step.reason.is_measured_in(@book) }

// Everyone gets the same puzzle for a date and a wing.
pub fn Puzzle.new(day: Date, wing: Wing) -> Puzzle {
  var rng = random.stream(seed_of(day), Int(wing))
  tour = Tour(mason.build(Grid { size: wing.size }, edit rng))
  book = Book(tour)
  solution = solver.solve(book) else panic("a full book gives every step")

  var puzzle = Puzzle { tour, book, solution }
  puzzle.tear_out_pages(wing.pages, edit rng)
  puzzle.spill_ink(wing.blots, edit rng)
  puzzle
}

pub fn seed_of(day: Date) -> Int { day.year * 10_000 + day.month * 100 + day.day }

// Takes on a harder book if it can still be solved, and returns whether it could.
fn Puzzle.try_book(edit self, take harder: Book) -> Bool {
  proved require harder.records(@tour)

  @solution = solver.solve(harder) else return false
  @book = harder
  true
}

fn Puzzle.tear_out_pages(edit self, pages_wanted: Int, edit rng: Rng) {
  // A dead end's page has no gap to reason from, so those tend to go first.
  order = @book.grid()
    .rooms()
    .map(room => (rng.below(if @book.page(room).size == 1 { 50 } else { 100 }), room))
    .sorted_by(((turn, _)) => turn)

  var pages = order.size
  for (_, room) in order {
    if pages > pages_wanted and @try_book(@book.without_page(room)) { pages -= 1 }
  }
}

// A page gets one blot at most, and keeps a number that can be read.
fn Puzzle.spill_ink(edit self, blots_wanted: Int, edit rng: Rng) {
  var pages = @book.grid().rooms().map(room => @book.page(room)).filter(page => page.size > 1)
  rng.shuffle(edit pages)

  var blots = 0
  for page in pages {
    // A blot in the middle of a page is the most misleading, since it hides a return.
    line = if page.size == 2 { rng.below(2) } else { 1 + rng.below(page.size - 2) }
    step = page[line] else panic("these pages were read before any ink was spilled")
    if blots < blots_wanted and @try_book(@book.with_blot(step)) { blots += 1 }
  }
}
