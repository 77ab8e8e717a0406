import ../rules/grid { Edge, Room }
import ../rules/plan { Plan }
import ../rules/samples { small_book_of }
import ./sample_puzzles { any_puzzle }

// Counts the mazes that fit a book by trying both marks at every edge that her hand meets. It
// shares nothing with the solver, and reads only the pages.
fn count_mazes(pages: Map<Room, List<Int?>>, plan: Plan, hand: Edge, walk: List<Room>) -> Int {
  if plan.mark(hand) == :wall { return count_mazes(pages, plan, hand.clockwise(), walk) }

  beyond = plan.grid.across(hand) else {
    is_whole =
      pages.all((room, page) => walk.has(room) and walk.count(it => it == room) >= page.size)
    return if is_whole { 1 } else { 0 }
  }

  var count = 0, tried = copy plan
  if plan.mark(hand) == :blank {
    tried.set(hand, :wall)
    count += count_mazes(pages, tried, hand.clockwise(), walk)
    if walk.has(beyond.room) { return count }
    tried.set(hand, :open)
  }

  if not fits(pages, walk, beyond.room) { return count }
  count + count_mazes(pages, tried, beyond.clockwise(), walk + [beyond.room])
}

fn fits(pages: Map<Room, List<Int?>>, walk: [Room], next: Room) -> Bool {
  step = walk.size + 1
  can_keep_appointments = pages.all((room, page) => page.all(entry => {
    (entry else 0) < step or next.distance_to(room) <= (entry else 0) - step
  }))

  line = walk.count(it => it == next)
  page = pages[next]
  can_keep_appointments
    and (page.is_empty() or (line < page.size and (page[line] else step) == step))
}

fn mazes_that_fit(book: Book) -> Int {
  pages = Map.of(book.grid().rooms(), room => (room, book.page(room)))
  count_mazes(pages, Plan(book.grid(), book.gate()), book.gate().clockwise(), [book.gate().room])
}

test "with no pages, the count finds all 192 mazes of nine rooms" {
  expect mazes_that_fit(small_book_of([])) == 192
}

test "just one maze fits each puzzle's book" {
  set_time_limit(120s)
  expect mazes_that_fit(any_puzzle(each(Wing.all), each(0..40)).book) == 1
}

test "a date always gives the same maze, and the next morning gives another" {
  maze_on = List.filled_by(3, n => Plan.of(any_puzzle(:gallery, n / 2).tour.maze).symbols())
  expect maze_on[0] == maze_on[1] and maze_on[1] != maze_on[2]
}
