import ./grid { Edge, GridSize }
import ./maze { Maze }
import ./samples {
  any_book, any_maze, any_spoiled_plan, any_true_plan, edge, read_maze, room, small_book,
  small_book_of,
}
import ./tour { Tour }

// Spells out a room's visits, as in "6 (2) 10p (?) 16", with each gap's size in parentheses.
fn spelled(book: Book, name: Str, open: [Edge] = [], walls: [Edge] = []) -> Text {
  var plan = Plan(book.grid(), book.gate())
  for door in open { plan.set(door, :open) }
  for wall in walls { plan.set(wall, :wall) }

  visits = Visits(book, plan, Thread(book, plan), room(name))
  var words = List<Text>()
  for line, entry in visits.entries {
    words.push(match entry {
      :written(step) => "{step}"
      :penciled(step) => "{step}p"
      :blot => "*"
    })

    words.push(match visits.gaps.get(line) else continue {
      :branch(_, _, size) => "({size})"
      :unsure(_) => "(?)"
      :blotted => "(*)"
    })
  }

  words.join(" ")
}

test "a clean page is read as it's written, and a room with no page or thread has nothing" {
  expect spelled(small_book(), "B2") == "6 (2) 10 (3) 16"
  expect spelled(small_book_of([]), "B2") == ""
}

test "a blot is penciled in once the thread reaches it, and its gaps are then measured" {
  book = small_book().with_blot(10)
  expect spelled(book, "B2") == "6 (*) * (*) 16"
  expect spelled(book, "B2", open: [edge("B2", :north)]) == "6 (2) 10p (3) 16"
}

test "the gate settles a blot on the last step, with no marks" {
  expect spelled(small_book().with_blot(17), "B3") == "1 (2) 5 (6) 17p"
}

test "nothing is measured across a visit that the thread hasn't found" {
  expect spelled(small_book_of([]), "B3") == "1p (?) 17p"

  // She's in B2 at step 10 too, between a branch of two rooms and one of three.
  open = [edge("B3", :west), edge("B3", :north)]
  expect spelled(small_book_of(["B3"]), "B2", open: open) == "6p (?) 16p"
}

test "a gap is measured if she has one side to go out and come back by, right or wrong" {
  book = small_book_of([])
  expect spelled(book, "B3", walls: [edge("B3", :east)]) == "1p (?) 17p"
  expect spelled(book, "B3", walls: [edge("B3", :east), edge("B3", :west)]) == "1p (8) 17p"

  // Only the west side lies between the gate and the north door, though it's unmarked.
  expect spelled(small_book_of(["B2"]), "B3", open: [edge("B3", :north)]) == "1p (2) 5p (6) 17p"
}

test "a gap is measured if the steps within it are known to be elsewhere" {
  open = [edge("B3", :west), edge("B3", :north), edge("B2", :east), edge("C2", :north)]
  (walls, without_8) = ([edge("C1", :west)], small_book_of(["B3", "C1"]))
  expect spelled(without_8, "B2", open: open, walls: walls) == "6p (?) 10p (3) 16p"

  with_8 = small_book_of(["B3", "C1", "A1"])
  expect spelled(with_8, "B2", open: open, walls: walls) == "6p (2) 10p (3) 16p"
}

test "a gap is measured if she's too far away to come back during it" {
  // This is a spiral from A3. B1 has 4 and 14, C2 has 6 and 12, and B2 has 9.
  spiral = read_maze(edge("A3", :south), ["S2 W3 W4", "S1 S8 N5", "S0 E7 N6"]) else panic("a maze")
  var book = Book(Tour(spiral))
  for name in "A1 C1 A2 A3 B3 C3".words() { book = book.without_page(room(name)) }
  expect spelled(book, "A3") == "1p (8) 17p"
  expect spelled(book.without_page(room(each("B1", "C2", "B2"))), "A3") == "1p (?) 17p"
}

fn visits_in_each_room(book: Book, plan: Plan) -> List<Visits> {
  known = Thread(book, plan)
  book.grid().rooms().map(place => Visits(book, plan, known, place))
}

// Counts the rooms that can be reached through a door, without coming back through it.
fn rooms_through(maze: Maze, door: Edge) -> Int {
  var count = 1
  came_in_by = maze.grid.across(door) else return 0
  var next = came_in_by.clockwise()
  while next != came_in_by {
    if maze.is_open(next) { count += rooms_through(maze, next) }
    next = next.clockwise()
  }

  count
}

test "with true marks, every step is a real visit and every size is a real branch's" {
  set_time_limit(120s)
  var penciled_sizes = 0, unsure_gaps = 0
  for seed in 0..600 {
    maze = any_maze(2 + seed % 7, u32(seed))
    (tour, book) = (Tour(maze), any_book(maze, u32(seed)))
    for at, visits in visits_in_each_room(book, any_true_plan(maze, u32(seed))) {
      place = maze.grid.rooms()[at]
      real = tour.visits(place)
      expect visits.entries.filter_map(it => it.step()).all(step => real.has(step))
      for gap in visits.gaps {
        if gap is :unsure(_) { unsure_gaps += 1 }
        :branch(left, back, size) = gap else continue
        expect real.first_where(step => step > left) == back
        expect size == rooms_through(maze, tour.doors[left - 1])
        if not book.has_page(place) { penciled_sizes += 1 }
      }
    }
  }

  expect penciled_sizes > 1000 and unsure_gaps > 100
}

test "with every mark made, every visit is shown and every gap is measured" (
  size: GridSize,
  seed: u32,
) {
  maze = any_maze(size, seed)
  tour = Tour(maze)
  for at, visits in visits_in_each_room(any_book(maze, seed), Plan.of(maze)) {
    expect visits.entries.filter_map(it => it.step()) == tour.visits(maze.grid.rooms()[at])
    expect visits.gaps.all(gap => gap is :branch(_, _, _))
  }
}

test "however wrong the marks are, a room shows just the thread's steps, in order" {
  set_time_limit(120s)
  for seed in 0..600 {
    maze = any_maze(3 + seed % 5, u32(seed))
    (book, plan) = (any_book(maze, u32(seed)), any_spoiled_plan(maze, u32(seed)))
    known = Thread(book, plan)
    for place in maze.grid.rooms() {
      visits = Visits(book, plan, known, place)
      shown = visits.entries.filter_map(it => it.step())
      expect shown == shown.sorted() and visits.gaps.size <= 3

      // A puzzle's pages have one blot at most.
      if book.page(place).count(it => it is none) <= 1 { expect shown == known.steps_in(place) }
      for gap in visits.gaps {
        if gap is :branch(left, back, size) { expect size > 0 and 2 * size == back - left }
      }
    }
  }
}

test "two mazes with the same gate and pages get the same pencil from the same marks" {
  set_time_limit(120s)
  var first_with = Map<(Edge, List<List<Int?>>), (Book, Plan)>(), pairs = 0
  for seed in 0..600 {
    maze = any_maze(3, u32(seed))
    var book = Book(Tour(maze))
    for place in maze.grid.rooms() {
      if place.name() != "B2" { book = book.without_page(place) }
    }

    book = book.with_blot(Tour(maze).visits(room("B2"))[0])
    pages = maze.grid.rooms().map(place => book.page(place))
    (twin, solution) = first_with.get_or_insert((maze.gate, pages), (book, Plan.of(maze)))
    if solution == Plan.of(maze) { continue }

    pairs += 1
    for plan in [any_true_plan(maze, u32(seed)), any_spoiled_plan(maze, u32(seed))] {
      expect visits_in_each_room(book, plan) == visits_in_each_room(twin, plan)
    }
  }

  expect pairs > 100
}
