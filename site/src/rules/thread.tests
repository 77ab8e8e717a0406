import ./grid { GridSize }
import ./samples {
  any_book, any_maze, any_plan, any_spoiled_plan, any_true_plan, edge, room, small_book,
  small_book_of, small_plan,
}
import ./tour { Tour }

fn known(thread: Thread) -> Text {
  thread.sightings().map(it => "{it.step}:{it.room.name()}").join(" ")
}

test "the thread follows the marks from the gate, and stops at a blank" {
  plan = small_plan(open: [edge("B3", :west), edge("A3", :north)])
  expect known(Thread(small_book_of([]), plan)) == "1:B3 2:A3 3:A2 17:B3"
}

test "it's followed back from the last step too" {
  plan = small_plan(open: [edge("B3", :north)], walls: [edge("B3", :east)])
  expect known(Thread(small_book_of([]), plan)) == "1:B3 16:B2 17:B3"
}

test "it's picked up at a dead end, far from the gate" {
  plan = small_plan(open: [edge("A1", :east)], walls: [edge("A1", :south)])
  expect known(Thread(small_book_of(["A1"]), plan)) == "1:B3 7:B1 8:A1 9:B1 17:B3"
}

test "it snags where the marks disagree with the book" {
  plan = small_plan(open: [edge("B3", :north)], walls: [edge("B3", :west)])

  // These marks would have her go north after step 1, and come in by the gate again at step 5.
  expect Thread(small_book(), plan).snags == [edge("B3", :north), edge("B3", :south)]
}

test "it snags rather than slide her hand across a marked opening" {
  // Her hand would meet A2's east side before the way back to A3, where step 4 is signed.
  plan = small_plan(open: [edge("A2", :south), edge("A2", :east)])
  thread = Thread(small_book(), plan)
  expect thread.door(3, :forward) is none and thread.snags.has(edge("A2", :south))
}

test "it snags rather than cross one opening four times" {
  // C2's page has 11, 13 and 15, and these marks leave only C3 for both of its gaps.
  plan = small_plan(open: [edge("C2", :south)], walls: [edge("C2", :north)])
  thread = Thread(small_book_of(["B2", "C2"]), plan)
  expect thread.steps_in(room("C3")) == [12] and thread.snags == [edge("C2", :south)]
}

test "it snags rather than put two steps under one blot" {
  book = small_book_of(["B3", "C2"]).with_blot(17)
  thread = Thread(book, small_plan(open: [edge("C3", :north), edge("C3", :west)]))
  expect thread.steps_in(room("B3")) == [1, 5, 17] and not thread.snags.is_empty()
}

test "true marks never snag it or lead it astray, and all of them give the whole tour" (
  size: GridSize,
  seed: u32,
) {
  maze = any_maze(size, seed)
  tour = Tour(maze)
  (book, plan) = (any_book(maze, seed), any_true_plan(maze, seed))
  (partial, whole) = (Thread(book, plan), Thread(book, Plan.of(maze)))
  expect partial.snags.is_empty() and whole.snags.is_empty()
  for at, door in tour.doors {
    expect (partial.door(at + 1, :forward) else door) == door
    expect whole.door(at + 1, :forward) == door
  }
}

test "however wrong the marks are, the thread never contradicts a page" (
  size: GridSize,
  seed: u32,
) {
  maze = any_maze(size, seed)
  (book, plan) = (any_book(maze, seed), any_plan(maze, seed))
  expect Thread(book, plan).sightings().all(it => book.allows(it.room, it.step))
}

test "however wrong the marks are, the thread keeps the tour's rules or else snags" {
  for seed in 0..600 {
    maze = any_maze(3 + seed % 5, u32(seed))
    (book, plan) = (any_book(maze, u32(seed)), any_spoiled_plan(maze, u32(seed)))
    thread = Thread(book, plan)

    // She crosses an opening once each way.
    crossed = thread.sightings().filter_map(it => thread.door(it.step, :forward))
    expect Set.of(crossed).size == crossed.size

    // She's in a room once for each line of its page, or at most once for each side.
    for place in maze.grid.rooms() {
      expect thread.steps_in(place).size
        <= if book.has_page(place) { book.page(place).size } else { 4 }
    }

    // She takes the first opening that her hand meets, and the thread stops at one only to snag.
    for step in 1..=book.last_step() {
      var hand = thread.hand(plan, step, :forward) else continue
      if thread.door(step, :forward) is some(exit) {
        while plan.mark(hand) != :open { hand = hand.clockwise() }
        expect hand == exit
      } else {
        expect plan.mark(hand) == :blank or thread.snags.has(hand)
      }
    }
  }
}
