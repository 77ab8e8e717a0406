import ./grid { GridSize }
import ./samples { any_book, any_maze, room, small_book, small_book_of }

test "a page lists each visit, with her returns from dead ends" {
  book = small_book()
  expect book.page(room("B2")) == [6, 10, 16]
  expect book.page(room("A1")) == [8]
  expect book.with_blot(10).page(room("B2")) == [6, none, 16]
  expect book.without_page(room("B2")).page(room("B2")).is_empty()
}

test "a gap measures a branch" {
  sizes = small_book().branches().map(it => (it.left, it.back, it.size))
  expect sizes == [
    (2, 4, 1), (7, 9, 1), (11, 13, 1), (13, 15, 1), (1, 5, 2), (6, 10, 2), (10, 16, 3), (5, 17, 6),
  ]
}

test "nothing is measured from a blot, to a blot, across a blot or without a page" {
  book = small_book().with_blot(10).without_page(room("C2"))
  expect book.branch_after(each(0, 6, 10, 16, 11, 13, 17, 18)) is none
  expect book.branch_after(5)?.size == 6
}

test "a blot can hide only a step that fits between its neighbors and is written nowhere else" {
  book = small_book().with_blot(10).without_page(room("C2")).without_page(room("A3"))
  expect steps_allowed(book, room("B2")) == [6, 10, 11, 13, 15, 16]
  expect book.allows(room("C2"), 2) and not book.allows(room("C2"), 3)
}

test "the branches are just those between readable numbers that are neighbors on a page" (
  size: GridSize,
  seed: u32,
) {
  book = any_book(any_maze(size, seed), seed)
  var gaps = List<(Int, Int, Text)>()
  for place in book.grid().rooms() {
    page = book.page(place)
    for line in 1..page.size {
      if (page[line - 1], page[line]) is (some(left), some(back)) {
        gaps.push((left, back, place.name()))
      }
    }
  }

  expect book.branches().map(it => (it.left, it.back, it.room.name())).sorted() == gaps.sorted()
}

test "a blot can't hide a step that's before the number above it, or after the one below it" {
  book = small_book_of(["C2"]).with_blot(13)
  expect book.page(room("C2")) == [11, none, 15]
  expect steps_allowed(book, room("C2")) == [11, 12, 13, 14, 15]
}

test "a blot at either end of a page reaches to that end of the tour" {
  (book, place) = (small_book_of(["B1"]), room("B1"))
  expect steps_allowed(book.with_blot(7), place) == [1, 2, 3, 4, 5, 6, 7, 8, 9]
  expect steps_allowed(book.with_blot(9), place) == [7, 8, 9, 10, 11, 12, 13, 14, 15, 16, 17]
}

fn steps_allowed(book: Book, place: Room) -> List<Int> {
  List.filled_by(book.last_step() + 2, step => step).filter(step => book.allows(place, step))
}
