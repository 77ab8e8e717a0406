// The guest book, which is all that the player is told about a tour.
import ./grid { Edge, Grid, Room, Side, room_slots }
import ./tour {
  Tour, are_all_visits, are_consecutive, gap_is_twice_the_branch, rooms_behind,
  visits_once_for_each_opening,
}

// A room with a page lists every visit in order, though a blot may hide a visit's number. The tour
// is private, so code that reasons from a Book knows only what the player does.
pub type Book { tour: Tour, visits: List<List<Int>>, has_pages: List<Bool>, blots: List<Bool> }
  claim @visits.size == room_slots and @has_pages.size == room_slots
  claim @blots.size == @tour.doors.size
  claim every room: Room { are_all_visits(@tour, room, @visits[room.slot()]) }

// A side branch, measured by the visits before and after it. Only `Book.branch_after` makes one.
pub type Branch {
  pub readonly room: Room,
  pub readonly left: Int,
  pub readonly back: Int,
  pub readonly size: Int,
}

pub spec fn Book.records(self, walk: Tour) -> Bool { identical(@tour, walk) }

// Every room begins with a clean page.
pub fn Book.new(take walk: Tour) -> Book {
  claim result.records(walk)

  var visits = List.filled(room_slots, List<Int>())
  for room in walk.maze.grid.rooms() { visits[room.slot()] = walk.visits(room) }

  blots = List.filled(walk.doors.size, false)
  Book { tour: walk, visits, has_pages: List.filled(room_slots, true), blots }
}

pub fn Book.without_page(self, room: Room) -> Book {
  var thinner = self
  thinner.has_pages[room.slot()] = false
  thinner
}

pub fn Book.with_blot(self, step: Int) -> Book {
  var stained = self
  stained.blots[step - 1] = true
  stained
}

pub fn Book.grid(self) -> Grid { @tour.maze.grid }

pub fn Book.gate(self) -> Edge { @tour.maze.gate }

pub fn Book.last_step(self) -> Int { @tour.last_step() }

pub fn Book.has_page(self, room: Room) -> Bool { @has_pages[room.slot()] }

// A room's page as the player sees it, with none for a blot. It's empty if there's no page.
pub fn Book.page(self, room: Room) -> List<Int?> {
  // It has a line for each visit, which shows that step unless it's blotted.
  spec steps = @visits[room.slot()]
  claim result.size == if @has_page(room) { steps.size } else { 0 }
  claim every line in 0..result.size {
    if @blots[steps[line] - 1] { result[line] is none } else { result[line] == steps[line] }
  }

  // The player can read just those steps that the hints take to be signed.
  claim every step: Int { result.has(step) == (@signed_at(step) == room) }

  if not @has_page(room) { return [] }
  @visits[room.slot()].map(step => if @blots[step - 1] { none } else { some(step) })
}

// The page panel and the hints both tell the player that a room has an opening for each line on its
// page. The gate counts as one.
pub proof fn has_an_opening_for_each_line(book: Book, room: Room) {
  require book.grid().has(room) and book.has_page(room)
  claim book.page(room).size == Side.all.count(side => book.tour.maze.is_open(room.edge(side)))

  visits_once_for_each_opening(book.tour, room)
}

// Returns the room on whose page this step can be read, if there is one.
pub fn Book.signed_at(self, step: Int) -> Room? {
  // It gives away nothing that a blot or a missing page hides.
  claim if result is some(room) {
    1 <= step <= @blots.size
      and not @blots[step - 1]
      and @has_page(room)
      and room == @tour.doors[step - 1].room
  }

  if not (1 <= step <= @last_step()) or @blots[step - 1] { return none }
  room = @tour.room_at(step)
  if @has_page(room) { room } else { none }
}

// Whether some blot has only smaller numbers before it, and only larger ones after it.
spec fn fits_under_a_blot(page: [Int?], step: Int) -> Bool {
  any line in 0..page.size {
    page[line] is none and every other in 0..page.size {
      if page[other] is some(number) {
        if other < line { number < step } else { number > step }
      }
    }
  }
}

// Whether the pages leave it possible that she was in this room at this step.
pub fn Book.allows(self, room: Room, step: Int) -> Bool {
  // The answer rests on what the player can read, so it gives away nothing that's under a blot.
  claim result
    == if @signed_at(step) is some(signed) {
      signed == room
    } else {
      1 <= step <= @last_step() and (not @has_page(room) or fits_under_a_blot(@page(room), step))
    }

  // It never rules out a visit that she really made.
  claim if 1 <= step <= @last_step() and @tour.doors[step - 1].room == room { result }

  if not (1 <= step <= @last_step()) { return false }
  if @signed_at(step) is some(signed) { return signed == room }
  if not @has_page(room) { return true }

  // The step would have to be under a blot, after the smaller numbers and before the larger ones.
  spec page = @page(room)
  var has_blot = false
  for line, visit in @visits[room.slot()] {
    invariant every earlier in 0..line {
      if page[earlier] is some(number) { number < step }
    }

    invariant has_blot == (line > 0 and page[line - 1] is none)

    is_blot = @blots[visit - 1]
    if not is_blot and visit > step { break }
    has_blot = is_blot
  }

  has_blot
}

// Measures the branch that she set off into at step `left`. That takes two numbers which can both
// be read and are next to each other on one page. If a blot follows `left`, nothing is measured
// across it.
pub fn Book.branch_after(self, left: Int) -> Branch? {
  claim if result is some(branch) {
    branch.left == left
      and branch.size == (branch.back - left) / 2
      and @signed_at(left) == branch.room
      and @signed_at(branch.back) == branch.room
      and are_consecutive(@tour, branch.room, left, branch.back)
  }

  // The player is never told a size that the maze's own branch doesn't have.
  claim if result is some(branch) {
    @tour.maze.grid.has(branch.room)
      and branch.size == rooms_behind(@tour.maze, @tour.doors[left - 1])
  }

  // No branch that can be measured is missed.
  claim if result is none and @signed_at(left) is some(room) {
    every back in 1..=@last_step() {
      @signed_at(back) != room or not are_consecutive(@tour, room, left, back)
    }
  }

  room = try @signed_at(left)
  for at in left..@last_step() {
    if @tour.doors[at].room != room { continue }

    back = at + 1
    if @signed_at(back) is none { return none }
    proof gap_is_twice_the_branch(@tour, room, left, back)
    return Branch { room, left, back, size: (back - left) / 2 }
  }

  none
}

// A number on a page measures a branch just when the very next line can be read too, and the branch
// is then the one between those two numbers.
pub proof fn measures_to_the_next_line(book: Book, room: Room, line: Int, left: Int) {
  page = book.page(room)

  require 0 <= line < page.size and page[line] == left

  claim if line + 1 < page.size and page[line + 1] is some(back) {
    book.branch_after(left) is some(branch) and branch.room == room and branch.back == back
  } else {
    book.branch_after(left) is none
  }
}

// Whether the player can read a branch's two steps on neighboring lines of its room's page.
pub spec fn Book.shows(self, branch: Branch) -> Bool {
  page = @page(branch.room)
  any line in 0..page.size - 1 { page[line] == branch.left and page[line + 1] == branch.back }
}

// This says what `Book.branch_after` promises, for code that can't see inside a Book.
pub proof fn is_shown_and_true(book: Book, walk: Tour, branch: Branch) {
  require book.records(walk) and book.branch_after(branch.left) == branch
  claim book.shows(branch) and are_consecutive(walk, branch.room, branch.left, branch.back)
  claim walk.maze.grid.has(branch.room)
    and branch.size == rooms_behind(walk.maze, walk.doors[branch.left - 1])

  if book.page(branch.room).find(branch.left) is some(line) {
    measures_to_the_next_line(book, branch.room, line, branch.left)
  }
}

// Lists every branch that can be measured, smallest first.
pub fn Book.branches(self) -> List<Branch> {
  claim every branch in result { @branch_after(branch.left) == branch }

  var found = List<Branch>()
  for step in 1..@last_step() {
    if @branch_after(step) is some(branch) { found.push(branch) }
  }

  found.sorted_by(branch => branch.size)
}
