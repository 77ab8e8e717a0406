// Reads a hint as a player would, and checks each sentence against the tour, the pages and the
// marks. It's never given the Reason that the words came from. A sentence that it doesn't know
// counts as false, so a new wording has to be added here, with what it means.
import ../rules/book { Book }
import ../rules/grid { Edge, Room, Side }
import ../rules/plan { Mark, Plan }
import ../rules/samples
import ../rules/thread { Thread }
import ../rules/tour { Tour }
import ./deduction { Finding }

// `lit` has the rooms that the hint lights up, and `findings` has the marks that it proposes.
pub data Scene {
  tour: read Tour,
  book: read Book,
  plan: read Plan,
  lit: [Room],
  findings: [Finding],
}

// In `form`, R stands for a room, N for a number and W for a walk.
data Sentence {
  form: Text = "",
  rooms: List<Room> = [],
  numbers: List<Int> = [],
  walks: List<List<Room>> = [],
}

fn Sentence.read(text: Str) -> Sentence {
  var sentence = Sentence {}, words = List<Text>()
  for word in text.words() {
    bare = word.replace("’s", "").replace(",", "").replace(":", "").replace(".", "")
    if bare.contains("→") {
      sentence.walks.push(bare.split_text("→").map(samples.room))
      words.push(word.replace(bare, "W"))
    } else if bare.to_int() is some(number) {
      sentence.numbers.push(number)
      words.push(word.replace(bare, "N"))
    } else if bare.size == 2 and bare[1].is_digit() {
      sentence.rooms.push(samples.room(bare))
      words.push(word.replace(bare, "R"))
    } else {
      words.push(word)
    }
  }

  Sentence { ..sentence, form: words.join(" ").replace(".", "") }
}

pub fn Scene.false_sentences(self, text: Str) -> List<Text> {
  var found = List<Text>(), before = Sentence {}
  for part in text.split_text(". ") {
    sentence = Sentence.read(part)
    verdict = @about_a_step(sentence, before)
      else @about_rooms(sentence, before)
      else @about_a_gap(sentence, before)
      else false
    if not verdict { found.push(part) }
    before = sentence
  }

  found
}

// Whether the first sentence is about this room, by name or as one of the lit rooms.
pub fn Scene.begins_with(self, text: Str, room: Room) -> Bool {
  named = Sentence.read(text.cut('.').0).rooms
  if named.is_empty() { @lit.has(room) } else { named.has(room) }
}

// Some words that a hint has to have, for its title to suit it.
pub fn phrase_under(title: Str) -> Text {
  match title {
    "One step apart" => "so the way between them is open"
    "Only one way" => "will do for step"
    "Her hand on the wall" => "her left hand would have"
    "An opening for each visit" => "on its page, so it has"
    "Neighbors, but strangers" => "she never walked between them"
    "No loops" => "would make a loop"
    "No sealed rooms" => "to the rest of the maze"
    "A whole branch" => "That’s accounted for"
    "In or out of a branch" => "Its only way in"
    "Mind the gap" => "are consecutive visits"
    "From one page to the next" => "steps to get from"
    else => panic("a hint has an unknown title")
  }
}

fn Scene.about_a_step(self, it: Sentence, before: Sentence) -> Bool? {
  (rooms, numbers) = (it.rooms, it.numbers)
  match it.form {
    "She was in R at step N" => @was_in(rooms[0], numbers[0])
    "She was in R at step N and in R at step N, so the way between them is open" => {
      @was_in(rooms[0], numbers[0])
        and @was_in(rooms[1], numbers[1])
        and (numbers[0] - numbers[1]).abs() == 1
        and @marks_between(rooms[0], rooms[1], :open)
    }
    "Only R will do for step N: each other neighbor is walled off, lacks that number on its page, or is too far from where she was seen next" => {
      numbers[0] == before.numbers[0] + 1 and @is_only_way(before.rooms[0], rooms[0], numbers[0], 1)
    }
    "Only R will do for step N: each other neighbor is walled off, lacks that number on its page, or is too far from where she was seen before" => {
      numbers[0] == before.numbers[0] - 1
        and @is_only_way(before.rooms[0], rooms[0], numbers[0], -1)
    }
    "If the side toward R were open, her left hand would have led her there at step N" => {
      numbers[0] == before.numbers[0] + 1
        and @marks_between(before.rooms[0], rooms[0], :wall)
        and @has_only_walls_between(@way_in(before.numbers[0]), @findings[0].edge)
    }
    "If the side toward R were open, her left hand would have brought her from there after step N" => {
      numbers[0] == before.numbers[0] - 1
        and @marks_between(before.rooms[0], rooms[0], :wall)
        and @has_only_walls_between(@findings[0].edge, @tour.doors[before.numbers[0] - 1])
    }
    "But at that step she was in R, so it’s a wall" => {
      @was_in(rooms[0], before.numbers[0]) and rooms != before.rooms
    }
    "But that step isn’t on R’s page, so it’s a wall" => {
      rooms == before.rooms and @lacks(rooms[0], before.numbers[0])
    }
    "But that’s too far from R at step N, so it’s a wall" => {
      @was_in(rooms[0], numbers[0]) and @is_too_far(before.rooms[0], before.numbers[0], numbers[0])
    }
    else => none
  }
}

fn Scene.about_rooms(self, it: Sentence, before: Sentence) -> Bool? {
  (rooms, numbers) = (it.rooms, it.numbers)
  match it.form.replace("visits", "visit").replace("openings", "opening") {
    "R has N visit on its page, so it has N opening"
        | "R has N visit on its page, so it has N opening, counting the gate" => {
      numbers[0] == @book.page(rooms[0]).size
        and numbers[1] == Side.all.count(side => @tour.maze.is_open(rooms[0].edge(side)))
        and it.form.ends_with("gate") == (rooms[0] == @tour.maze.gate.room)
    }
    "That many are open already, so the rest is wall" => {
      @plan.sides_marked(before.rooms[0], :open).size == before.numbers[1]
        and @marks_the_rest(before.rooms[0], :wall)
    }
    "To have that many, it needs every side that isn’t walled" => {
      4 - @plan.sides_marked(before.rooms[0], :wall).size == before.numbers[1]
        and @marks_the_rest(before.rooms[0], :open)
    }
    "No number in R is one away from a number in R, so she never walked between them" => {
      rooms.all(room => @book.has_page(room) and not @book.page(room).has(none))
        and @tour.visits(rooms[0]).all(a => @tour.visits(rooms[1]).all(b => (a - b).abs() != 1))
        and @marks_between(rooms[0], rooms[1], :wall)
    }
    "R and R are joined already" => @plan.pieces().are_joined(rooms[0], rooms[1])
    "An opening between them would make a loop" => {
      @marks_between(before.rooms[0], before.rooms[1], :wall)
    }
    "There’s only one way left to join R to the rest of the maze"
        | "There’s only one way left to join R and R to the rest of the maze"
        | "There’s only one way left to join R, R and R to the rest of the maze"
        | "There’s only one way left to join the N lit rooms to the rest of the maze" => {
      @names_the_lit_rooms(it)
        and @ways_out_of(@lit) is [edge]
        and @findings == [Finding { edge, mark: :open }]
    }
    else => none
  }
}

fn Scene.about_a_gap(self, it: Sentence, before: Sentence) -> Bool? {
  (rooms, numbers) = (it.rooms, it.numbers)
  match it.form {
    "Steps N and N are consecutive visits to R, so the branch between them has N room"
        | "Steps N and N are consecutive visits to R, so the branch between them has N rooms" => {
      page = @book.page(rooms[0])
      page.find(numbers[0]) is some(line)
        and page[line + 1] == numbers[1]
        and @branch_in(it).size == numbers[2]
    }
    "That’s accounted for by R, so the branch is walled off from every room but R"
        | "That’s accounted for by R and R, so the branch is walled off from every room but R"
        | "That’s accounted for by R, R and R, so the branch is walled off from every room but R"
        | "That’s accounted for by the N lit rooms, so the branch is walled off from every room but R" => {
      @names_the_lit_rooms(Sentence { ..it, rooms: rooms[..rooms.size - 1] })
        and rooms.last() == before.rooms[0]
        and @lit.size == before.numbers[2]
        and @walls_off_the_branch(before)
    }
    "Its only way in is from R, so it’s walled off from the rooms that she saw before or after it" => {
      rooms == before.rooms and @walls_off_the_branch(before)
    }
    "She had N steps to get from R at step N to R at step N" => {
      @was_in(rooms[0], numbers[1])
        and @was_in(rooms[1], numbers[2])
        and numbers[0] == numbers[2] - numbers[1]
    }
    "With her left hand on the wall, only W fits"
        | "With her left hand on the wall she walked W or W, and these marks hold whichever it was"
        | "With her left hand on the wall she walked W, W or W, and these marks hold whichever it was" => {
      at = if before.form.starts_with("Steps") { 0 } else { 1 }
      @walked_one_of(it.walks, before.numbers[at], before.numbers[at + 1])
    }
    else => none
  }
}

// The player has to be able to tell too, from a page or from the thread.
fn Scene.was_in(self, room: Room, step: Int) -> Bool {
  @tour.room_at(step) == room and Thread(@book, @plan).room(step) == room
}

fn Scene.lacks(self, room: Room, step: Int) -> Bool {
  @book.has_page(room) and not @book.allows(room, step)
}

fn Scene.is_too_far(self, room: Room, step: Int, seen_at: Int) -> Bool {
  seen = @tour.room_at(seen_at)
  (room.column - seen.column).abs() + (room.row - seen.row).abs() > (seen_at - step).abs()
}

fn Scene.beyond(self, edge: Edge) -> Room? { @plan.grid.across(edge)?.room }

fn Scene.way_in(self, step: Int) -> Edge {
  if step == 1 { return @tour.maze.gate }
  @plan.grid.across(@tour.doors[step - 2]) else panic("she left early")
}

// Lists the edges that lead from these rooms to others, and aren't marked as walls.
fn Scene.ways_out_of(self, rooms: [Room]) -> List<Edge> {
  rooms
    .flat_map(room => Side.all.map(side => room.edge(side)))
    .filter(
      edge => @plan.mark(edge) != :wall and @beyond(edge) is some(next) and not rooms.has(next)
    )
}

// `delta` is 1 if it's the next sighting that rules rooms out, and -1 if it's the one before.
fn Scene.is_only_way(self, from: Room, to: Room, step: Int, delta: Int) -> Bool {
  known = Thread(@book, @plan)
  var seen_at = step
  while known.room(seen_at) is none { seen_at += delta }

  possible = @ways_out_of([from])
    .filter_map(edge => @beyond(edge))
    .filter(room => not @lacks(room, step) and not @is_too_far(room, step, seen_at))
  possible == [to] and @marks_between(from, to, :open)
}

// Whether her left hand meets only marked walls on its way from one side of a room to another.
fn Scene.has_only_walls_between(self, from: Edge, to: Edge) -> Bool {
  var edge = from.clockwise()
  while @plan.mark(edge) == :wall { edge = edge.clockwise() }
  edge == to
}

fn Scene.marks_between(self, a: Room, b: Room, mark: Mark) -> Bool {
  [only] = @findings else return false
  only.mark == mark and only.edge.room == a and @beyond(only.edge) == b and @lit == [a, b]
}

fn Scene.marks_the_rest(self, room: Room, mark: Mark) -> Bool {
  @findings == @plan.sides_marked(room, :blank).map(edge => Finding { edge, mark })
    and @lit == [room]
}

fn Scene.names_the_lit_rooms(self, it: Sentence) -> Bool {
  if it.numbers is [count] { return count == Set.of(@lit).size }
  it.rooms.size == @lit.size and Set.of(it.rooms) == Set.of(@lit)
}

// The rooms that she really walked between the two steps that a sentence measures by.
fn Scene.branch_in(self, measure: Sentence) -> Set<Room> {
  Set.of(@tour.doors[measure.numbers[0]..measure.numbers[1] - 1].map(door => door.room))
}

fn Scene.walls_off_the_branch(self, measure: Sentence) -> Bool {
  branch = @branch_in(measure)
  @lit.all(room => branch.has(room)) and @findings.all(it => {
    next = @beyond(it.edge) else return false
    it.mark == :wall
      and @lit.has(it.edge.room)
      and not branch.has(next)
      and next != measure.rooms[0]
  })
}

fn Scene.walked_one_of(self, walks: [List<Room>], from: Int, to: Int) -> Bool {
  walks.has(@tour.doors[from - 1..to].map(door => door.room))
    and Set.of(walks).size == walks.size
    and Set.of(@lit) == Set.of(walks.flat_map(walk => walk))
    and walks.all(walk => @could_have_walked(walk, from))
}

// Whether a walk fits the pages and the marks, and goes through just the openings that are
// proposed.
fn Scene.could_have_walked(self, walk: [Room], from: Int) -> Bool {
  var crossed = List<Edge>()
  for at in 1..walk.size {
    door =
      @ways_out_of([walk[at - 1]]).first_where(edge => @beyond(edge) == walk[at]) else return false
    if not @book.allows(walk[at], from + at) { return false }
    crossed.push(door)
  }

  @findings.all(
    it => (it.mark == :open)
      == crossed.any(door => door == it.edge or door == @plan.grid.across(it.edge))
  )
}
