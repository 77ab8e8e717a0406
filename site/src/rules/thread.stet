// Ariadne's thread: the parts of the tour that follow from the book and the player's marks so far.
import ./book { Book }
import ./grid { Edge, Room, Side }
import ./plan { Plan }

// The tour can be followed either way. Going backward, it's the right hand that stays on the wall.
pub table Direction | delta: Int {
  forward           | 1
  backward          | -1
}

pub fn Direction.reversed(self) -> Direction {
  if self == :forward { :backward } else { :forward }
}

// Returns the edge of the same room that her hand meets after this one.
pub fn Direction.turn(self, edge: Edge) -> Edge {
  if self == :forward { edge.clockwise() } else { edge.counterclockwise() }
}

pub data Sighting { step: Int, room: Room }

// Why she can't have been in some room at some step.
pub type Obstacle = elsewhere(Room) | not_on_page | too_far(Sighting)

// What's known of one step. `doors` has the room's edge toward the next step in each direction.
data Stitch { room: Room? = none, doors: [Edge?; 2] = [none, none] }

// A snag is an opening that the marks would send her through at a step when the book, or the rest
// of the thread, rules it out.
pub type Thread { stitches: List<Stitch>, pub readonly snags: List<Edge> }

pub fn Thread.new(book: Book, plan: Plan) -> Thread {
  (gate, last) = (book.gate(), book.last_step())
  stitches = List.filled_by(last + 2, step => Stitch { room: book.signed_at(step) })
  var thread = Thread { stitches, snags: [] }
  thread.pin(1, :backward, gate)
  thread.pin(last, :forward, gate)

  var has_grown = true
  while has_grown {
    has_grown = false
    for step in 1..last {
      if thread.extend(book, plan, step, :forward) { has_grown = true }
    }

    for step in reverse 2..=last {
      if thread.extend(book, plan, step, :backward) { has_grown = true }
    }
  }

  thread
}

pub fn Thread.room(self, step: Int) -> Room? { @stitches[step].room }

pub fn Thread.door(self, step: Int, direction: Direction) -> Edge? {
  @stitches[step].doors[Int(direction)]
}

pub fn Thread.sightings(self) -> List<Sighting> {
  var found = List<Sighting>()
  for step, stitch in @stitches {
    if stitch.room is some(room) { found.push(Sighting { step, room }) }
  }

  found
}

pub fn Thread.steps_in(self, room: Room) -> List<Int> {
  @sightings().filter(it => it.room == room).map(it => it.step)
}

// Slides her hand along the marked walls at this step, and returns the first edge that isn't one.
pub fn Thread.hand(self, plan: Plan, step: Int, direction: Direction) -> Edge? {
  var edge = direction.turn(try @door(step, direction.reversed()))
  while plan.mark(edge) == :wall { edge = direction.turn(edge) }
  edge
}

pub fn Thread.obstacle(self, book: Book, room: Room, step: Int, direction: Direction) -> Obstacle? {
  if @room(step) is some(known) {
    return if known == room { none } else { :elsewhere(known) }
  }

  if not book.allows(room, step) { return :not_on_page }

  // Both ends of the tour are known, so this finds a sighting.
  var further = step
  loop {
    further += direction.delta
    seen = @room(further) else continue
    if room.distance_to(seen) <= (further - step).abs() { return none }
    return :too_far(Sighting { step: further, room: seen })
  }
}

// Returns the door that she must have used at this step, if every other side of the room is ruled
// out.
pub fn Thread.only_way(self, book: Book, plan: Plan, step: Int, direction: Direction) -> Edge? {
  room = try @room(step)
  has_all_doors =
    book.has_page(room) and plan.sides_marked(room, :open).size == book.page(room).size
  var found: Edge? = none
  for side in Side.all {
    beyond = plan.grid.across(room.edge(side)) else continue
    if plan.mark(beyond) == :wall or (has_all_doors and plan.mark(beyond) == :blank) { continue }
    if @obstacle(book, beyond.room, step + direction.delta, direction) is not none { continue }
    if found is not none { return none }
    found = room.edge(side)
  }

  found
}

// Whether she can't have been in this room between two of the steps that the thread puts there.
pub fn Thread.rules_out_a_visit(
  self,
  book: Book,
  plan: Plan,
  room: Room,
  left: Int,
  back: Int,
) -> Bool {
  if not @has_a_visit_to_spare(book, room) { return true }

  // With a visit in between, she would go out by one side and come back by a later one.
  earliest = @door(left, :forward) else @hand(plan, left, :forward)
  latest = @door(back, :backward) else @hand(plan, back, :backward)
  if earliest is not none and earliest == latest { return true }

  // It takes an even number of steps to come back to a room.
  for step in left + 2..back by 2 {
    if Direction.all.all(way => @obstacle(book, room, step, way) is none) { return false }
  }

  true
}

fn Thread.pin(edit self, step: Int, direction: Direction, door: Edge) {
  @stitches[step].room = door.room
  @stitches[step].doors[Int(direction)] = door
}

// Lays the thread through one more marked opening, and returns whether it could.
fn Thread.extend(edit self, book: Book, plan: Plan, step: Int, direction: Direction) -> Bool {
  if @room(step) is none or @door(step, direction) is not none { return false }
  door = @next_door(book, plan, step, direction) else return false
  if plan.mark(door) != :open { return false }

  next = step + direction.delta
  if plan.grid.across(door) is some(beyond)
      and @obstacle(book, beyond.room, next, direction) is none
      and (@room(next) is not none or @has_a_visit_to_spare(book, beyond.room))
      and @can_use(plan, step, direction, door)
      and @can_use(plan, next, direction.reversed(), beyond) {
    @pin(step, direction, door)
    @pin(next, direction.reversed(), beyond)
    return true
  }

  if not @snags.has(door) { @snags.push(door) }
  false
}

fn Thread.has_a_visit_to_spare(self, book: Book, room: Room) -> Bool {
  most = if book.has_page(room) { book.page(room).size } else { Side.all.size }
  @stitches.count(it => it.room == room) < most
}

// She goes through an opening only once each way, and her hand never slides across one.
fn Thread.can_use(self, plan: Plan, step: Int, direction: Direction, door: Edge) -> Bool {
  if @stitches.any(it => it.doors[Int(direction)] == door) { return false }

  var edge = direction.turn(@door(step, direction.reversed()) else return true)
  while plan.mark(edge) != :open { edge = direction.turn(edge) }
  edge == door
}

fn Thread.next_door(self, book: Book, plan: Plan, step: Int, direction: Direction) -> Edge? {
  if @hand(plan, step, direction) is some(edge) and plan.mark(edge) == :open { return edge }
  @only_way(book, plan, step, direction) else @same_door(book, step, direction)
}

// With no loops, she comes back to a room by the door that she left it by.
fn Thread.same_door(self, book: Book, step: Int, direction: Direction) -> Edge? {
  page = book.page(try book.signed_at(step))
  line = try page.find(step)

  // The page is read as a ring, since she last leaves by the door that she first came in by.
  other_visit = try page[(line + direction.delta).floor_mod(page.size)]
  @door(other_visit, direction.reversed())
}
