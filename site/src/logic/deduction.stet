// One step of reasoning: some marks to make, and why they must be right.
import ../rules/book { Book, Branch }
import ../rules/grid { Edge, Room }
import ../rules/plan { Mark, Pieces, Plan }
import ../rules/thread { Direction, Obstacle, Sighting, Thread }

pub data Finding { edge: Edge, mark: Mark }

// A step that she may have taken, from a room where she's known to have been.
pub data Move { step: Int, direction: Direction, from: Room, to: Room }

pub type Reason =
  | next_door(Move)
  | only_way(Move)
  | passed_by(Move, Obstacle)
  | doors_found(Room)
  | doors_needed(Room)
  | strangers(Room, Room)
  | would_loop(Room, Room)
  | would_seal(List<Room>)
  | branch_full(Branch, List<Room>)
  | branch_border(Branch, List<Room>)
  | branch_shapes(Branch, List<List<Room>>)
  | routes(Sighting, Sighting, List<List<Room>>)

// The room that the reasoning starts from.
pub fn Reason.room(self) -> Room {
  match self {
    :next_door(move) | :only_way(move) | :passed_by(move, _) => move.from
    :doors_found(room) | :doors_needed(room) | :strangers(room, _) | :would_loop(room, _) => room
    :would_seal(rooms) => rooms[0]
    :branch_full(branch, _) | :branch_border(branch, _) | :branch_shapes(branch, _) => branch.room
    :routes(from, _, _) => from.room
  }
}

// The branch whose size the reasoning gives, if there is one.
pub spec fn Reason.branch(self) -> Branch? {
  match self {
    :branch_full(branch, _) | :branch_border(branch, _) | :branch_shapes(branch, _) => branch
    :next_door(_) | :only_way(_) | :passed_by(_, _) | :routes(_, _, _) => none
    :doors_found(_) | :doors_needed(_) | :strangers(_, _) | :would_loop(_, _) | :would_seal(_) =>
      none
  }
}

// A branch from another book won't do, not even from this one before it lost a page.
pub spec fn Reason.is_measured_in(self, book: Book) -> Bool {
  if @branch() is some(branch) { book.branch_after(branch.left) == branch } else { true }
}

// A person can compare three walks of six steps in their head. The limits are written out here, so
// that a tactic can't raise them by changing its own.
spec fn are_few_and_short(walks: [List<Room>], steps: Int) -> Bool {
  1 <= walks.size <= 3 and steps <= 6 and every walk in walks { walk.size == steps + 1 }
}

pub spec fn Reason.can_be_followed(self) -> Bool {
  match self {
    :branch_shapes(branch, walks) => are_few_and_short(walks, branch.back - branch.left)
    :routes(from, to, walks) => are_few_and_short(walks, to.step - from.step)
    else => true
  }
}

// A branch that's called whole is shown with as many rooms as it was measured to have.
pub spec fn Reason.adds_up(self) -> Bool {
  if self is :branch_full(branch, rooms) { rooms.size == branch.size } else { true }
}

// Each finding is about an edge that's still blank.
pub type Deduction { pub readonly reason: Reason, pub readonly findings: List<Finding> }
  claim @reason.can_be_followed() and @reason.adds_up()

// This gives the same mark to each of some edges, as most tactics do.
pub fn Deduction.new(take reason: Reason, edges: [Edge], mark: Mark) -> Deduction {
  proved require reason.can_be_followed() and reason.adds_up()

  Deduction { reason, findings: edges.map(edge => Finding { edge, mark }) }
}

// This takes findings that are already made, which may mix walls and openings.
pub fn Deduction.of(take reason: Reason, take findings: List<Finding>) -> Deduction {
  proved require reason.can_be_followed() and reason.adds_up()

  Deduction { reason, findings }
}

// Everything that the player can see.
pub data Evidence { book: read Book, plan: read Plan, thread: Thread, pieces: Pieces }

pub fn Evidence.new(book: Book, plan: Plan) -> Evidence {
  Evidence { book, plan, thread: Thread(book, plan), pieces: plan.pieces() }
}
