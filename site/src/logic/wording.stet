// All of the minotaur's lines, and which rooms a hint is about.
import ../rules/book { Book, Branch }
import ../rules/draft { Stroke }
import ../rules/grid { Edge, Grid, Room }
import ../rules/plan { Plan }
import ../rules/thread { Obstacle }
import ../rules/warnings { Warning }
import ./deduction { Move, Reason }
import ./hint { Hint }
import ./puzzle { Wing }

pub data Explanation { title: Text, text: Text, rooms: List<Room> = [] }

pub fn explain(advice: Hint, book: Book) -> Explanation {
  // The words give a branch's own steps, room and size.
  claim if advice is :next(step) and step.reason.branch() is some(branch) {
    visits = "Steps {branch.left} and {branch.back} are consecutive visits to {branch.room.name()}"
    result.text.starts_with(
      "{visits}, so the branch between them has {branch.size.with_noun("room", "rooms")}."
    )
  }

  // When its size is told a second time, as a count of lit rooms, it's the same number.
  claim if advice is :next(step) and step.reason is :branch_full(branch, _) {
    result.rooms.size == branch.size
      and (branch.size <= 3 or result.text.contains("the {branch.size} lit rooms"))
  }

  match advice {
    :next(step) => explain_reason(step.reason, book)
    :mistake(edge, others) => {
      more = if others == 0 { "Everything else is right." } else { "I count {others} more." }
      Explanation {
        title: "That isn’t how I built it",
        text: "Your mark {between(edge, book.grid())} is a mistake. {more}",
        rooms: [edge.room, book.grid().room_beyond(edge)],
      }
    }
  }
}

// Says what following the hint would do, as in "Mark 1 opening and 2 walls".
pub fn call_to_action(advice: Hint) -> Text {
  findings = advice.findings()
  (openings, walls) =
    (findings.count(it => it.mark == :open), findings.count(it => it.mark == :wall))
  var parts = List<Text>()
  if openings > 0 { parts.push(openings.with_noun("opening", "openings")) }
  if walls > 0 { parts.push(walls.with_noun("wall", "walls")) }
  if parts.is_empty() { "Rub it out" } else { "Mark {parts.join(" and ")}" }
}

pub fn explain_warning(warning: Warning, book: Book) -> Explanation {
  name = warning.room.name()
  gate = if warning.room == book.gate().room { " with the gate" } else { "" }
  match warning.fault {
    :on_a_loop => Explanation {
      title: "I build no loops",
      text: "{name} is on a loop: your openings lead from it round a ring, and back again.",
    }
    :sealed => Explanation {
      title: "I seal no rooms",
      text: "{name} is sealed: your walls cut it off from the gate, even if every blank edge were open.",
    }
    :too_many_openings(marked, lines) => Explanation {
      title: "Too many openings",
      text: "{name} has {marked} openings{gate}, for {lines.with_noun("visit", "visits")} on its page. "
        + "A room has one opening for each visit.",
    }
    :too_few_openings(at_most, lines) => Explanation {
      title: "Too many walls",
      text: "{name} has {lines.with_noun("visit", "visits")} on its page, "
        + "and your walls leave it at most {at_most.with_noun("opening", "openings")}{gate}. "
        + "A room has one opening for each visit.",
    }
  }
}

pub fn congratulate(wing: Wing, hints: Int, is_last: Bool) -> Explanation {
  help = if hints == 0 {
    "without a single hint"
  } else {
    "with {hints.with_noun("hint", "hints")}"
  }

  farewell = if is_last { " That’s every wing. I shall build more by morning." } else { "" }

  Explanation {
    title: "Just as I built it!",
    text: "You mapped the {wing.title} {help}. Theseus needed a princess.{farewell}",
  }
}

pub fn explain_snag() -> Explanation {
  Explanation {
    title: "The thread has snagged",
    text: "Your marks would send her past the red cross at a step when the book says otherwise. "
      + "One of them must be wrong.",
  }
}

// He gives no verdict on chalk, so this says the same whether it's true or false.
pub fn about_the_chalk(oldest: Stroke?, plan: Plan) -> Explanation {
  premise = oldest else return Explanation {
    title: "Suppose away",
    text: "Your marks are chalk for now, and your ink is safe. The first is your premise. "
      + "Follow it, and see whether something breaks.",
  }

  if plan.is_full() {
    return Explanation {
      title: "Will you keep them?",
      text: "That’s enough marks to finish, but I don’t judge chalk. Keep them, and I’ll have a look.",
    }
  }

  Explanation {
    title: "Just supposing",
    text: "Your premise is {premise.mark.noun} {between(premise.edge, plan.grid)}. "
      + "If it leads to something that breaks, ink its opposite.",
  }
}

pub fn about_the_ink(plan: Plan, blank: Plan) -> Explanation {
  if plan.is_full() {
    return Explanation {
      title: "A fine try, but not my maze",
      text: "That’s enough marks to finish, so at least one is wrong. Walk her tour again, or ask me.",
    }
  }

  if plan == blank {
    return Explanation {
      title: "Welcome. I rebuilt at dawn.",
      text: "My guest walked every room, left hand on the wall. Each page lists the steps at which she "
        + "passed it. Click between two rooms for a wall, and again for an opening.",
    }
  }

  Explanation {
    title: "Take your time",
    text: "The red thread follows her hand as far as your marks allow. To mark faster, drag through "
      + "rooms to open a path, or from corner to corner to build a wall.",
  }
}

fn between(edge: Edge, floor: Grid) -> Text {
  "between {edge.room.name()} and {floor.room_beyond(edge).name()}"
}

fn explain_reason(reason: Reason, book: Book) -> Explanation {
  Explanation { title: title(reason), text: argument(reason, book), rooms: subjects(reason) }
}

fn subjects(reason: Reason) -> List<Room> {
  match reason {
    :next_door(move) | :only_way(move) | :passed_by(move, _) => [move.from, move.to]
    :doors_found(room) | :doors_needed(room) => [room]
    :strangers(a, b) | :would_loop(a, b) => [a, b]
    :would_seal(rooms) | :branch_full(_, rooms) | :branch_border(_, rooms) => rooms
    :branch_shapes(_, walks) | :routes(_, _, walks) => walks.flat_map(walk => walk)
  }
}

fn title(reason: Reason) -> Str {
  match reason {
    :next_door(_) => "One step apart"
    :only_way(_) => "Only one way"
    :passed_by(_, _) => "Her hand on the wall"
    :doors_found(_) | :doors_needed(_) => "An opening for each visit"
    :strangers(_, _) => "Neighbors, but strangers"
    :would_loop(_, _) => "No loops"
    :would_seal(_) => "No sealed rooms"
    :branch_full(_, _) => "A whole branch"
    :branch_border(_, _) => "In or out of a branch"
    :branch_shapes(_, _) => "Mind the gap"
    :routes(_, _, _) => "From one page to the next"
  }
}

fn argument(reason: Reason, book: Book) -> Text {
  match reason {
    :next_door(move) => "She was in {move.from.name()} at step {move.step} and in {move.to.name()} at step {other_step(move)}, "
      + "so the way between them is open."
    :only_way(move) => "She was in {move.from.name()} at step {move.step}. Only {move.to.name()} will do for step {other_step(move)}: "
      + "each other neighbor is walled off, lacks that number on its page, "
      + "or is too far from where she was seen {if move.direction == :forward { "next" } else { "before" }}."
    :passed_by(move, obstacle) =>
      "{if_it_were_open(move)} But {objection(move, obstacle)}, so it’s a wall."
    :doors_found(room) =>
      "{door_count(book, room)} That many are open already, so the rest is wall."
    :doors_needed(room) =>
      "{door_count(book, room)} To have that many, it needs every side that isn’t walled."
    :strangers(a, b) => "No number in {a.name()} is one away from a number in {b.name()}, so she never walked between them."
    :would_loop(a, b) =>
      "{a.name()} and {b.name()} are joined already. An opening between them would make a loop."
    :would_seal(rooms) =>
      "There’s only one way left to join {rooms_in_brief(rooms)} to the rest of the maze."
    :branch_full(branch, rooms) =>
      "{measurement(branch)} That’s accounted for by {rooms_in_brief(rooms)}, "
        + "so the branch is walled off from every room but {branch.room.name()}."
    :branch_border(branch, _) =>
      "{measurement(branch)} Its only way in is from {branch.room.name()}, "
        + "so it’s walled off from the rooms that she saw before or after it."
    :branch_shapes(branch, walks) => "{measurement(branch)} {verdict_on(walks)}"
    :routes(from, to, walks) =>
      "She had {to.step - from.step} steps to get from {from.room.name()} at step {from.step} "
        + "to {to.room.name()} at step {to.step}. {verdict_on(walks)}"
  }
}

// Every hint that gives a branch's size begins with this sentence.
fn measurement(branch: Branch) -> Text {
  "Steps {branch.left} and {branch.back} are consecutive visits to {branch.room.name()}, "
    + "so the branch between them has {branch.size.with_noun("room", "rooms")}."
}

fn other_step(move: Move) -> Int { move.step + move.direction.delta }

fn if_it_were_open(move: Move) -> Text {
  outcome = if move.direction == :forward {
    "led her there at"
  } else {
    "brought her from there after"
  }

  "She was in {move.from.name()} at step {move.step}. If the side toward {move.to.name()} were open, "
    + "her left hand would have {outcome} step {other_step(move)}."
}

fn objection(move: Move, obstacle: Obstacle) -> Text {
  match obstacle {
    :elsewhere(room) => "at that step she was in {room.name()}"
    :not_on_page => "that step isn’t on {move.to.name()}’s page"
    :too_far(seen) => "that’s too far from {seen.room.name()} at step {seen.step}"
  }
}

fn door_count(book: Book, room: Room) -> Text {
  visits = book.page(room).size
  gate = if room == book.gate().room { ", counting the gate" } else { "" }
  "{room.name()} has {visits.with_noun("visit", "visits")} on its page, "
    + "so it has {visits.with_noun("opening", "openings")}{gate}."
}

fn rooms_in_brief(rooms: [Room]) -> Text {
  if rooms.size > 3 { return "the {rooms.size} lit rooms" }
  in_a_list(rooms.map(room => room.name()).sorted(), "and")
}

fn verdict_on(walks: [List<Room>]) -> Text {
  listed = in_a_list(walks.map(walk => walk.map(room => room.name()).join("→")), "or")
  if walks.size == 1 { return "With her left hand on the wall, only {listed} fits." }
  "With her left hand on the wall she walked {listed}, and these marks hold whichever it was."
}

fn in_a_list(items: [Text], conjunction: Str) -> Text {
  last = items.size - 1
  if last == 0 { items[0] } else { "{items[..last].join(", ")} {conjunction} {items[last]}" }
}
