import ../rules/samples { edge, room, small_book }
import ../rules/thread { Sighting }

fn said(reason: Reason) -> Text { argument(reason, small_book()) }

test "a wall that she passed is explained in either direction" {
  onward = Move { step: 7, direction: :forward, from: room("B1"), to: room("C1") }
  expect said(:passed_by(onward, :not_on_page))
    .ends_with("led her there at step 8. But that step isn’t on C1’s page, so it’s a wall.")

  (earlier, seen) =
    (Move { ..onward, direction: :backward }, Sighting { step: 5, room: room("B3") })
  expect said(:passed_by(earlier, :too_far(seen)))
    .ends_with("from there after step 6. But that’s too far from B3 at step 5, so it’s a wall.")
}

test "the gate counts as one of its room's openings" {
  expect said(:doors_found(room("B3")))
    .starts_with("B3 has 3 visits on its page, so it has 3 openings, counting the gate.")
  expect said(:doors_needed(room("A1")))
    .starts_with("A1 has 1 visit on its page, so it has 1 opening.")
}

test "each possible walk is spelled out" {
  walks: List<List<Room>> = [["B2", "B1", "C1"].map(room), ["B2", "C2", "C1"].map(room)]
  (from, to) = (Sighting { step: 10, room: room("B2") }, Sighting { step: 12, room: room("C1") })
  expect said(:routes(from, to, walks))
    == "She had 2 steps to get from B2 at step 10 to C1 at step 12. "
      + "With her left hand on the wall she walked B2→B1→C1 or B2→C2→C1, "
      + "and these marks hold whichever it was."
}

test "a mistake is named by its two rooms" {
  advice = Hint.mistake(edge("A1", :south), 2)
  expect explain(advice, small_book()).text
    == "Your mark between A1 and A2 is a mistake. I count 2 more."
  expect call_to_action(advice) == "Rub it out"
}

test "steps that are one apart are named with their rooms" {
  move = Move { step: 5, direction: :forward, from: room("B3"), to: room("B2") }
  expect said(:next_door(move))
    == "She was in B3 at step 5 and in B2 at step 6, so the way between them is open."
}
