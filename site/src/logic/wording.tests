import ../rules/samples { edge, room, small_book }
import ../rules/thread { Sighting }

fn said(reason: Reason) -> Text { argument(reason, small_book()) }

test "a wall that she passed is explained in either direction" {
  onward = Move { step: 7, direction: :forward, from: room("B1"), to: room("C1") }
  expect said(:passed_by(onward, :not_on_page))
    .ends_with("led her there at step 8. But that step isn’t on C1’s page, so it’s a wall.")

  (earlier, seen) =
    (Move { ..onward, direction: :backward }, Sighting { step: 5, room: room("B3") })
  expect said(:passed_by(earlier, :too_far(seen)))
    .ends_with("from there after step 6. But that’s too far from B3 at step 5, so it’s a wall.")
}

test "the only way onward is judged by her next sighting, and the only way back by the one before" {
  onward = Move { step: 6, direction: :forward, from: room("B2"), to: room("B1") }
  expect said(:only_way(onward))
    == "She was in B2 at step 6. Only B1 will do for step 7: each other neighbor is walled off, "
      + "lacks that number on its page, or is too far from where she was seen next."
  expect said(:only_way(Move { ..onward, step: 10, direction: :backward }))
    == "She was in B2 at step 10. Only B1 will do for step 9: each other neighbor is walled off, "
      + "lacks that number on its page, or is too far from where she was seen before."
}

test "a whole branch's rooms are named, or counted if there are more than three" {
  [small, large] =
    [10, 5].filter_map(step => small_book().branch_after(step)) else panic("both are measured")
  expect said(:branch_full(small, ["C2", "C1", "C3"].map(room)))
    .contains("has 3 rooms. That’s accounted for by C1, C2 and C3, so")
  expect said(:branch_full(large, ["B2", "B1", "A1", "C2", "C1", "C3"].map(room)))
    == "Steps 5 and 17 are consecutive visits to B3, so the branch between them has 6 rooms. "
      + "That’s accounted for by the 6 lit rooms, so the branch is walled off from every room but B3."
}

test "the gate counts as one of its room's openings" {
  expect said(:doors_found(room("B3")))
    .starts_with("B3 has 3 visits on its page, so it has 3 openings, counting the gate.")
  expect said(:doors_needed(room("A1")))
    .starts_with("A1 has 1 visit on its page, so it has 1 opening.")
}

test "each possible walk is spelled out" {
  walks: List<List<Room>> = [["B2", "B1", "C1"].map(room), ["B2", "C2", "C1"].map(room)]
  (from, to) = (Sighting { step: 10, room: room("B2") }, Sighting { step: 12, room: room("C1") })
  expect said(:routes(from, to, walks))
    == "She had 2 steps to get from B2 at step 10 to C1 at step 12. "
      + "With her left hand on the wall she walked B2→B1→C1 or B2→C2→C1, "
      + "and these marks hold whichever it was."
}

test "a mistake is named by its two rooms" {
  advice = Hint.mistake(edge("A1", :south), 2)
  expect explain(advice, small_book()).text
    == "Your mark between A1 and A2 is a mistake. I count 2 more."
  expect explain(advice, small_book()).rooms == [room("A1"), room("A2")]
  expect call_to_action(advice) == "Rub it out"
}

test "steps that are one apart are named with their rooms" {
  move = Move { step: 5, direction: :forward, from: room("B3"), to: room("B2") }
  expect said(:next_door(move))
    == "She was in B3 at step 5 and in B2 at step 6, so the way between them is open."
}
