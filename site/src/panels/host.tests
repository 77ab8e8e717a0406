// What the minotaur says and offers. Which hint shows, and the count, are in state/asking.tests.
import test_tabs { css, open_blank_tab, open_tab }
import time { Date }
import ../logic/puzzle { Wing }
import ../playing {
  click_edges, courtyard, drag_rooms, drag_through, drawn, open_and_solve, porch, press_keys, said,
}

with test_tabs

test "a hint explains itself and lights its rooms, and marks nothing until it's accepted" {
  tab = open_tab(porch)
  tab.click("Ask for a hint")
  expect said(tab)
    == "An opening for each visit: B2 has 4 visits on its page, so it has 4 openings. "
      + "To have that many, it needs every side that isn’t walled."
  expect (drawn(tab, "proposed-open"), drawn(tab, "opening")) == ("B1-B2 A2-B2 B2-C2 B2-B3", "")
  expect tab.count(css(".dimmed")) == 8
  expect tab.count(css(".dimmed[data-room=B2]")) == 0

  tab.click("Mark 4 openings")
  expect (drawn(tab, "proposed-open"), drawn(tab, "opening")) == ("", "B1-B2 A2-B2 B2-C2 B2-B3")
}

test "a hint about a gap opens that page, and can be followed by hand" {
  tab = open_tab(courtyard)
  drag_through(tab, [(300.0, 100.0), (300.0, 200.0)])  // This walls C2-D2.
  tab.click("Ask for a hint")
  expect said(tab)
    == "Mind the gap: Steps 22 and 24 are consecutive visits to D2, so the branch between "
      + "them has 1 room. With her left hand on the wall, only D2→D1→D2 fits."
  expect tab.is_visible("Room D2") and tab.is_visible("Mark 1 opening and 1 wall")

  click_edges(tab, "C1-D1 D1-D2")
  expect tab.is_visible("Mark 1 opening")
  click_edges(tab, "D1-D2")
  expect tab.is_visible("Ask for a hint")
}

test "a hint finds a mistake, and rubs it out" {
  tab = open_tab(porch)
  click_edges(tab, "A1-A2 B1-C1")
  tab.click("Ask for a hint")
  expect said(tab).ends_with("Your mark between B1 and C1 is a mistake. Everything else is right.")
  tab.click("Rub it out")
  expect drawn(tab, "wall") == "A1-A2"
}

test "the minotaur says so when the thread snags, or enough walls are marked but one is wrong" {
  tab = open_tab(porch)
  drag_rooms(tab, "B3 A3")
  expect tab.is_visible("The thread has snagged")
  tab.click("Undo")
  click_edges(tab, "A1-B1 C1-C2 B3-C3")
  expect tab.is_visible("Take your time")
  click_edges(tab, "A3-B3")
  expect tab.is_visible("A fine try, but not my maze")
  click_edges(tab, "A1-A2")
  expect tab.is_visible("I seal no rooms")
}

test "chalk gets no verdict, true or false, and wins only once it's kept" {
  set_time_limit(120s)
  (first_wall, verdict) = each(("A1-A2", "without a single hint"), ("A1-B1", "not my maze"))
  tab = open_tab(porch)
  tab.click("Suppose")
  expect said(tab).starts_with("Suppose away")
  click_edges(tab, "C1-C2 {first_wall} A3-B3")
  expect said(tab).contains("Your premise is a wall between C1 and C2.")

  click_edges(tab, "B3-C3")
  tab.press("h")
  expect tab.count(css("#replay, small.solved, .proposal")) == 0
  expect said(tab).starts_with("Will you keep them?")
  tab.click("Keep")
  expect said(tab).contains(verdict)
}

test "he invites nobody to keep a snag, a warning or no chalk at all" {
  set_time_limit(120s)
  tab = open_tab(porch)
  click_edges(tab, "A1-B1 C1-C2 A2-A3 B3-C3")
  tab.press("c")
  expect said(tab).starts_with("Suppose away")
  click_edges(tab, "A3-B3")
  expect said(tab).starts_with("I seal no rooms")
  click_edges(tab, "A3-B3")
  expect said(tab).starts_with("The thread has snagged")
}

const january_8 = Date { year: 2027, month: 1, day: 8 }

test "he leads on to the next wing that's unsolved, and from the last one round to the first" {
  set_time_limit(120s)
  (solved, offer) = each(("labyrinth", "On to the Porch"), ("courtyard porch", "On to the Gallery"))
  tab = open_blank_tab()
  for name in solved.words() {
    open_and_solve(tab, january_8, Wing.from_name(name) else panic("it's a wing"))
  }

  expect tab.texts(css(".host button")) == [offer] and said(tab).ends_with("needed a princess.")
}

test "once every wing is solved, he offers none, and says farewell" {
  set_time_limit(240s)
  tab = open_blank_tab()
  for wing in reverse Wing.all { open_and_solve(tab, january_8, wing) }
  expect tab.count(css(".host button")) == 0
  expect said(tab).ends_with("That’s every wing. I shall build more by morning.")
}

test "he names a premise from the west, whichever side it was marked from" {
  (by_key, by_drag) = (open_tab(porch), open_tab(porch, browser: "other"))
  press_keys(by_key, "c a a")
  expect said(by_key).contains("Your premise is an opening between A2 and B2.")

  by_drag.click("Suppose")
  drag_rooms(by_drag, "C2 A2")
  expect said(by_drag).contains("Your premise is an opening between B2 and C2.")
}
