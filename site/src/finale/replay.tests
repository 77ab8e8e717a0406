import test_tabs { BrowserTab, css, open_blank_tab, open_tab, wait }
import time { Date }
import ../playing { choose_wing, drag_rooms, drawn, open_and_solve, porch, press_keys, solve_porch }

with test_tabs

fn position(tab: BrowserTab) -> Text { tab.texts(css(".position"))[0] }

fn solved_porch() -> BrowserTab {
  tab = open_tab(porch)
  tab.set_frame_rate(10)
  solve_porch(tab)
  tab
}

test "solving plays the tour to its end, and it can be played again and paused" {
  tab = solved_porch()
  expect position(tab) == "Step 1, B3"
  wait(15s)
  expect position(tab) == "Step 17, B3"
  expect tab.attribute(css(".visitor"), "transform") == "translate(166 319)"

  // At 165 units a second, she's in A3 from just after 1 second until about 2.5.
  tab.click("Replay")
  wait(2s)
  tab.click("Pause")
  wait(3s)
  expect position(tab) == "Step 4, A3"
}

test "the slider goes through the whole tour" {
  tab = solved_porch()
  for at, room in reverse "B3 B2 A2 A3 A2 B2 B1 A1 B1 C1 B1 B2 C2 C3 C2 B2 B3".words().list() {
    tab.type("Step", "{at + 1}")
    expect position(tab) == "Step {at + 1}, {room}"
  }

  // Halfway through step 9 she's heading east, with her hand on B1's north wall.
  tab.type("Step", "9")
  expect tab.attribute(css(".visitor"), "transform") == "translate(150 29)"
  expect tab.attribute(css(".left-arm"), "d") == "M 0 0 L 0 -17"
  expect (tab.attribute(css(".thread"), "d") else "").ends_with("L 150 12")
  expect tab.texts(css(".penciled[data-room=B1] text")) == ["7", "9"]
}

test "the openings alone solve a maze, and its walls are then drawn" {
  tab = open_tab(porch)
  drag_rooms(tab, "B3 B1 A1 C1")
  drag_rooms(tab, "A3 A2 C2 C3")
  expect tab.is_visible("Pause") and drawn(tab, "wall") == "A1-A2 C1-C2 A3-B3 B3-C3"
}

test "a finished maze ignores the keys for marks and hints, and Undo reopens it" {
  tab = solved_porch()
  press_keys(tab, "w h")
  expect tab.is_visible("Pause") and tab.has_text(css(".speech"), "without a single hint")
  tab.click("Undo")
  expect tab.is_visible("Ask for a hint") and drawn(tab, "wall") == "A1-A2 C1-C2 A3-B3"
}

test "leaving in the middle of a replay and coming back starts it afresh" {
  tab = solved_porch()
  wait(5s)
  choose_wing(tab, "Gallery")
  choose_wing(tab, "Porch")
  expect position(tab) == "Step 1, B3" and tab.is_visible("Pause")
}

test "with reduced motion, the tour waits to be played" {
  tab = open_tab(porch)
  tab.set_reduced_motion(true)
  solve_porch(tab)
  expect position(tab) == "Step 17, B3" and tab.is_visible("Replay")
}

test "each dead end has its own exhibit, and she remarks on it when she gets there" {
  tab = solved_porch()
  expect tab.is_visible("0 of 4 exhibits") and tab.count(css(".display")) == 4
  tab.type("Step", "4")
  expect tab.texts(css(".remarks small")) == ["Step 4, A3"]
  expect tab.attribute(css(".display.seen"), "transform") == "translate(50 250)"
  tab.type("Step", "17")
  expect tab.texts(css(".remarks small"))
    == ["Step 14, C3", "Step 10, C1", "Step 8, A1", "Step 4, A3"]
  expect Set.of(tab.texts(css(".remarks b"))).size == 4
}

test "with more dead ends than exhibits, none repeats, and the last dead end is bare" {
  set_time_limit(120s)
  tab = open_blank_tab()
  open_and_solve(tab, Date { year: 2027, month: 2, day: 23 }, :labyrinth)
  tab.type("Step", "94")
  expect position(tab) == "Step 94, G7"

  tab.type("Step", "97")
  expect tab.is_visible("15 of 15 exhibits") and Set.of(tab.texts(css(".remarks b"))).size == 15
  expect tab.texts(css(".remarks small"))[0] == "Step 92, G5"
  expect tab.texts(css(".penciled[data-room=G7] text")) == ["94"]
  expect tab.count(css(".display")) == 15
  expect tab.count(css(".display[transform='translate(650 650)']")) == 0
}
