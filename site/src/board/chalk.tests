// A supposition in one tab. A press that's held across its start or end is in presses.tests.
import test_tabs { css, open_tab }
import ../playing {
  choose_wing, click_edges, click_start_over, drag_rooms, drag_through, enabled_chalk_buttons,
  flagged, marks, porch, press_keys, right_click_edges, run_command, said, solve_porch,
}

with test_tabs

test "a supposition that seals a room is dropped, brought back, and turned into its opposite" {
  set_time_limit(120s)
  tab = open_tab(porch)
  click_edges(tab, "A3-B3")
  tab.click("Suppose")
  click_edges(tab, "A2-A3")
  expect tab.texts(css(".tally span")) == ["2 of 4 walls", "0 of 8 openings"]
  expect flagged(tab) == "A3" and said(tab).contains("A3 is sealed")

  supposed = "wall A3-B3; chalk-wall A2-A3; premise A2-A3"
  click_edges(tab, "A3-B3")
  expect marks(tab) == supposed
  tab.click("Drop")
  expect marks(tab) == "wall A3-B3" and flagged(tab) == ""
  tab.click("Undo")
  expect marks(tab) == supposed and flagged(tab) == "A3"
  tab.click("Opposite")
  expect marks(tab) == "wall A3-B3; open A2-A3" and enabled_chalk_buttons(tab) == "Suppose"
}

test "the premise passes to the next oldest mark, and is saved with its own puzzle" {
  set_time_limit(120s)
  tab = open_tab(porch)
  tab.click("Suppose")
  click_edges(tab, "A1-B1 B2-C2 B1-B2 A1-B1")
  expect marks(tab) == "chalk-wall B1-B2 B2-C2; chalk-open A1-B1; premise A1-B1"
  click_edges(tab, "A1-B1")
  expect marks(tab) == "chalk-wall B1-B2 B2-C2; premise B2-C2"

  choose_wing(tab, "Gallery")
  expect enabled_chalk_buttons(tab) == "Suppose" and tab.count(css(".chalk")) == 0
  choose_wing(tab, "Porch")
  tab.reload()
  tab.click("Opposite")
  expect marks(tab) == "open B2-C2"
}

test "no click, drag or key changes ink during a supposition" {
  set_time_limit(120s)
  tab = open_tab(porch)
  press_keys(tab, "w a a c w a")
  right_click_edges(tab, "B1-B2 A2-B2")
  drag_rooms(tab, "B1 B2 A2")

  // This goes from corner to corner, along B2's west and north sides.
  drag_through(tab, [(100.0, 200.0), (100.0, 100.0), (200.0, 100.0)])
  expect marks(tab) == "wall B1-B2; open A2-B2" and enabled_chalk_buttons(tab) == "Drop"
}

test "with no chalk only Drop works, and the keys still do once a button is disabled" {
  set_time_limit(120s)
  tab = open_tab(porch)
  press_keys(tab, "k x o")
  expect enabled_chalk_buttons(tab) == "Suppose" and tab.is_disabled("Undo")
  tab.click("Suppose")
  press_keys(tab, "k o c")
  expect enabled_chalk_buttons(tab) == "Drop"
  tab.reload()
  right_click_edges(tab, "B1-B2")
  expect enabled_chalk_buttons(tab) == "Keep Drop Opposite"
  tab.click("Keep")
  press_keys(tab, "a")
  expect marks(tab) == "wall A2-B2; open B1-B2"
}

test "beginning and each way of ending are one step of Undo and Redo" {
  set_time_limit(120s)
  (command, left) = each(
    ("k", "wall B1-B2 A2-B2; open B2-C2"),
    ("x", "wall B1-B2"),
    ("o", "wall B1-B2 B2-C2"),
    ("Start over", ""),
  )
  tab = open_tab(porch)
  press_keys(tab, "w c ctrl+z")
  expect enabled_chalk_buttons(tab) == "Suppose" and marks(tab) == "wall B1-B2"
  press_keys(tab, "ctrl+shift+z d a d")
  run_command(tab, command)
  expect marks(tab) == left and enabled_chalk_buttons(tab) == "Suppose"
  tab.press("ctrl+z")
  expect marks(tab) == "wall B1-B2; chalk-wall A2-B2; chalk-open B2-C2; premise B2-C2"
  tab.press("ctrl+shift+z")
  expect marks(tab) == left and enabled_chalk_buttons(tab) == "Suppose"
}

test "Undo gives back a cleared premise its age" {
  tab = open_tab(porch)
  press_keys(tab, "c d a d d ctrl+z")
  expect marks(tab) == "chalk-wall A2-B2; chalk-open B2-C2; premise B2-C2"
}

test "Start over ends a supposition that has no marks" {
  tab = open_tab(porch)
  tab.click("Suppose")
  click_start_over(tab)
  expect enabled_chalk_buttons(tab) == "Suppose" and tab.is_disabled("Start over")
}

test "a solved puzzle has no supposition" {
  tab = open_tab(porch)
  solve_porch(tab)
  press_keys(tab, "c")
  expect tab.count(css(".chalk-buttons")) == 0
  tab.click("Undo")
  expect enabled_chalk_buttons(tab) == "Suppose" and tab.count(css(".wall")) == 3
}

test "the thread, the tints, the steps and the tally read chalk as they do ink" {
  set_time_limit(120s)
  (inked, chalked) = (open_tab(porch), open_tab(porch, browser: "other"))
  chalked.press("c")
  for tab in [inked, chalked] {
    drag_rooms(tab, "B2 A2 A3")
    expect tab.is_visible("Step 4, in A3") and tab.count(css(".tint[data-room=A3]")) == 1
    expect tab.texts(css(".tally span")) == ["0 of 4 walls", "2 of 8 openings"]
  }

  round_a3 = css(".thread[data-step='4']")
  expect chalked.attribute(round_a3, "d") == inked.attribute(round_a3, "d")
  expect chalked.count(css(".chalk")) == 2 and inked.count(css(".chalk")) == 0
}
