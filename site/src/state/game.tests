// Going from one puzzle to another, and the ticks of those that are solved.
import test_tabs { css, open_tab }
import ../playing {
  choose_wing, click_edges, click_start_over, drawn, marks, porch, said, solve_porch,
}

with test_tabs

test "each puzzle keeps its own marks, through a reload, and Undo doesn't cross between them" {
  tab = open_tab(porch)
  click_edges(tab, "A1-A2")
  tab.click("Previous morning")
  expect drawn(tab, "wall") == "" and tab.is_disabled("Undo")
  click_edges(tab, "A1-B1")
  tab.click("Next morning")
  choose_wing(tab, "Gallery")
  expect tab.count(css(".wall")) == 0
  choose_wing(tab, "Porch")
  tab.reload()
  expect drawn(tab, "wall") == "A1-A2"
  tab.click("Previous morning")
  expect drawn(tab, "wall") == "A1-B1"
}

test "a solved wing is ticked for that morning alone" {
  tab = open_tab(porch)
  solve_porch(tab)
  choose_wing(tab, "Courtyard")
  expect tab.texts(css("[role=tab] small")) == ["✓ solved", "4×4", "5×5", "6×6", "7×7"]
  tab.click("Next morning")
  expect tab.count(css("small.solved")) == 0
}

test "a wing loses its tick when the win is undone, and a full but wrong plan gets none" {
  tab = open_tab(porch)
  solve_porch(tab)
  expect tab.count(css("small.solved")) == 1
  tab.click("Undo")
  expect tab.count(css("small.solved")) == 0
  click_edges(tab, "B1-C1")
  expect tab.count(css(".wall")) == 4 and tab.count(css("small.solved, #replay")) == 0
}

test "starting over takes back a win, and Undo restores it" {
  tab = open_tab(porch)
  solve_porch(tab)
  click_start_over(tab)
  expect marks(tab) == "" and tab.count(css("small.solved")) == 0
  expect said(tab).starts_with("Welcome. I rebuilt at dawn.")

  tab.click("Undo")
  expect tab.texts(css("[role=tab] small"))[0] == "✓ solved"
  expect said(tab).contains("You mapped the Porch without a single hint.")
  expect tab.texts(css(".position")) == ["Step 1, B3"]
}
