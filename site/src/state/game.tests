import test_tabs { css, open_tab }
import ../playing { choose_wing, click_at, drawn, porch, solve_porch }

with test_tabs

test "each puzzle keeps its own marks, through a reload, and Undo doesn't cross between them" {
  tab = open_tab(porch)
  click_at(tab, 50.0, 100.0)
  tab.click("Previous morning")
  expect drawn(tab, "wall") == "" and tab.is_disabled("Undo")
  click_at(tab, 100.0, 50.0)
  tab.click("Next morning")
  choose_wing(tab, "Gallery")
  expect tab.count(css(".wall")) == 0
  choose_wing(tab, "Porch")
  tab.reload()
  expect drawn(tab, "wall") == "A1-A2"
  tab.click("Previous morning")
  expect drawn(tab, "wall") == "A1-B1"
}

test "a solved wing is ticked for that morning alone" {
  tab = open_tab(porch)
  solve_porch(tab)
  choose_wing(tab, "Courtyard")
  expect tab.texts(css("[role=tab] small")) == ["✓ solved", "4×4", "5×5", "6×6", "7×7"]
  tab.click("Next morning")
  expect tab.count(css("small.solved")) == 0
}

test "two tabs add to one plan, and neither can undo the other's work" {
  (first, second) = (open_tab(porch), open_tab(porch))
  click_at(first, 50.0, 100.0)
  click_at(second, 250.0, 100.0)
  expect first.is_disabled("Undo")
  click_at(first, 100.0, 250.0)
  expect drawn(first, "wall") == "A1-A2 C1-C2 A3-B3"
    and drawn(second, "wall") == "A1-A2 C1-C2 A3-B3"
}

test "the game goes on when what's saved is garbled, or nothing can be saved" {
  tab = open_tab(porch)
  tab.store(:local, "minotaur", "moo")
  tab.reload()
  tab.set_storage_full(true)
  click_at(tab, 50.0, 100.0)
  click_at(tab, 250.0, 100.0)
  expect drawn(tab, "wall") == "A1-A2 C1-C2"
}
