import test_tabs { css, open_tab }
import ../playing {
  click_edges, drawn, flagged, gallery, porch, press_keys, right_click_edges, said, solve_porch,
}

with test_tabs

test "a loop comes before a page, and neither counts as a hint" {
  tab = open_tab(porch)
  right_click_edges(tab, "A1-B1 B1-B2 A2-B2 A1-A2 A2-A3")
  expect flagged(tab) == "A1 B1 A2 B2"
  expect said(tab).starts_with("I build no loops: A1 is on a loop")

  click_edges(tab, "A1-B1")
  expect flagged(tab) == "A2"
  expect said(tab).starts_with("Too many openings: A2 has 3 openings, for 2 visits on its page.")

  click_edges(tab, "A1-A2")
  expect flagged(tab) == ""
  solve_porch(tab)
  expect said(tab).contains("without a single hint")
}

test "too many walls flag a page, and a sealed room comes before it" {
  tab = open_tab(porch)
  click_edges(tab, "B1-B2")
  expect flagged(tab) == "B2" and tab.has_text(css("#spoken"), "It’s flagged.")
  expect said(tab)
    .contains("B2 has 4 visits on its page, and your walls leave it at most 3 openings.")

  click_edges(tab, "A1-A2 C1-C2")
  expect flagged(tab) == "A1 B1 C1 B2"
  expect said(tab).starts_with("I seal no rooms: A1 is sealed")
}

test "a false mark that breaks no house rule draws no warning" {
  tab = open_tab(porch)
  click_edges(tab, "A1-B1")
  expect flagged(tab) == "" and said(tab).starts_with("Take your time")
  expect not tab.has_text(css("#spoken"), "It’s flagged.")
}

test "the gate counts as an opening, and a warning comes before a snag" {
  tab = open_tab(porch)
  right_click_edges(tab, "A3-B3 B3-C3")
  expect flagged(tab) == "B3" and tab.count(css(".snag")) == 2
  expect said(tab).contains("B3 has 3 openings with the gate, for 2 visits on its page.")
}

test "a blot counts as a line" {
  tab = open_tab(gallery)
  right_click_edges(tab, "C3-C4 B4-C4 C4-D4")
  expect flagged(tab) == ""
  right_click_edges(tab, "C4-C5")
  expect flagged(tab) == "C4" and said(tab).contains("C4 has 4 openings, for 3 visits")
}

test "a hint comes before a warning, whose flag stays until its cause goes" {
  tab = open_tab(porch)
  press_keys(tab, "w h")
  expect said(tab).starts_with("That isn’t how I built it") and flagged(tab) == "B2"
  tab.press("h")
  expect drawn(tab, "wall") == "" and flagged(tab) == ""
}

test "flags are drawn under the pages and the penciled steps" {
  tab = open_tab(porch)
  tab.press("w")
  expect tab.count(css(".flag ~ .leaf")) == 4 and tab.count(css(".flag ~ .penciled")) == 5
}
