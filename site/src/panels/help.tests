import test_tabs { BrowserTab, css, open_tab }
import ../playing { click_edges, drawn, said }

with test_tabs

const solved_example = ".help figure:last-child"

fn open_help(address: Str) -> BrowserTab {
  tab = open_tab(address)
  tab.click("How to play")
  tab
}

test "the example isn't the Porch of May 2, 2027, which those walls still win" {
  set_time_limit(120s)
  answer = "A1-A2 B1-C1 A2-B2 B2-B3"  // This is the order that `drawn` uses.
  tab = open_help("/?day=2027-05-02&wing={each("porch", "gallery")}")
  walls = drawn(tab, "wall", inside: solved_example)
  expect walls.words().list().size == 4 and walls != answer

  tab.visit("/?day=2027-05-02&wing=porch")
  click_edges(tab, answer)
  expect said(tab).starts_with("Just as I built it!")
}
