// What the player is told of a save that can't be read.
import test_tabs { BrowserTab, css, open_tab, wait }
import ../playing { click_edges, marks, porch, solve_porch }

with test_tabs

const notice = "I couldn’t read your saved marks, so you’re starting afresh."

// It has to be where a screen reader will announce it.
fn is_told(tab: BrowserTab) -> Bool {
  tab.has_text(css("[role=alert], [role=status], [aria-live]"), notice)
}

test "a save that's cut short gets a notice, until the next save sets it aside" {
  set_time_limit(120s)
  tab = open_tab(porch)
  expect not is_told(tab)
  solve_porch(tab)
  cut = (tab.stored(:unsent, "minotaur") else "").first_bytes(40)
  tab.store(:unsent, "minotaur", cut)
  tab.resize(340, 700)
  tab.reload()
  wait(1m)
  expect marks(tab) == "" and is_told(tab) and not tab.overflows_horizontally(css("html"))

  // The board mustn't move between a first click and a second.
  place = tab.bounding_box(css("#board"))
  click_edges(tab, "A1-B1")
  expect not is_told(tab) and tab.bounding_box(css("#board")) == place
  expect tab.stored(:unsent, "minotaur.unread") == cut
  tab.reload()
  expect marks(tab) == "wall A1-B1" and not is_told(tab)
}
