// Plays README.md's first puzzle, as it's told there.
import test_tabs { css, open_tab, wait }
import ./playing { click_edges, drawn, flagged, marks, page_in, porch, right_click_edges, said }

with test_tabs

test "README.md's first puzzle plays as shown, from its pages to the end of the replay" {
  set_time_limit(120s)
  rooms = "A1 B1 C1 A2 B2 C2 A3 B3 C3".words().list()
  tab = open_tab(porch)
  tab.set_frame_rate(10)
  expect rooms.map(room => page_in(tab, room))
    == ["", "", "", "3 5", "2 6 12 16", "13 15", "", "1 17", ""]

  right_click_edges(tab, "B1-B2 A2-B2 B2-C2 B2-B3")
  click_edges(tab, "A3-B3 B3-C3")
  expect tab.count(css(".penciled[data-room=A3] text")) == 0
  right_click_edges(tab, "A2-A3")
  expect tab.texts(css(".penciled[data-room=A3] text")) == ["4"]
  click_edges(tab, "A1-A2")
  expect marks(tab) == "wall A1-A2 A3-B3 B3-C3; open B1-B2 A2-B2 A2-A3 B2-C2 B2-B3"
  expect flagged(tab) == "" and tab.count(css(".snag, #replay")) == 0

  click_edges(tab, "C1-C2")
  expect said(tab).contains("You mapped the Porch without a single hint.")
  wait(15s)
  expect drawn(tab, "wall") == "A1-A2 C1-C2 A3-B3 B3-C3"

  // A dead end has an exhibit in place of its step.
  expect ["B1", "A2", "B2", "C2", "B3"].map(
    room => tab.texts(css(".penciled[data-room={room}] text")).join(" ")
  ) == ["7 9 11", "3 5", "2 6 12 16", "13 15", "1 17"]
  expect tab.texts(css(".remarks small"))
    == ["Step 14, C3", "Step 10, C1", "Step 8, A1", "Step 4, A3"]
}
