import test_tabs { BrowserTab, css, open_tab }
import ../playing { click_edges, drag_rooms, porch }

with test_tabs

fn penciled(tab: BrowserTab, room: Str) -> List<Text> {
  tab.texts(css(".penciled[data-room={room}] text"))
}

test "the thread runs round a dead end, and pencils in its step" {
  tab = open_tab(porch)
  expect tab.count(css(".thread")) == 2 and penciled(tab, "A3").is_empty()
  drag_rooms(tab, "B2 A2 A3")
  expect penciled(tab, "A3") == ["4"] and tab.count(css(".penciled text")) == 1

  // She goes down A3's east side, which is on her left, and comes back up its west side.
  expect tab.attribute(css(".thread[data-step='4']"), "d")
    == "M 88 200 L 88 278 Q 88 288 78 288 L 22 288 Q 12 288 12 278 L 12 200"
}

test "the thread snags on an opening that the book rules out, until it's rubbed out" {
  tab = open_tab(porch)
  drag_rooms(tab, "B3 A3")
  expect tab.attribute(css(".snag"), "transform")
    == "translate(150 250) rotate(270) translate(0 -50)"
  click_edges(tab, "A3-B3")
  expect tab.count(css(".snag")) == 0
}
