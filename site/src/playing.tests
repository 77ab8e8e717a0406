// What the page tests share.
import test_tabs { BrowserTab, css, open_tab }
import ./board/geometry { along, on_edge }
import ./rules/grid { Grid }

// This is the porch of January 8, 2027, with every step of its tour. Only A2, B2, C2 and B3 have
// pages.
//
//        A          B          C
//   +-------+-----------+-------+
// 1 |   8      7 9 11      10   |
//   +-------+           +-------+
// 2 |  3 5    2 6 12 16   13 15 |
//   +       +           +       +
// 3 |   4   |   1 17    |  14   |
//   +-------+           +-------+
pub const porch = "/?day=2027-01-08&wing=porch"

pub fn page_in(tab: BrowserTab, room: Str) -> Text {
  tab.texts(css(".leaf[data-room={room}] text")).join(" ")
}

// The points are in the board's own units, in which a room is 100 wide.
pub fn drag_through(tab: BrowserTab, points: [(F64, F64)]) {
  for i, (x, y) in points {
    tab.point_at(css("#board"), x, y)
    if i == 0 { tab.pointer_down() }
  }

  tab.pointer_up()
}

pub fn click_at(tab: BrowserTab, x: F64, y: F64) { drag_through(tab, [(x, y)]) }

// Lists the porch's edges that are drawn with a class, each by its two rooms, as in "A1-B1".
pub fn drawn(tab: BrowserTab, class: Str) -> Text {
  floor = Grid { size: 3 }
  var names = List<Text>()
  for edge in floor.inner_edges() {
    other = floor.across(edge) else continue
    places = "[d='{along(edge)}'], [transform='{on_edge(edge)}'], [transform='{on_edge(other)}']"
    if tab.count(css("main .{class}:is({places})")) > 0 {
      names.push("{edge.room.name()}-{other.room.name()}")
    }
  }

  names.join(" ")
}

pub fn solve_porch(tab: BrowserTab) {
  for (x, y) in [(50.0, 100.0), (250.0, 100.0), (100.0, 250.0), (200.0, 250.0)] {
    click_at(tab, x, y)
  }
}

pub fn choose_wing(tab: BrowserTab, title: Str) { tab.click(css(".wing-name", text: title)) }
