// What the page tests share.
import test_tabs { BrowserTab, css, open_tab }

// This is the porch of January 8, 2027, with every step of its tour. Only A2, B2, C2 and B3 have
// pages.
//
//        A          B          C
//   +-------+-----------+-------+
// 1 |   8      7 9 11      10   |
//   +-------+           +-------+
// 2 |  3 5    2 6 12 16   13 15 |
//   +       +           +       +
// 3 |   4   |   1 17    |  14   |
//   +-------+           +-------+
pub const porch = "/?day=2027-01-08&wing=porch"

pub fn page_in(tab: BrowserTab, room: Str) -> Text {
  tab.texts(css(".leaf[data-room={room}] text")).join(" ")
}
