// What the page tests share.
import test_tabs { BrowserTab, css, open_tab }
import time { Date }
import ./board/geometry { along, center, on_edge }
import ./logic/puzzle { Puzzle, Wing }
import ./rules/grid { Grid }
import ./rules/plan { Plan }
import ./rules/samples

// This is the porch of January 8, 2027, with every step of its tour. Only A2, B2, C2 and B3 have
// pages.
//
//        A          B          C
//   +-------+-----------+-------+
// 1 |   8      7 9 11      10   |
//   +-------+           +-------+
// 2 |  3 5    2 6 12 16   13 15 |
//   +       +           +       +
// 3 |   4   |   1 17    |  14   |
//   +-------+           +-------+
pub const porch = "/?day=2027-01-08&wing=porch"

pub const courtyard = "/?day=2027-01-08&wing=courtyard"
pub const gallery = "/?day=2027-01-08&wing=gallery"

pub fn page_in(tab: BrowserTab, room: Str) -> Text {
  tab.texts(css(".leaf[data-room={room}] text")).join(" ")
}

// The points are in the board's own units, in which a room is 100 wide. They're for corners and for
// places off center, since a room or an edge can be named.
pub fn drag_through(tab: BrowserTab, points: [(F64, F64)]) {
  for i, (x, y) in points {
    tab.point_at(css("#board"), x, y)
    if i == 0 { tab.pointer_down() }
  }

  tab.pointer_up()
}

pub fn click_at(tab: BrowserTab, x: F64, y: F64) { drag_through(tab, [(x, y)]) }

pub fn point_at_room(tab: BrowserTab, name: Str) {
  middle = center(samples.room(name))
  tab.point_at(css("#board"), middle.x, middle.y)
}

// Drags from the middle of one room to the next, as in "A1 C1 C2".
pub fn drag_rooms(tab: BrowserTab, names: Str) {
  middles = names.words().list().map(name => center(samples.room(name)))
  drag_through(tab, middles.map(it => (it.x, it.y)))
}

pub fn click_room(tab: BrowserTab, name: Str) { drag_rooms(tab, name) }

// Points at an edge that's named by its two rooms, as in "A1-B1".
pub fn point_at_edge(tab: BrowserTab, name: Str) {
  (a, b) = (center(samples.room(name[..2])), center(samples.room(name[3..])))
  tab.point_at(css("#board"), (a.x + b.x) / 2.0, (a.y + b.y) / 2.0)
}

// Clicks each of some edges in turn, as in "A1-B1 B1-B2".
pub fn click_edges(tab: BrowserTab, names: Str) {
  for name in names.words() {
    point_at_edge(tab, name)
    tab.pointer_down()
    tab.pointer_up()
  }
}

pub fn right_click_edges(tab: BrowserTab, names: Str) {
  for name in names.words() {
    point_at_edge(tab, name)
    tab.right_click(css("#board"))
  }
}

pub fn said(tab: BrowserTab) -> Text { tab.texts(css(".speech > *")).join(": ") }

// Lists the rooms that have something of this class drawn on them, in reading order.
pub fn rooms_drawn_with(tab: BrowserTab, class: Str) -> Text {
  places = List.filled_by(tab.count(css("#board .{class}")), i => i + 1)
  places
    .filter_map(i => tab.attribute(css("#board > :nth-child({i} of .{class})"), "data-room"))
    .join(" ")
}

pub fn flagged(tab: BrowserTab) -> Text { rooms_drawn_with(tab, "flag") }

// Lists the porch's edges that are drawn with a class, each by its two rooms, as in "A1-B1".
pub fn drawn(tab: BrowserTab, class: Str, inside: Str = "main") -> Text {
  floor = Grid { size: 3 }
  var names = List<Text>()
  for edge in floor.inner_edges() {
    other = floor.across(edge) else continue
    places = "[d='{along(edge)}'], [transform='{on_edge(edge)}'], [transform='{on_edge(other)}']"
    if tab.count(css("{inside} .{class}:is({places})")) > 0 {
      names.push("{edge.room.name()}-{other.room.name()}")
    }
  }

  names.join(" ")
}

// Lists every mark on the porch, as in "wall A1-B1; chalk-open B2-C2 B2-B3; premise B2-C2".
pub fn marks(tab: BrowserTab) -> Text {
  // The floor is paved under a chalk opening too.
  chalked = drawn(tab, "chalk-open")
  paved = drawn(tab, "opening")
  kinds = [
    ("wall", drawn(tab, "wall")),
    ("open", paved.words().list().filter(name => not chalked.contains(name)).join(" ")),
    ("chalk-wall", drawn(tab, "chalk-wall")),
    ("chalk-open", chalked),
    ("premise", drawn(tab, "premise")),
  ]
  kinds.filter(kind => not kind.1.is_empty()).map(kind => "{kind.0} {kind.1}").join("; ")
}

pub fn enabled_chalk_buttons(tab: BrowserTab) -> Text {
  tab.texts(css(".chalk-buttons button:not([disabled])")).join(" ")
}

pub fn press_keys(tab: BrowserTab, keys: Str) {
  for key in keys.words() { tab.press(key) }
}

pub fn hold_key(tab: BrowserTab, key: Str) {
  tab.key_down(key)
  tab.key_repeat(key)
  tab.key_up(key)
}

pub fn click_start_over(tab: BrowserTab) {
  tab.click("Start over")
  tab.click("Rub them out")
}

// A command is some keys, or "Start over", which has no key.
pub fn run_command(tab: BrowserTab, command: Str) {
  if command == "Start over" { click_start_over(tab) } else { press_keys(tab, command) }
}

// Names a puzzle's true walls, in the order that `drawn` uses.
pub fn walls_of(day: Date, wing: Wing) -> Text {
  plan = Plan.of(Puzzle(day, wing).tour.maze)
  plan.edges_marked(:wall)
    .map(edge => "{edge.room.name()}-{plan.grid.room_beyond(edge).name()}")
    .join(" ")
}

pub fn open_and_solve(tab: BrowserTab, day: Date, wing: Wing) {
  tab.visit("/?day={day}&wing={wing.name}")
  click_edges(tab, walls_of(day, wing))
}

pub fn solve_porch(tab: BrowserTab) { click_edges(tab, "A1-A2 C1-C2 A3-B3 B3-C3") }

pub fn choose_wing(tab: BrowserTab, title: Str) { tab.click(css(".wing-name", text: title)) }
