import test_tabs { BrowserTab, css, open_tab }
import ../playing {
  choose_wing, click_edges, click_room, drag_rooms, gallery, page_in, porch, right_click_edges,
  rooms_drawn_with,
}
import ../state/save_format { Work }
import ../storing { put_save, save_of, saved_text }

with test_tabs

fn heading(tab: BrowserTab) -> Text { tab.texts(css(".reading header > *")).join(", ") }

// Lists the panel's entries and gaps in order, as a screen reader has them. A blot has no text.
fn read(tab: BrowserTab) -> Text { tab.texts(css(".reading :is(.entry, .gap > *)")).join(", ") }

fn tints(tab: BrowserTab) -> List<Text> {
  List.filled_by(3, line => rooms_drawn_with(tab, "tint.branch-{line}"))
}

test "the busiest page is open at first, with a branch for each gap" {
  tab = open_tab(porch)
  expect tab.texts(css(".reading header > *")) == ["Room B2", "4 visits, so 4 openings"]
  expect tab.texts(css(".reading .entry")) == ["2", "6", "12", "16"]
  expect tab.texts(css(".gap small")) == ["4 steps", "6 steps", "4 steps"]
  expect tab.texts(css(".gap b")) == ["2 rooms", "3 rooms", "2 rooms"]
  expect tab.count(css(".tint")) == 2
  expect tab.attribute(css(".tint.branch-0"), "data-room") == "A2"
  expect tab.attribute(css(".tint.branch-2"), "data-room") == "C2"
}

test "no size is given beside a blot or across one" {
  tab = open_tab(gallery)
  tab.click("Step 28, in C4")
  expect tab.texts(css(".gap b")) == ["size unknown", "size unknown"]
  expect tab.count(css(".tint")) == 0
}

test "a blotted step isn't given away by the page, the list of steps or the screen reader" {
  tab = open_tab(gallery)
  tab.click("Step 28, in C4")
  expect tab.texts(css(".reading .entry")) == ["28", "", "42"]
  expect tab.texts(css("#spoken"))[0].starts_with("C4: 28, a blot, 42;")
  expect tab.texts(css(".step.missing")).has("32")
}

test "the gate's room counts the gate among its openings" {
  tab = open_tab(porch)
  tab.click("Step 1, in B3")
  expect tab.texts(css(".reading header > *"))
    == ["Room B3", "2 visits, so 2 openings with the gate"]
}

test "a room with no page, and the list of steps, show what the thread has settled" {
  tab = open_tab(porch)
  expect tab.texts(css(".step small")).join(" ") == "B3 B2 A2 A2 B2 B2 C2 C2 B2 B3"
  expect tab.texts(css(".step.missing")).join(" ") == "4 7 8 9 10 11 14"
  click_room(tab, "A3")
  expect tab.is_visible("Room A3") and tab.is_visible("10 of 17 placed")

  drag_rooms(tab, "B2 A2 A3")
  expect heading(tab) == "Room A3, No page: from the thread" and read(tab) == "4 in pencil"
  expect tab.is_visible("Step 4, in A3") and tab.is_visible("11 of 17 placed")
  expect tab.texts(css("button.step:not(.signed) b")) == ["4"]
}

test "a room that was chosen in a large wing isn't carried to a small one" {
  tab = open_tab(gallery)
  tab.click("Step 33, in D4")
  choose_wing(tab, "Porch")
  expect tab.is_visible("Room B2")
}

test "a room with no page lays out the thread's steps in pencil, and tints their branches" {
  tab = open_tab(porch)
  right_click_edges(tab, "B1-B2 A1-B1 B1-C1")
  click_room(tab, "B1")
  expect heading(tab) == "Room B1, No page: from the thread"
  expect read(tab) == "7 in pencil, 2 steps, 1 room, 9 in pencil, 2 steps, 1 room, 11 in pencil"
  expect tints(tab) == ["A1", "C1", ""] and tab.count(css(".pencil")) == 3
  expect tab.count(css(".gap.branch-0 ~ .gap.branch-1")) == 1

  click_room(tab, "B2")
  expect tab.texts(css(".entry")) == ["2", "6", "12", "16"] and tab.count(css(".pencil")) == 0
}

test "one step stands alone, and a false mark's pencil is just like a true one's" {
  (name, door) = each(("A1", "A1-A2"), ("A3", "A2-A3"))
  tab = open_tab(porch)
  click_room(tab, name)
  expect heading(tab) == "Room {name}"
  expect tab.is_visible("This room has no page, but she came through it all the same.")

  right_click_edges(tab, "A2-B2 {door}")
  expect heading(tab) == "Room {name}, No page: from the thread"
  expect read(tab) == "4 in pencil" and tints(tab) == ["", "", ""]
}

test "only the rooms that are known to be in a penciled branch are tinted" {
  tab = open_tab(gallery)
  click_edges(tab, "B1-C1")
  right_click_edges(tab, "A1-B1 B1-B2")
  click_room(tab, "B1")
  expect read(tab) == "8 in pencil, 8 steps, 4 rooms, 16 in pencil"
  expect tints(tab) == ["A1 A2", "", ""]
}

test "a gap that may hide a visit has no size" {
  tab = open_tab(porch)
  right_click_edges(tab, "B1-B2")
  click_room(tab, "B1")

  // She's here at step 9 too, so no branch has two rooms.
  expect read(tab) == "7 in pencil, 4 steps, size unknown, 11 in pencil"
}

test "a gap's rooms are tinted only once it's known to be one branch" {
  tab = open_tab(gallery)
  right_click_edges(tab, "B1-B2")
  click_room(tab, "B1")
  expect read(tab) == "8 in pencil, 8 steps, size unknown, 16 in pencil"
  expect tints(tab) == ["", "", ""]

  click_edges(tab, "B1-C1")
  expect read(tab) == "8 in pencil, 8 steps, 4 rooms, 16 in pencil"
  expect tints(tab) == ["A1 A2", "", ""]
}

test "a settled blot shows its number in the panel, and stays a blot on the board" {
  tab = open_tab(gallery)
  click_room(tab, "C4")
  expect read(tab) == "28, blotted, size unknown, , blotted, size unknown, 42"

  right_click_edges(tab, "C3-C4 C3-D3 C4-D4")
  expect read(tab) == "28, 4 steps, 2 rooms, 32 in pencil, 10 steps, 5 rooms, 42"
  expect tints(tab) == ["C3 D3", "E2 D4", ""]
  expect heading(tab) == "Room C4, 3 visits, so 3 openings"
  expect page_in(tab, "C4") == "28 42" and tab.count(css(".leaf[data-room=C4] .blot")) == 1
}

test "pencil comes and goes with chalk, isn't saved, and counts as no hint" {
  set_time_limit(120s)
  tab = open_tab("/?day=2027-01-08&wing=palace")
  click_room(tab, "F4")
  tab.click("Suppose")
  right_click_edges(tab, "F4-F5")
  penciled = "51, 10 steps, 5 rooms, 61 in pencil"
  expect read(tab) == penciled and tints(tab) == ["F5 F6", "", ""]
  expect tab.texts(css("#spoken"))[0].starts_with("F4: 51, 61 in pencil;")

  tab.click("Drop")
  expect read(tab) == "51, blotted, size unknown, " and tints(tab) == ["", "", ""]
  expect tab.count(css(".reading .blot")) == 1
  expect tab.texts(css("#spoken"))[0].starts_with("F4: 51, a blot;")
  tab.click("Undo")
  expect read(tab) == penciled
  expect saved_text(tab)
    == `{"puzzles":{"2027-01-08 palace":{"marks":"`
      + ".".repeat(60)
      + `","chalk":"o43","suppositions_ended":1,"hints":0,"is_solved":false}}}`
}

test "a settled blot fits a small phone" {
  set_time_limit(120s)
  tab = open_tab(gallery)
  tab.resize(340, 800)
  right_click_edges(tab, "C3-C4 C3-D3 C4-D4")
  click_room(tab, "C4")
  expect tab.count(css(".pencil")) == 1 and not tab.overflows_horizontally(css("html"))
}

// Opens a labyrinth in which C2 has no page, and the thread puts four steps there.
fn open_at_a_crossing() -> BrowserTab {
  marks = "..o##o...oo.o.#.#oo.###.o.#o#o.oo#oo.#o#o#o.#o#.##o.#o#ooooo#.ooo..oo##.#o.#o#....o."
  tab = open_tab("/?day=2027-01-04&wing=labyrinth")
  put_save(tab, save_of(Work { marks }, puzzle: "2027-01-04 labyrinth"))
  tab.click("Step 40, in C2")
  tab
}

test "four penciled steps fit a small phone, and don't move what's below the panel" {
  set_time_limit(120s)
  (tab, panel) = (open_at_a_crossing(), css(".reading"))
  tab.resize(340, 800)
  expect tab.count(css(".pencil")) == 4 and tab.count(css(".gap:not(.unknown)")) == 3
  expect not tab.overflows_horizontally(css("html")) and not tab.overflows_horizontally(panel)

  height = tab.bounding_box(panel).height
  click_room(tab, "A1")
  expect tab.bounding_box(panel).height == height
}

test "a page of four lines with a blot fits a small phone" {
  set_time_limit(120s)
  tab = open_tab("/?day=2027-01-10&wing=labyrinth")
  tab.resize(340, 800)
  expect heading(tab) == "Room B5, 4 visits, so 4 openings" and tab.count(css(".gap.unknown")) == 2
  expect not tab.overflows_horizontally(css("html"))
}
