// The page as a whole: its addresses, its dates and how it fits a screen.
import test_tabs { css, open_blank_tab, open_tab, wait }
import ./playing {
  choose_wing, click_edges, flagged, gallery, page_in, porch, right_click_edges, solve_porch,
}

with test_tabs

test "the page opens on a blank courtyard with its pages laid out" {
  tab = open_tab("/")
  expect tab.count(css(".blank")) == 24 and tab.count(css(".wall")) == 0
  expect tab.count(css(".outer-wall")) == 15
  expect tab.count(css(".leaf")) == 6
}

test "each page is drawn in its own room, with its own steps" {
  tab = open_tab(porch)
  expect ["A2", "B2", "C2", "B3"].map(room => page_in(tab, room))
    == ["3 5", "2 6 12 16", "13 15", "1 17"]
  expect tab.count(css(".leaf")) == 4
  expect tab.attribute(css(".leaf[data-room=C2]"), "transform") == "translate(250 150)"
  expect tab.attribute(css(".gate"), "transform") == "translate(150 250)"
}

test "a blot hides its number" {
  tab = open_tab(gallery)
  expect page_in(tab, "C4") == "28 42" and tab.count(css(".leaf[data-room=C4] .blot")) == 1
}

test "choosing a wing and a morning changes the address, which reopens them" {
  tab = open_tab("/")
  expect tab.is_disabled("Next morning")
  choose_wing(tab, "Palace")
  tab.click("Previous morning")
  expect tab.address() == "/?day=2027-02-28&wing=palace"

  tab.reload()
  expect tab.is_visible("February 28, 2027") and tab.count(css(".blank")) == 60
  tab.click("Today")
  expect tab.is_visible("March 1, 2027") and tab.is_disabled("Today")
}

test "a garbled address opens today's courtyard" {
  tab = open_tab("/?day=2027-02-31&wing=attic")
  expect tab.is_visible("March 1, 2027") and tab.count(css(".blank")) == 24
}

test "the player's own midnight offers a new maze, and leaves the old one open" {
  tab = open_blank_tab()
  tab.set_time_zone("Pacific/Honolulu")
  tab.visit("/")
  expect tab.is_disabled("Next morning")
  wait(62m)
  expect tab.is_visible("February 28, 2027")
  tab.click("Next morning")
  expect tab.is_visible("March 1, 2027")
}

test "the page fits a small phone, before and after it's solved" {
  tab = open_tab(porch)
  tab.resize(340, 700)
  expect not tab.overflows_horizontally(css("html"))
  solve_porch(tab)
  expect tab.is_visible("Pause") and not tab.overflows_horizontally(css("html"))
}

test "a supposition in the labyrinth fits a small phone, and its buttons stay where they are" {
  set_time_limit(120s)
  (tab, buttons) = (open_tab("/?day=2027-01-08&wing=labyrinth"), css(".chalk-buttons button"))
  tab.resize(340, 800)
  click_edges(tab, "A1-B1")
  right_click_edges(tab, "A6-A7")
  places = tab.bounding_boxes(buttons)

  tab.click("Suppose")
  click_edges(tab, "C3-D3 A1-A2")
  right_click_edges(tab, "F2-F3")
  expect flagged(tab) == "A1" and not tab.overflows_horizontally(css("html"))
  expect ["wall", "opening", "chalk-wall", "chalk-open", "premise"].map(
    it => tab.count(css(".{it}"))
  ) == [1, 2, 2, 1, 1]
  expect tab.bounding_boxes(buttons) == places
}

test "on a phone, Today doesn't appear under the finger that went back a morning" {
  tab = open_tab("/")
  tab.resize(390, 800)
  pressed = tab.bounding_box("Previous morning")
  tab.click("Previous morning")
  expect not tab.bounding_box("Today").overlaps(pressed)
}

test "the arrows stay where they are from one morning to the next, in any window" {
  set_time_limit(120s)
  arrows = css(".mornings .icon")

  // These go from today, and from a short date to a long one.
  tab = open_tab(each("/?wing=porch", "/?day=2026-10-01&wing=porch"))
  for width in [340, 390, 600, 768, 900, 1280] {
    tab.resize(width, 800)
    places = tab.bounding_boxes(arrows)
    tab.click("Previous morning")
    expect (width, tab.bounding_boxes(arrows)) == (width, places)
    tab.click("Next morning")
  }
}

test "random clicks, keys and reloads never break the page" {
  set_time_limit(480s)
  tab = open_tab(porch)
  tab.run_random_steps(80)
  expect tab.count(css("#board, #replay")) == 1
}

test "the first and last dates open, and can't be stepped past" {
  expect open_tab("/?day=0000-01-01&wing=porch").is_disabled("Previous morning")
  expect open_tab("/?day=9999-12-31&wing=porch").is_disabled("Next morning")
}
