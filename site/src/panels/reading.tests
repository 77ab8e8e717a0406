import test_tabs { css, open_tab }
import ../playing { choose_wing, click_at, drag_through, porch }

with test_tabs

test "the busiest page is open at first, with a branch for each gap" {
  tab = open_tab(porch)
  expect tab.texts(css(".reading header > *")) == ["Room B2", "4 visits, so 4 openings"]
  expect tab.texts(css(".reading .entry")) == ["2", "6", "12", "16"]
  expect tab.texts(css(".gap small")) == ["4 steps", "6 steps", "4 steps"]
  expect tab.texts(css(".gap b")) == ["2 rooms", "3 rooms", "2 rooms"]
  expect tab.count(css(".tint")) == 2
  expect tab.attribute(css(".tint.branch-0"), "data-room") == "A2"
  expect tab.attribute(css(".tint.branch-2"), "data-room") == "C2"
}

test "no size is given beside a blot or across one" {
  tab = open_tab("/?day=2027-01-08&wing=gallery")
  tab.click("Step 28, in C4")
  expect tab.texts(css(".gap b")) == ["size unknown", "size unknown"]
  expect tab.count(css(".tint")) == 0
}

test "a blotted step isn't given away by the page, the list of steps or the screen reader" {
  tab = open_tab("/?day=2027-01-08&wing=gallery")
  tab.click("Step 28, in C4")
  expect tab.texts(css(".reading .entry")) == ["28", "", "42"]
  expect tab.texts(css("#spoken"))[0].starts_with("C4: 28, a blot, 42;")
  expect tab.texts(css(".step.missing")).has("32")
}

test "the gate's room counts the gate among its openings" {
  tab = open_tab(porch)
  tab.click("Step 1, in B3")
  expect tab.texts(css(".reading header > *"))
    == ["Room B3", "2 visits, so 2 openings with the gate"]
}

test "a room with no page, and the list of steps, show what the thread has settled" {
  tab = open_tab(porch)
  expect tab.texts(css(".step small")).join(" ") == "B3 B2 A2 A2 B2 B2 C2 C2 B2 B3"
  expect tab.texts(css(".step.missing")).join(" ") == "4 7 8 9 10 11 14"
  click_at(tab, 50.0, 250.0)
  expect tab.is_visible("Room A3") and tab.is_visible("10 of 17 placed")

  drag_through(tab, [(150.0, 150.0), (50.0, 150.0), (50.0, 250.0)])
  expect tab.is_visible("This room has no page, but the thread puts her here at step 4.")
  expect tab.is_visible("Step 4, in A3") and tab.is_visible("11 of 17 placed")
  expect tab.texts(css("button.step:not(.signed) b")) == ["4"]
}

test "a room that was chosen in a large wing isn't carried to a small one" {
  tab = open_tab("/?day=2027-01-08&wing=gallery")
  tab.click("Step 33, in D4")
  choose_wing(tab, "Porch")
  expect tab.is_visible("Room B2")
}
