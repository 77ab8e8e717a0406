import test_tabs { css, open_tab }
import ../playing { drawn, hold_key, porch, press_keys }

with test_tabs

test "the keys move within the maze, mark a room's sides, and are read out" {
  tab = open_tab(porch)
  tab.focus(css("#board"))
  press_keys(tab, "left left w d d a")
  expect (drawn(tab, "wall"), drawn(tab, "opening")) == ("A1-A2", "A2-B2")
  expect tab.texts(css("#spoken"))
    == ["A2: 3, 5; north is a wall, east is an opening, south is unmarked, west is a wall."]

  press_keys(tab, "up right s right down a")
  expect drawn(tab, "wall") == "A1-A2 B1-B2 B2-C2"
}

test "the keys ask for a hint, follow it, undo it and redo it" {
  tab = open_tab(porch)
  press_keys(tab, "h h ctrl+z")
  expect drawn(tab, "opening") == ""
  tab.press("ctrl+shift+z")
  expect drawn(tab, "opening") == "B1-B2 A2-B2 B2-C2 B2-B3"
}

test "a held key marks once, or asks for one hint" {
  tab = open_tab(porch)
  hold_key(tab, "w")
  hold_key(tab, "h")
  expect drawn(tab, "wall") == "B1-B2" and tab.is_visible("Rub it out")
}

test "chalk and the premise are read out" {
  tab = open_tab(porch)
  press_keys(tab, "s s c d d a a")
  expect tab.texts(css("#spoken")) == [
    "B2: 2, 6, 12, 16; north is unmarked, east is an opening in chalk (the premise), "
      + "south is an opening, west is an opening in chalk.",
  ]
}

test "a room with no page is read out with its pencil" {
  tab = open_tab(porch)
  tab.focus(css("#board"))
  tab.press("up")
  expect tab.texts(css("#spoken"))[0].starts_with("B1: no page; north is a wall")
  press_keys(tab, "s s a a")
  expect tab.texts(css("#spoken"))[0]
    .starts_with("B1: no page, 7 in pencil, 9 in pencil, 11 in pencil; north is a wall")
}
