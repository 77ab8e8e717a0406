// Two tabs at once: first ones that hear each other's saves, and then ones that miss a save.
import test_tabs { BrowserTab, open_tab }
import ../playing {
  click_edges, click_start_over, courtyard, drawn, enabled_chalk_buttons, hold_key, marks, porch,
  press_keys, right_click_edges, run_command, said,
}
import ../storing { put_missed_save, save_of, saved_text, saved_work }
import ./save_format { Work }

with test_tabs

test "two tabs add to one plan, and neither can undo the other's work" {
  (first, second) = (open_tab(porch), open_tab(porch))
  click_edges(first, "A1-A2")
  click_edges(second, "C1-C2")
  expect first.is_disabled("Undo")
  click_edges(first, "A3-B3")
  expect drawn(first, "wall") == "A1-A2 C1-C2 A3-B3"
    and drawn(second, "wall") == "A1-A2 C1-C2 A3-B3"
}

test "starting over can still be undone after a hint for another puzzle in another tab" {
  (tab, other) = (open_tab(porch), open_tab(courtyard))
  tab.press("w")
  click_start_over(tab)
  other.press("h")
  tab.press("ctrl+z")
  expect drawn(tab, "wall") == "B1-B2"
}

test "another tab ends Undo and Redo just when it changes this puzzle's marks" {
  set_time_limit(120s)
  tab = open_tab(porch)
  press_keys(tab, "w a ctrl+z")

  other = open_tab(each(porch, "/?day=2027-01-07&wing=porch", courtyard))
  press_keys(other, each("h", "h h", "s d", "s d ctrl+z ctrl+z"))
  is_changed = (drawn(tab, "wall"), drawn(tab, "opening")) != ("B1-B2", "")
  expect (tab.is_disabled("Undo"), tab.is_disabled("Redo")) == (is_changed, is_changed)

  // Nor do the keys reach back past that change, even after a new mark.
  walls = drawn(tab, "wall")
  press_keys(tab, "ctrl+shift+z ctrl+z d ctrl+z ctrl+z")
  expect drawn(tab, "wall") == if is_changed { walls } else { "" }
}

test "two tabs show one supposition, and either can add to it or end it" {
  (first, second) = (open_tab(porch), open_tab(porch))
  first.press("c")
  expect enabled_chalk_buttons(second) == "Drop" and first.is_enabled("Undo")
  second.press("d")
  first.press("w")
  expect marks(second) == "chalk-wall B1-B2 B2-C2; premise B2-C2"
  second.press("o")
  expect marks(first) == "open B2-C2" and first.is_disabled("Undo")
}

test "a hint in a tab that missed another's save doesn't wipe its marks" {
  tab = open_tab(porch)
  put_missed_save(tab, save_of(Work { marks: ".#..#.......", hints: 3 }))
  tab.press("h")
  tab.reload()
  expect drawn(tab, "wall") == "A1-A2 C1-C2"
}

test "whatever is done in a tab that missed a save changes only what the player meant to" {
  (command, marks, hints) = each(
    ("d", ".#.##..#....", 3),
    ("d ctrl+z ctrl+z", ".#.##..#....", 3),
    ("h", ".#.##.......", 4),
    ("h h", ".#..#.......", 4),
    ("ctrl+z", ".#..#.......", 3),
    ("ctrl+shift+z", ".#.###......", 3),
    ("Start over", ".#..#.......", 3),
  )

  // This tab knows of one wall, and the other has added two more.
  tab = open_tab(porch)
  press_keys(tab, "w a ctrl+z")
  expect saved_text(tab) == save_of(Work { marks: "...#........" })
  put_missed_save(tab, save_of(Work { marks: ".#.##.......", hints: 3 }))

  run_command(tab, command)
  hinted_marks: Text? = if hints == 4 { ".#.##......." } else { none }
  expect saved_text(tab) == save_of(Work { marks, hints: u32(hints), hinted_marks })
}

// These are in different browsers, so that `save_unheard` decides what each one misses.
fn deaf_tabs() -> (BrowserTab, BrowserTab) { (open_tab(porch), open_tab(porch, browser: "other")) }

fn save_unheard(from: BrowserTab, to: BrowserTab) {
  saved = saved_text(from) else panic("nothing was saved")
  put_missed_save(to, saved)
}

// The second tab shows what the first's `seen` keys did, and misses what its `missed` keys do.
fn tab_that_missed(seen: Str, missed: Str) -> BrowserTab {
  (first, second) = deaf_tabs()
  press_keys(first, seen)
  save_unheard(first, second)
  second.reload()
  press_keys(first, missed)
  save_unheard(first, second)
  second
}

test "ink from a tab that missed the supposition replaces its chalk, and outlasts its end" {
  set_time_limit(120s)
  (ending, left) = each(("Drop", "open B1-C1"), ("Keep", "wall A1-B1; open B1-C1"))
  (first, second) = deaf_tabs()
  first.click("Suppose")
  click_edges(first, "A1-B1 B1-C1")
  save_unheard(first, second)
  right_click_edges(second, "B1-C1")
  expect marks(second) == "open B1-C1; chalk-wall A1-B1; premise A1-B1"

  save_unheard(second, first)
  first.click(ending)
  save_unheard(first, second)
  for tab in [first, second] {
    tab.reload()
    expect marks(tab) == left and enabled_chalk_buttons(tab) == "Suppose"
  }
}

test "a tab that missed the supposition joins it, gets no hint, and doesn't wipe it" {
  set_time_limit(120s)
  (command, ink) = each(("c", "wall B1-B2; "), ("h", "wall B1-B2; "), ("Start over", ""))
  tab = tab_that_missed("w", "c d")
  run_command(tab, command)
  expect marks(tab) == "{ink}chalk-wall B2-C2; premise B2-C2"
  expect saved_work(tab)?.hints == 0
}

test "ink that wins from a tab that missed the supposition ends it" {
  set_time_limit(120s)
  (first, second) = deaf_tabs()
  click_edges(second, "A1-A2 C1-C2 A3-B3")
  save_unheard(second, first)
  press_keys(first, "c w")
  save_unheard(first, second)
  click_edges(second, "B3-C3")
  expect said(second).starts_with("Just as I built it!")
  expect saved_work(second) is some(work) and work.chalk is none
}

test "chalk from a tab that missed the end never becomes ink, even by way of a new supposition" {
  set_time_limit(240s)
  (missed, left) = each(("x", ""), ("x c w", "chalk-wall B1-B2; premise B1-B2"))
  tab = tab_that_missed("c w", missed)
  run_command(tab, each("d", "w", "k", "x", "o", "Start over"))
  expect marks(tab) == left
}

test "a tab that missed some chalk acts on the newest, but inks no opposite that it didn't show" {
  set_time_limit(240s)
  (missed, command, left) = each(
    ("d", "a", "wall B2-B3; chalk-wall B1-B2 A2-B2 B2-C2; premise B1-B2"),
    ("d", "k", "wall B1-B2 B2-C2 B2-B3"),
    ("d", "x", "wall B2-B3"),
    ("d", "o", "wall B2-B3; open B1-B2"),
    ("d", "Start over", ""),
    ("d w w", "o", "wall B2-B3; chalk-wall B2-C2; premise B2-C2"),
    ("w w", "k", "wall B2-B3"),
  )
  tab = tab_that_missed("s c w", missed)
  run_command(tab, command)
  expect marks(tab) == left
}

test "a held key doesn't go on to ink the opposite of a premise that has only just been shown" {
  tab = tab_that_missed("c w", "d w w")
  hold_key(tab, "o")
  expect marks(tab) == "chalk-wall B2-C2; premise B2-C2"
}

test "Undo and Redo in a tab that missed a save neither wipe chalk nor ink it" {
  set_time_limit(120s)
  (own, missed, command, left) = each(
    ("c", "w", "ctrl+z", "chalk-wall B1-B2; premise B1-B2"),
    ("c w k ctrl+z", "x", "ctrl+shift+z", ""),
    ("c w k", "c d", "ctrl+z", "wall B1-B2; chalk-wall B2-C2; premise B2-C2"),
  )
  (first, second) = deaf_tabs()
  press_keys(first, own)
  save_unheard(first, second)
  second.reload()
  press_keys(second, missed)
  save_unheard(second, first)
  first.press(command)
  expect marks(first) == left and first.is_disabled("Undo")
}
