import test_tabs { css, open_tab }
import ../playing {
  choose_wing, click_edges, click_start_over, courtyard, drawn, marks, porch, press_keys,
  run_command, said, solve_porch,
}
import ../storing { put_missed_save, put_save, save_of, saved_text, saved_work }
import ./save_format { Work }

with test_tabs

test "each puzzle keeps its own marks, through a reload, and Undo doesn't cross between them" {
  tab = open_tab(porch)
  click_edges(tab, "A1-A2")
  tab.click("Previous morning")
  expect drawn(tab, "wall") == "" and tab.is_disabled("Undo")
  click_edges(tab, "A1-B1")
  tab.click("Next morning")
  choose_wing(tab, "Gallery")
  expect tab.count(css(".wall")) == 0
  choose_wing(tab, "Porch")
  tab.reload()
  expect drawn(tab, "wall") == "A1-A2"
  tab.click("Previous morning")
  expect drawn(tab, "wall") == "A1-B1"
}

test "a solved wing is ticked for that morning alone" {
  tab = open_tab(porch)
  solve_porch(tab)
  choose_wing(tab, "Courtyard")
  expect tab.texts(css("[role=tab] small")) == ["✓ solved", "4×4", "5×5", "6×6", "7×7"]
  tab.click("Next morning")
  expect tab.count(css("small.solved")) == 0
}

test "a wing loses its tick when the win is undone, and a full but wrong plan gets none" {
  tab = open_tab(porch)
  solve_porch(tab)
  expect tab.count(css("small.solved")) == 1
  tab.click("Undo")
  expect tab.count(css("small.solved")) == 0
  click_edges(tab, "B1-C1")
  expect tab.count(css(".wall")) == 4 and tab.count(css("small.solved, #replay")) == 0
}

test "starting over takes back a win, and Undo restores it" {
  tab = open_tab(porch)
  solve_porch(tab)
  click_start_over(tab)
  expect marks(tab) == "" and tab.count(css("small.solved")) == 0
  expect said(tab).starts_with("Welcome. I rebuilt at dawn.")

  tab.click("Undo")
  expect tab.texts(css("[role=tab] small"))[0] == "✓ solved"
  expect said(tab).contains("You mapped the Porch without a single hint.")
  expect tab.texts(css(".position")) == ["Step 1, B3"]
}

test "two tabs add to one plan, and neither can undo the other's work" {
  (first, second) = (open_tab(porch), open_tab(porch))
  click_edges(first, "A1-A2")
  click_edges(second, "C1-C2")
  expect first.is_disabled("Undo")
  click_edges(first, "A3-B3")
  expect drawn(first, "wall") == "A1-A2 C1-C2 A3-B3"
    and drawn(second, "wall") == "A1-A2 C1-C2 A3-B3"
}

test "starting over can still be undone after a hint for another puzzle in another tab" {
  (tab, other) = (open_tab(porch), open_tab(courtyard))
  tab.press("w")
  click_start_over(tab)
  other.press("h")
  tab.press("ctrl+z")
  expect drawn(tab, "wall") == "B1-B2"
}

test "another tab ends Undo and Redo just when it changes this puzzle's marks" {
  set_time_limit(120s)
  tab = open_tab(porch)
  press_keys(tab, "w a ctrl+z")

  other = open_tab(each(porch, "/?day=2027-01-07&wing=porch", courtyard))
  press_keys(other, each("h", "h h", "s d", "s d ctrl+z ctrl+z"))
  is_changed = (drawn(tab, "wall"), drawn(tab, "opening")) != ("B1-B2", "")
  expect (tab.is_disabled("Undo"), tab.is_disabled("Redo")) == (is_changed, is_changed)

  // Nor do the keys reach back past that change, even after a new mark.
  walls = drawn(tab, "wall")
  press_keys(tab, "ctrl+shift+z ctrl+z d ctrl+z ctrl+z")
  expect drawn(tab, "wall") == if is_changed { walls } else { "" }
}

test "a hint in a tab that missed another's save doesn't wipe its marks" {
  tab = open_tab(porch)
  put_missed_save(tab, save_of(Work { marks: ".#..#.......", hints: 3 }))
  tab.press("h")
  tab.reload()
  expect drawn(tab, "wall") == "A1-A2 C1-C2"
}

test "whatever is done in a tab that missed a save changes only what the player meant to" {
  (command, marks, hints) = each(
    ("d", ".#.##..#....", 3),
    ("d ctrl+z ctrl+z", ".#.##..#....", 3),
    ("h", ".#.##.......", 4),
    ("h h", ".#..#.......", 4),
    ("ctrl+z", ".#..#.......", 3),
    ("ctrl+shift+z", ".#.###......", 3),
    ("Start over", ".#..#.......", 3),
  )

  // This tab knows of one wall, and the other has added two more.
  tab = open_tab(porch)
  press_keys(tab, "w a ctrl+z")
  expect saved_text(tab) == save_of(Work { marks: "...#........" })
  put_missed_save(tab, save_of(Work { marks: ".#.##.......", hints: 3 }))

  run_command(tab, command)
  hinted_marks: Text? = if hints == 4 { ".#.##......." } else { none }
  expect saved_text(tab) == save_of(Work { marks, hints: u32(hints), hinted_marks })
}

// This is the one area that Stet puts back after a crash, which test/crash.py tries for real.
test "marks and hints are saved where they outlast a killed browser" {
  tab = open_tab(porch)
  press_keys(tab, "w h")
  expect saved_text(tab)
    == save_of(Work { marks: "...#........", hints: 1, hinted_marks: "...#........" })
}

test "play carries on from what the first version saved, even after another puzzle is played" {
  (key, marks, hints) = each(("w", ".#.##.......", 3), ("h", ".#..#.......", 4))
  tab = open_tab(courtyard)
  put_save(tab, save_of(Work { marks: ".#..#.......", hints: 3 }), area: :local)
  tab.press("h")
  tab.visit(porch)
  tab.press(key)
  hinted_marks: Text? = if key == "h" { marks } else { none }
  expect saved_work(tab) == Work { marks, hints: u32(hints), hinted_marks }

  // The old marks don't come back once they're rubbed out.
  click_start_over(tab)
  tab.reload()
  expect drawn(tab, "wall") == ""
}

test "the game goes on when what's saved is garbled, or nothing can be saved" {
  tab = open_tab(porch)
  put_save(tab, "moo", area: :local)
  put_save(tab, "moo")
  tab.reload()
  tab.set_storage_full(true)
  click_edges(tab, "A1-A2 C1-C2")
  expect drawn(tab, "wall") == "A1-A2 C1-C2"
}

test "marks that can't be saved outlast a hint and an Undo, and are saved once there's room" {
  tab = open_tab(porch)
  tab.press("w")
  tab.set_storage_full(true)
  press_keys(tab, "a d h ctrl+z")
  expect drawn(tab, "wall") == "B1-B2 A2-B2"

  tab.set_storage_full(false)
  tab.press("s")
  expect saved_text(tab)
    == save_of(Work { marks: "...#.#..#...", hints: 1, hinted_marks: "...#.#.#...." })
}

// These were recorded from the page as it was first published, as logic/published.tests explains.
// That file runs as native code, and this test checks the JavaScript that players get.
table published_numbers(which: Wing) -> Str {
  :porch     => "3 5 2 6 12 16 13 15 1 17"
  :courtyard => "13 15 22 24 7 9 29 21 25 1 5 31 20 26"
  :gallery   => "9 15 10 14 7 17 25 18 20 24 36 38 28 42 33 41 2 4 44 1 45 49"
  :palace    => "26 32 25 33 35 43 11 13 38 7 9 17 48 62 51 5 19 65 67 52 60 53"
  :labyrinth => "7 29 9 75 14 20 12 22 74 5 39 47 3 53 55 43 81 52 58 51 95 60 94 88 92"
}

table published_marks(which: Wing) -> Str {
  :porch     => "o#oo#ooooo##"
  :courtyard => "o#o##oo#o#o#oo#ooo#ooo#o"
  :gallery   => "oo#o#o#oo#oooo###o#o#ooo##o##ooo#o##oooo"
  :palace    => "ooo#o#ooo#o#ooo###oo#o##oo###o#o#o##oooo#o#oo#ooo####oooo#oo"
  :labyrinth => "ooooo#o##oooo#o##ooo####o##oo#o###o#o#o#oooo#o##oooo#o#ooo#####o##o#ooo##oo##ooooooo"
}

test "an address and marks from the first morning still open and solve the same puzzle" {
  set_time_limit(120s)
  which = each(Wing.all)
  tab = open_tab("/?day=2027-01-08&wing={which.name}")
  expect tab.texts(css(".leaf text")).join(" ") == published_numbers(which)

  saved = `{"puzzles":{"2027-01-08 WING":{"marks":"MARKS","hints":2,"is_solved":true}}}`
  put_save(
    tab,
    saved.replace("WING", which.name).replace("MARKS", published_marks(which)),
    area: :local,
  )
  tab.reload()
  expect tab.has_text(css(".speech"), "You mapped the {which.title} with 2 hints.")
}
