// What's saved, and how old saves are read. The notice of a damaged one is in unread.tests.
import test_tabs { css, open_tab }
import ../logic/puzzle { Wing }
import ../playing {
  click_edges, click_start_over, courtyard, drawn, marks, porch, press_keys, said, solve_porch,
}
import ../storing { put_save, save_of, saved_text, saved_work }
import ./save_format { Work }

with test_tabs

test "this release's save has exactly this text, and all of it is read back" {
  text = `{"puzzles":{"2027-01-08 porch":{"marks":"...#........","chalk":"#7",`
    + `"suppositions_ended":1,"hints":1,"hinted_marks":"...#........","is_solved":false}}}`
  tab = open_tab(porch)
  press_keys(tab, "w h c x c d")
  expect saved_text(tab) == text

  tab.reload()
  press_keys(tab, "x h")
  expect said(tab).ends_with("Your mark between B1 and B2 is a mistake. Everything else is right.")
  tab.click("Rub it out")
  solve_porch(tab)
  expect said(tab).contains("You mapped the Porch with 1 hint.")
}

test "marks of the wrong length open blank, with no notice, and keep their count of hints" {
  tab = open_tab(porch)
  put_save(tab, `{"puzzles":{"2027-01-08 porch":{"marks":"#.","hints":2}}}`)
  tab.reload()
  expect marks(tab) == "" and not tab.has_text(css("body"), "I couldn’t read your saved marks")
  solve_porch(tab)
  expect said(tab).contains("You mapped the Porch with 2 hints.")
}

// This is the one area that Stet puts back after a crash, which test/crash.py tries for real.
test "marks and hints are saved where they outlast a killed browser" {
  tab = open_tab(porch)
  press_keys(tab, "w h")
  expect saved_text(tab)
    == save_of(Work { marks: "...#........", hints: 1, hinted_marks: "...#........" })
}

test "marks that can't be saved outlast a hint and an Undo, and are saved once there's room" {
  tab = open_tab(porch)
  tab.press("w")
  tab.set_storage_full(true)
  press_keys(tab, "a d h ctrl+z")
  expect drawn(tab, "wall") == "B1-B2 A2-B2"

  tab.set_storage_full(false)
  tab.press("s")
  expect saved_text(tab)
    == save_of(Work { marks: "...#.#..#...", hints: 1, hinted_marks: "...#.#.#...." })
}

test "the game goes on when what's saved is garbled, or nothing can be saved" {
  tab = open_tab(porch)
  put_save(tab, "moo", area: :local)
  put_save(tab, "moo")
  tab.reload()
  tab.set_storage_full(true)
  click_edges(tab, "A1-A2 C1-C2")
  expect drawn(tab, "wall") == "A1-A2 C1-C2"
}

test "play carries on from what the first version saved, even after another puzzle is played" {
  (key, marks, hints) = each(("w", ".#.##.......", 3), ("h", ".#..#.......", 4))
  tab = open_tab(courtyard)
  put_save(tab, save_of(Work { marks: ".#..#.......", hints: 3 }), area: :local)
  tab.press("h")
  tab.visit(porch)
  tab.press(key)
  hinted_marks: Text? = if key == "h" { marks } else { none }
  expect saved_work(tab) == Work { marks, hints: u32(hints), hinted_marks }

  // The old marks don't come back once they're rubbed out.
  click_start_over(tab)
  tab.reload()
  expect drawn(tab, "wall") == ""
}

// These were recorded from the page as it was first published, as logic/published.tests explains.
// That file runs as native code, and this test checks the JavaScript that players get.
table published_numbers(which: Wing) -> Str {
  :porch     => "3 5 2 6 12 16 13 15 1 17"
  :courtyard => "13 15 22 24 7 9 29 21 25 1 5 31 20 26"
  :gallery   => "9 15 10 14 7 17 25 18 20 24 36 38 28 42 33 41 2 4 44 1 45 49"
  :palace    => "26 32 25 33 35 43 11 13 38 7 9 17 48 62 51 5 19 65 67 52 60 53"
  :labyrinth => "7 29 9 75 14 20 12 22 74 5 39 47 3 53 55 43 81 52 58 51 95 60 94 88 92"
}

table published_marks(which: Wing) -> Str {
  :porch     => "o#oo#ooooo##"
  :courtyard => "o#o##oo#o#o#oo#ooo#ooo#o"
  :gallery   => "oo#o#o#oo#oooo###o#o#ooo##o##ooo#o##oooo"
  :palace    => "ooo#o#ooo#o#ooo###oo#o##oo###o#o#o##oooo#o#oo#ooo####oooo#oo"
  :labyrinth => "ooooo#o##oooo#o##ooo####o##oo#o###o#o#o#oooo#o##oooo#o#ooo#####o##o#ooo##oo##ooooooo"
}

test "an address and marks from the first morning still open and solve the same puzzle" {
  set_time_limit(120s)
  which = each(Wing.all)
  tab = open_tab("/?day=2027-01-08&wing={which.name}")
  expect tab.texts(css(".leaf text")).join(" ") == published_numbers(which)

  saved = `{"puzzles":{"2027-01-08 WING":{"marks":"MARKS","hints":2,"is_solved":true}}}`
  put_save(
    tab,
    saved.replace("WING", which.name).replace("MARKS", published_marks(which)),
    area: :local,
  )
  tab.reload()
  expect tab.has_text(css(".speech"), "You mapped the {which.title} with 2 hints.")
}
