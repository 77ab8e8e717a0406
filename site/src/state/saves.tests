// What's saved, and how it's read back.
import test_tabs { css, open_tab }
import ../playing { marks, porch, press_keys, said, solve_porch }
import ../storing { put_save, saved_text }

with test_tabs

test "this release's save has exactly this text, and all of it is read back" {
  text = `{"puzzles":{"2027-01-08 porch":{"marks":"...#........","chalk":"#7",`
    + `"suppositions_ended":1,"hints":1,"hinted_marks":"...#........","is_solved":false}}}`
  tab = open_tab(porch)
  press_keys(tab, "w h c x c d")
  expect saved_text(tab) == text

  tab.reload()
  press_keys(tab, "x h")
  expect said(tab).ends_with("Your mark between B1 and B2 is a mistake. Everything else is right.")
  tab.click("Rub it out")
  solve_porch(tab)
  expect said(tab).contains("You mapped the Porch with 1 hint.")
}

test "marks of the wrong length open blank, with no notice, and keep their count of hints" {
  tab = open_tab(porch)
  put_save(tab, `{"puzzles":{"2027-01-08 porch":{"marks":"#.","hints":2}}}`)
  tab.reload()
  expect marks(tab) == "" and not tab.has_text(css("body"), "I couldn’t read your saved marks")
  solve_porch(tab)
  expect said(tab).contains("You mapped the Porch with 2 hints.")
}
