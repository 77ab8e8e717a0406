// What the player is told of a save that can't be read.
import test_tabs { BrowserTab, TabStorageArea, css, open_tab, wait }
import ../playing { choose_wing, click_edges, marks, porch, solve_porch }
import ../storing { put_save, saved_text, set_aside_text }

with test_tabs

const notice = "I couldn’t read your saved marks, so you’re starting afresh."

// It has to be where a screen reader will announce it.
fn is_told(tab: BrowserTab) -> Bool {
  tab.has_text(css("[role=alert], [role=status], [aria-live]"), notice)
}

test "a save that's cut short gets a notice, until the next save sets it aside" {
  set_time_limit(120s)
  tab = open_tab(porch)
  expect not is_told(tab)
  solve_porch(tab)
  cut = (saved_text(tab) else "").first_bytes(40)
  put_save(tab, cut)
  tab.resize(340, 700)
  tab.reload()
  wait(1m)
  expect marks(tab) == "" and is_told(tab) and not tab.overflows_horizontally(css("html"))

  // The board mustn't move between a first click and a second.
  place = tab.bounding_box(css("#board"))
  click_edges(tab, "A1-B1")
  expect not is_told(tab) and tab.bounding_box(css("#board")) == place
  expect set_aside_text(tab) == cut
  tab.reload()
  expect marks(tab) == "wall A1-B1" and not is_told(tab)
}

const readable = `{"puzzles":{"2027-01-08 porch":{"marks":"#...........","hints":1}}}`

test "any save that can't be read gets the notice, and any new save ends it" {
  set_time_limit(120s)
  damaged = each(
    "",
    "moo",
    readable.first_bytes(readable.size - 1),
    readable + "x",
    readable.replace(`"hints":1`, `"hints":-1`),
    `{"puzzles":[]}`,
  )

  // The page's first version saved in :local.
  area: TabStorageArea = each(:unsent, :local)
  tab = open_tab(porch)
  put_save(tab, damaged, area: area)
  tab.reload()
  choose_wing(tab, "Courtyard")
  tab.press("x")
  expect is_told(tab) and saved_text(tab, area: area) == damaged

  tab.press(each("w", "h", "c"))
  expect not is_told(tab)
  tab.reload()
  expect not is_told(tab)
  expect damaged == if area == :local { saved_text(tab, area: area) } else { set_aside_text(tab) }
}

test "a save that can be read gets no notice, whichever release wrote it" {
  tab = open_tab(porch)
  put_save(tab, readable, area: each(:unsent, :local))
  tab.reload()
  expect marks(tab) == "wall A1-B1" and not is_told(tab)
}

test "each open tab is told of the damage, until one of them saves" {
  (first, second) = (open_tab(porch), open_tab(porch))
  first.press("w")
  put_save(first, "moo")
  expect is_told(first) and is_told(second)
  second.press("w")
  expect not is_told(first) and not is_told(second)
}

test "the notice stays while nothing can be saved in the damaged save's place" {
  tab = open_tab(porch)
  put_save(tab, "moo")
  tab.reload()
  tab.set_storage_full(true)
  tab.press("w")
  expect marks(tab) == "wall B1-B2" and is_told(tab)
  tab.set_storage_full(false)
  tab.press("a")
  expect not is_told(tab) and set_aside_text(tab) == "moo"
}

test "OK dismisses the notice until the next reload, and leaves the damaged save where it is" {
  tab = open_tab(porch)
  put_save(tab, "moo")
  tab.reload()
  expect is_told(tab)
  tab.click("OK")
  expect not is_told(tab)
  choose_wing(tab, "Gallery")
  expect not is_told(tab)

  tab.reload()
  expect is_told(tab) and saved_text(tab) == "moo"
  expect set_aside_text(tab) is none
}
