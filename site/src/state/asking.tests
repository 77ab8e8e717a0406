// Which hint shows, and which are counted, whatever the player has done in between.
import random
import test_tabs { BrowserTab, css, open_tab }
import ../playing {
  choose_wing, click_edges, click_start_over, courtyard, gallery, marks, porch, press_keys, said,
  solve_porch,
}
import ../storing { put_missed_save, put_save, save_of, saved_puzzles, saved_work }
import ./save_format { Work }

with test_tabs

// A blank plan has no marks, whether or not it has been played.
fn marks_and_count(tab: BrowserTab, wing: Str) -> (Text, Int) {
  work = saved_work(tab, puzzle: "2027-01-08 {wing}") else Work {}
  (if work.marks.replace(".", "").is_empty() { "" } else { work.marks }, Int(work.hints))
}

test "a hint lapses when another mark changes, or the puzzle does" {
  tab = open_tab(porch)
  tab.click("Ask for a hint")
  click_edges(tab, "A1-A2")
  tab.click("Ask for a hint")
  choose_wing(tab, "Gallery")
  expect tab.count(css(".proposal")) == 0
}

test "a hint isn't carried to another morning, even one with the same gate" {
  tab = open_tab("/?day=2027-01-06&wing=porch")
  gate = tab.attribute(css(".gate"), "transform")
  tab.click("Ask for a hint")
  expect tab.count(css(".proposal")) > 0
  tab.click("Previous morning")
  expect tab.attribute(css(".gate"), "transform") == gate and tab.count(css(".proposal")) == 0
}

test "no hint is seen, followed, asked for or counted during a supposition" {
  tab = open_tab(porch)
  press_keys(tab, "h")
  expect tab.count(css(".proposal")) == 4
  press_keys(tab, "c h h w h")
  expect tab.count(css(".proposal, .dimmed")) == 0 and tab.is_disabled("Ask for a hint")
  expect marks(tab) == "chalk-wall B1-B2; premise B1-B2"

  press_keys(tab, "x")
  expect tab.is_visible("Mark 4 openings")
  solve_porch(tab)
  expect said(tab).contains("You mapped the Porch with 1 hint.")
}

test "Undo and Redo bring back each of two lapsed hints, uncounted" {
  tab = open_tab(gallery)
  press_keys(tab, "h h h ctrl+z")
  expect tab.count(css(".wall, .opening")) == 0
  expect tab.is_visible("Mark 2 openings") and said(tab).contains("A1")
  expect saved_work(tab, puzzle: "2027-01-08 gallery")?.hints == 2

  tab.press("ctrl+shift+z")
  expect tab.is_visible("Mark 3 openings") and said(tab).contains("B5")
  expect saved_work(tab, puzzle: "2027-01-08 gallery")?.hints == 2
}

test "of two hints that could show, the newer does" {
  tab = open_tab(porch)
  press_keys(tab, "w h")
  expect tab.is_visible("Rub it out")
  press_keys(tab, "ctrl+z h ctrl+shift+z")
  expect tab.is_visible("Mark 4 openings") and marks_and_count(tab, "porch") == ("...#........", 2)
}

test "the minotaur counts the hints, even through a reload, and leads on to the next wing" {
  tab = open_tab(porch)
  tab.click("Ask for a hint")
  tab.click("Mark 4 openings")
  tab.click("Ask for a hint")
  tab.reload()
  solve_porch(tab)
  expect said(tab).starts_with("Just as I built it!: You mapped the Porch with 2 hints.")
  tab.click("On to the Courtyard")
  expect tab.count(css(".blank")) == 24
}

test "starting over doesn't reset the count of hints" {
  tab = open_tab(porch)
  tab.click("Ask for a hint")
  tab.click("Mark 4 openings")
  click_start_over(tab)
  solve_porch(tab)
  expect said(tab).contains("You mapped the Porch with 1 hint.")
}

test "asking again for the last hint is free after a reload, or a look at another wing" {
  set_time_limit(120s)
  (keys, count) = each(("h", "1 hint"), ("h h", "2 hints"))
  tab = open_tab(porch)
  press_keys(tab, keys)
  if each(true, false) {
    tab.reload()
  } else {
    for title in ["Gallery", "Porch"] { choose_wing(tab, title) }
  }

  expect tab.is_visible("Ask for a hint")
  tab.press("h")
  expect tab.count(css(".proposal")) > 0
  solve_porch(tab)
  expect said(tab).contains("You mapped the Porch with {count}.")
}

test "each puzzle has its own last counted hint" {
  tab = open_tab(porch)
  for _ in 0..2 {
    for label in ["Previous morning", "Next morning"] {
      tab.press("h")
      tab.click(label)
    }
  }

  expect saved_puzzles(tab).map((name, work) => (name, work.hints))
    == [("2027-01-08 porch", 1), ("2027-01-07 porch", 1)]
}

test "a hint that returns with a save that the tab missed isn't counted again" {
  tab = open_tab(porch)
  press_keys(tab, "h h h h")
  work = saved_work(tab) else panic("nothing was saved")
  put_missed_save(tab, save_of(Work { ..work, marks: "............" }))
  tab.press("h")
  expect tab.is_visible("Mark 4 openings") and marks_and_count(tab, "porch") == ("", 2)
}

test "a count from an earlier release stays, and the next hint adds to it" {
  tab = open_tab(porch)
  put_save(tab, `{"puzzles":{"2027-01-08 porch":{"marks":"","hints":3}}}`)
  tab.reload()
  expect marks_and_count(tab, "porch") == ("", 3)
  tab.press("h")
  expect marks_and_count(tab, "porch") == ("", 4)
}

data Seen { marks: Text, words: Text }

const moves: List<Text> = [
  "h", "h", "h", "h", "h", "w", "a", "ctrl+z", "ctrl+z", "ctrl+z", "ctrl+z", "ctrl+shift+z",
  "c s x", "reload", "look away",
]

test "a hint returns with its marks, and asking is counted unless it repeats the last counted" {
  set_time_limit(240s)
  var rng = random.new(each(0..8))
  var seen = List<Seen>(), count = 0
  var last_counted: Text? = none
  tab = open_tab(courtyard)
  for _ in 0..50 {
    move = moves[rng.below(moves.size)]
    is_asking = move == "h" and tab.is_visible("Ask for a hint") and tab.is_disabled("Drop")
    match move {
      "reload" => tab.reload()
      "look away" => for title in ["Porch", "Courtyard"] { choose_wing(tab, title) }
      else => press_keys(tab, move)
    }

    (marks, saved_count) = marks_and_count(tab, "courtyard")
    if move is "reload" | "look away" { seen.clear() }
    if is_asking {
      seen.push(Seen { marks, words: said(tab) })
      if last_counted != marks { count += 1 }
      last_counted = marks
    }

    expect saved_count == count
    if seen.is_empty() or tab.is_enabled("Drop") {
      expect tab.count(css(".proposal")) == 0
    } else if seen.find_last_where(it => it.marks == marks) is some(at) {
      // Only a newer hint may show in its place.
      expect seen[at..].map(it => it.words).has(said(tab)) and not tab.is_visible("Ask for a hint")
    }
  }
}
