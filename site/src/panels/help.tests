// How to play: its words, and its worked example.
import test_tabs { BrowserTab, css, open_tab }
import time { Date }
import ../logic/puzzle { Wing }
import ../playing { click_edges, drawn, porch, said, walls_of }
import ../rules/grid { Grid }

with test_tabs

const solved_example = ".help figure:last-child"

fn open_help(address: Str) -> BrowserTab {
  tab = open_tab(address)
  tab.click("How to play")
  tab
}

test "the rules show a worked example, and keys pressed there don't mark the maze" {
  tab = open_help(porch)
  steps =
    tab.texts(css("figure:last-child :is(.leaf, .penciled) text")).filter_map(it => it.to_int())
  expect steps.sorted() == List.filled_by(17, i => i + 1)
  expect tab.texts(css("figure:last-child [data-room=B2] text")) == ["7", "11"]
  expect tab.texts(css("figure:last-child :is([data-room=A1], [data-room=B1]) text"))
    == ["9", "8", "10"]
  tab.press("w")
  tab.click("Close")
  expect tab.count(css(".wall")) == 0
}

test "the rules explain chalk and warnings, and list their keys" {
  tab = open_help(porch)
  expect tab.texts(css(".help h2"))
    == ["House rules", "Marking the maze", "Supposing in chalk", "Warnings"]
  tab.click(css("summary"))
  for label in [
    "Suppose, in chalk",
    "Keep the chalk",
    "Drop the chalk",
    "Ink the opposite of the premise",
  ] {
    expect tab.is_visible(label)
  }
}

test "the rules explain pencil" {
  tab = open_help(porch)
  expect tab.has_text(css(".help"), "A slanted number in a broken ring is in pencil")
}

test "the example isn't the Porch of May 2, 2027, which those walls still win" {
  set_time_limit(120s)
  answer = "A1-A2 B1-C1 A2-B2 B2-B3"  // This is the order that `drawn` uses.
  tab = open_help("/?day=2027-05-02&wing={each("porch", "gallery")}")
  walls = drawn(tab, "wall", inside: solved_example)
  expect walls.words().list().size == 4 and walls != answer

  tab.visit("/?day=2027-05-02&wing=porch")
  click_edges(tab, answer)
  expect said(tab).starts_with("Just as I built it!")
}

fn steps_in(tab: BrowserTab, figure: Str, room: Str) -> List<Int> {
  tab.texts(css("{figure} [data-room={room}] text")).filter_map(it => it.to_int())
}

// Reads "So the 7 and 11 in B2 mean a branch of two rooms, which turn out to be B1 and A1."
fn check_the_words_on_the_gap(tab: BrowserTab) {
  (_, sentence) = tab.texts(css(".help li")).join("\n").cut_text("So the ")
  words = (sentence else "").lines()[0].replace(".", "").words().list()
  expect words[5..16].join(" ") == "mean a branch of two rooms, which turn out to be"
  (left, back, room) = (words[0].to_int() else 0, words[2].to_int() else 0, words[4])

  page = steps_in(tab, ".help figure:first-child", room)
  expect any line in 1..page.size { (page[line - 1], page[line]) == (left, back) }
  expect back - left == 2 * 2

  branch = Grid { size: 3 }.rooms()
    .map(it => it.name())
    .filter(name => steps_in(tab, solved_example, name).any(step => left < step < back))
  expect branch.sorted() == words[16..].filter(it => it != "and").map(it => Text(it)).sorted()
}

// Each round goes on to the next morning whose Porch is the example that has just been shown.
test "whatever the example is, it's never the open morning's Porch, and its words are true of it" {
  set_time_limit(480s)
  var day = Date { year: 2027, month: 1, day: 8 }
  for wing in Wing.all {
    tab = open_help("/?day={day}&wing={wing.name}")
    shown = drawn(tab, "wall", inside: solved_example)
    expect (day, shown) != (day, walls_of(day, :porch))
    check_the_words_on_the_gap(tab)
    while walls_of(day, :porch) != shown { day = day.plus_days(1) else panic("it's never a Porch") }
  }
}
