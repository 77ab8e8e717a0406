// How the page tests read and replace the save. One that pins a release's format spells its text
// out, and the others go by `Work`.
import json
import test_tabs { BrowserTab, TabStorageArea }
import ./state/save_format { Progress, Work }

const key = "minotaur"
const porch_name = "2027-01-08 porch"

// The page's first version saved in :local.
pub fn saved_text(tab: BrowserTab, area: TabStorageArea = :unsent) -> Text? {
  tab.stored(area, key)
}

pub fn set_aside_text(tab: BrowserTab) -> Text? { tab.stored(:unsent, "{key}.unread") }

pub fn saved_puzzles(tab: BrowserTab) -> Map<Text, Work> {
  json.decode<Progress>(saved_text(tab) else return Map()).puzzles
}

pub fn saved_work(tab: BrowserTab, puzzle: Str = porch_name) -> Work? {
  saved_puzzles(tab).get(puzzle)
}

// The text of a save that has just one puzzle.
pub fn save_of(work: Work, puzzle: Str = porch_name) -> Text {
  var saved = Progress {}
  saved.puzzles[puzzle] = work
  json.encode(saved)
}

// The tab hears of this, as it would of another tab's save.
pub fn put_save(tab: BrowserTab, text: Str?, area: TabStorageArea = :unsent) {
  tab.store(area, key, text)
}

pub fn put_missed_save(tab: BrowserTab, text: Str?) {
  tab.store(:unsent, key, text, is_heard: false)
}
