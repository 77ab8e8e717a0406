// Reads and writes the browser's storage.
import storage
import time { Date }
import ../logic/puzzle { Wing }
import ./save_format { Progress, Work, puzzle_name }

// This is the one area that outlasts a killed browser.
live progress = storage.slot("minotaur", Progress {}, area: :unsent)

// The page's first version saved here. A puzzle is read from it until it's next played.
live old_progress = storage.slot("minotaur", Progress {})

// What a crash took comes back a moment after the page opens, and an earlier save would replace it.
pub var are_back = false

// The first version's save is never replaced, so its damage is news only until there's a newer one.
pub live are_unreadable = @are_back
  and (@progress.is_unreadable or (@old_progress.is_unreadable and @progress.found is none))

// Stet puts back what a crash took before it answers any call about a file, even one that isn't
// there. Its guide doesn't promise that order, so test/crash.py checks it.
task wait_until_they_are_back {
  _ = await Storage.get_file("minotaur")
  catch_up()
  @are_back = true
}

// A tab usually hears of another's save, but it can miss one. This reads the newest.
pub fn catch_up() { @progress.read_again() }

pub fn work_on(day: Date, wing: Wing) -> Work {
  name = puzzle_name(day, wing)
  @progress.value.puzzles.get(name) else @old_progress.value.puzzles.get(name) else Work {}
}

// The change is made to the newest save, which may not be the one that this tab shows.
pub fn change(day: Date, wing: Wing, make_change: pure fn(edit Work)) {
  if not @are_back { panic("nothing can be played until the saves are back") }

  (name, shown) = (puzzle_name(day, wing), work_on(day, wing))
  @progress.change(it => make_change(edit it.puzzles.get_or_insert(name, shown)))
}
