# The Minotaur’s Guest Book

A daily logic puzzle. Every morning the minotaur rebuilds five mazes, from 3×3 to 7×7, and a visitor
walks each one with her left hand on the wall. Some rooms have a page of the guest book, which lists
the steps at which she came through. From those numbers you work out where the walls are: she spends
two steps on each room of a side branch, so the gap between two visits gives that branch’s size. In
the larger mazes, ink blots hide some visits. The finished maze replays her tour past the exhibits.

It’s written in Stet, and drawn in HTML and SVG. Stet’s pages are experimental, and this one has
been tried only in Chromium.

    stet run --watch    # serves the page, and prints its address
    stet test           # runs the tests, some of which need Chromium
    stet prove          # proves the claims
    stet release        # writes the site to site/dist

## Playing

- Click between two rooms for a wall, again for an opening, and again to clear it. A right click
  gives an opening at once. Drag through rooms to open a path, or from corner to corner to build a
  wall. A drag only fills in blanks.
- Click a room to read its page, and to see the branches that its gaps measure.
- The red thread follows her hand as far as your marks settle it, and snags where it would
  contradict the book.
- A hint points out a mistake, or else explains one deduction, which you can mark or have marked.
- With the keyboard, the arrows choose a room, W, A, S and D mark its sides, and H gives a hint.
- You win with all the walls or all the openings marked, and no false mark.

The date is your device’s, and earlier mornings stay open. Once you choose a wing or a morning, the
address names that puzzle. Marks and the count of hints are kept in your browser, and starting over
doesn’t reset that count.

## The rules that it keeps

### Proved

The proofs are about the values in rules/ and logic/, and the calls that return. They don’t rule out
a panic, and say nothing of what a view draws or which values the page passes to a rule.

The maze and the tour, for every value of the type `Maze`:

- **The maze has no loops.** Nobody can walk in a ring through its openings (`has_no_loops`).
- **It has no sealed rooms.** Her tour reaches every one (`reaches_every_room`).
- **The tour crosses each opening between two rooms exactly twice,** once each way, and never
  crosses a wall (`crosses_each_opening_twice`). It ends, and it ends at the gate.
- **She turns left if she can,** or else goes straight on, or right, or back (`turns_left_first`).

The book:

- **A page lists all of its room’s visits in order,** each as its true step or as a blot
  (`Book.page`). The room has an opening for each line (`has_an_opening_for_each_line`).
- **A gap measures a branch just when two neighboring lines of a page can both be read**
  (`measures_to_the_next_line`). She wasn’t in that room between them, and the size is the true
  number of rooms in the branch (`Book.branch_after`).
- **A blot can hide just the steps that fit between the numbers around it, and are written on no
  page.** So what’s under it makes no difference, and a real visit is never ruled out
  (`Book.allows`).
- **A puzzle’s book is about the maze that your marks are judged by** (`Puzzle`).

Your plan:

- **An edge has the same mark on both sides,** and the outer wall and the gate never change (`Plan`).
  Marking one edge changes no other (`Plan.set`).
- **A plan wins just when it has no false mark, and has all the walls or all the openings**
  (`Plan.solves`). No other maze with that gate fits a winning plan (`a_win_leaves_no_doubt`).
- **The plan that’s made for the replay has the maze’s own walls and openings** (`Plan.of`).

The hints:

- **A hint’s branch is measured only from visits known to be consecutive.** You can read both on
  neighboring lines of one page, and its size is the true one (`hint_for`).
- **That hint begins with the branch’s own steps, room and size.** If it calls the branch whole and
  counts the lit rooms, that’s the same number (`explain`). All its other words are only tested, and
  so is that no other kind of hint gives a size.
- **A hint points out a mistake just when you’ve made one,** and never calls a true mark a mistake
  (`hint_for`). It lapses when that mark is changed (`Hint.remaining`).
- **A hint’s reasoning compares at most three walks, of at most six steps each** (`Deduction`).

### Checked on every call

These stop with a panic if they fail. That they never do is only tested.

- The random builder’s work has no loops or sealed rooms, before it becomes a `Maze`.
- The marks that a hint proposes are true. If it comes from the setter’s solution and lists walks,
  your walls leave at least one of them possible.
- A plan is judged only by a maze of its own size.

### Only tested

- **A morning’s puzzles never change.** The walls, gate and pages of all five wings are pinned for
  January 8, 2027, and by a fingerprint for 64 other mornings. That first morning’s addresses and
  saved marks are also opened in the page.
- **Just one maze fits each puzzle.** The setter keeps only books that the solver finishes without
  guessing, and for 200 puzzles a separate brute-force search counts the mazes that fit.
- **Every sentence of a deduction is true.** logic/fact_check.tests reads the words back, and
  compares them with the tour, the pages, the marks and the lit rooms. No walk that’s offered goes
  through a marked wall. The words about a mistake are tested by examples.
- The solver’s tactics find only true marks, and hints can finish a puzzle from any true plan.
- True marks never lead the thread astray, and a saved plan reads back the same.
- All that the page draws and does: marking, showing a win, the thread, undo, saving, two tabs at
  once, the keyboard, the change of day and the replay.

## The code

| In site/src | What it has |
|-|-|
| rules/ | The maze, the tour, the book, the player’s plan and the thread, with the proofs |
| logic/ | The solver’s tactics, the puzzle setter, and the hints and their words |
| state/ | The open puzzle, saving, the keys and the replay’s clock |
| board/, panels/, finale/ | The views, each with its styles |

Only marks are saved, and a puzzle is set again from its date. So a change to the builder, the setter
or the tactics could change old puzzles under their saved marks. If logic/published.tests then
fails, don’t record it again: start the change on a morning that hasn’t come yet, and keep the old
code for the earlier ones. A change that touches none of the pinned mornings would still get past it.

The page uses Stet’s look, icons, tabs, dialog, tooltips, shortcuts and extra/undo. It leaves out
extra/zoomable, because a drag on the board draws and mustn’t pan, though the browser’s own pinch
isn’t blocked. It leaves out extra/data_table, since the steps and the remarks are lists in a fixed
order, and toasts, since the minotaur’s words have to stay while you think.
