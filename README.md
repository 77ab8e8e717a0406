# The Minotaur’s Guest Book

A daily logic puzzle. Every morning the minotaur rebuilds five mazes, from 3×3 to 7×7, and a visitor
walks each one with her left hand on the wall. Some rooms have a page of the guest book, which lists
the steps at which she came through. From those numbers you work out where the walls are: she spends
two steps on each room of a side branch, so the gap between two visits gives that branch’s size. In
the larger mazes, ink blots hide some visits. The finished maze replays her tour past the exhibits.

It’s written in Stet, and drawn in HTML and SVG. Stet’s pages are experimental, and this one has
been tried only in Chromium.

    stet run --watch    # serves the page, and prints its address
    stet test           # runs the tests, some of which need Chromium
    stet prove          # proves the claims
    stet release        # writes the site to site/dist

## Playing

- Click between two rooms for a wall, again for an opening, and again to clear it. A right click
  gives an opening at once. Drag through rooms to open a path, or from corner to corner to build a
  wall. A drag only fills in blanks.
- Click a room to read its page, and to see the branches that its gaps measure.
- The red thread follows her hand as far as your marks settle it, and snags where it would
  contradict the book.
- A hint points out a mistake, or else explains one deduction, which you can mark or have marked.
- With the keyboard, the arrows choose a room, W, A, S and D mark its sides, and H gives a hint.
- You win with all the walls or all the openings marked, and no false mark.

The date is your device’s, and earlier mornings stay open. Once you choose a wing or a morning, the
address names that puzzle. Marks and the count of hints are kept in your browser, and starting over
doesn’t reset that count.

## The rules that it keeps

### Proved

- **The maze has no loops.** Nobody can walk in a ring through its openings (`has_no_loops`).
- **It has no sealed rooms.** Her tour reaches every one (`reaches_every_room`).
- **The tour crosses each opening between two rooms exactly twice,** once each way, and never
  crosses a wall (`crosses_each_opening_twice`). It ends, and it ends at the gate.
- **A branch’s size is measured only from visits known to be consecutive.** Both steps are unblotted
  entries on one room’s page, and she wasn’t in that room between them. The size is the true number
  of rooms in the branch (`Book.branch_after`). Nothing else makes a `Branch`, which is where the
  hints and the page panel get their sizes. That every readable gap gets one, and that it’s put into
  the right words, is only tested.
- **A hint never calls a true mark a mistake** (`hint_for`).

The first three hold for every value of the type `Maze`. The random builder isn’t proved: its work
is checked on every call, before it becomes a `Maze`. That the marks which a hint proposes are true
is also checked on every call.

### Only tested

- It’s her left hand that she follows, and a page lists all of its room’s visits in order.
- The builder always passes its check, and the solver’s tactics find only true marks.
- Just one maze fits each puzzle. The setter keeps only books that the solver finishes without
  guessing, and for 200 puzzles a separate brute-force search counts the mazes that fit.
- Hints can finish a puzzle from any true plan. Each size in their words is compared with the page,
  and with a count of the rooms that she walked.
- All that the page draws and does: marking, winning, the thread, undo, saving, two tabs at once, the
  keyboard, the change of day and the replay.

## The code

| In site/src | What it has |
|-|-|
| rules/ | The maze, the tour, the book, the player’s plan and the thread, with the proofs |
| logic/ | The solver’s tactics, the puzzle setter, and the hints and their words |
| state/ | The open puzzle, saving, the keys and the replay’s clock |
| board/, panels/, finale/ | The views, each with its styles |

Only marks are saved, and a puzzle is set again from its date. So a change to the builder, the setter
or the tactics may change old puzzles under their saved marks. The page tests pin a few of them.

The page uses Stet’s look, icons, tabs, dialog, tooltips, shortcuts and extra/undo. It leaves out
extra/zoomable, because a drag on the board draws and mustn’t pan, though the browser’s own pinch
isn’t blocked. It leaves out extra/data_table, since the steps and the remarks are lists in a fixed
order, and toasts, since the minotaur’s words have to stay while you think.
