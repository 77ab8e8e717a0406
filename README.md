# The Minotaur’s Guest Book

A daily logic puzzle. Every morning the minotaur rebuilds five mazes, from 3×3 to 7×7, and a visitor
walks each one with her left hand on the wall. Some rooms have a page of the guest book, which lists
the steps at which she came through. From those numbers you work out where the walls are: she spends
two steps on each room of a side branch, so the gap between two visits gives that branch’s size. In
the larger mazes, ink blots hide some visits. The finished maze replays her tour past the exhibits.

It’s written in Stet, and drawn in HTML and SVG. Stet’s pages are experimental, and this one has
been tried only in Chromium.

    stet run --watch    # serves the page, and prints its address
    stet test           # runs the tests, some of which need Chromium; --scripts adds test/crash.py
    stet prove          # proves the claims
    stet release        # writes the site to site/dist

## Playing

- Click between two rooms for a wall, again for an opening, and again to clear it. A right click
  gives an opening at once. Drag through rooms to open a path, or from corner to corner to build a
  wall. A drag only fills in blanks.
- Click a room to read its page or its pencil, and to see the branches that its gaps measure.
- The red thread follows her hand as far as your marks settle it, and snags where it would
  contradict the book, pass an opening by, or go through one twice in the same direction.
- A hint points out a mistake, or else explains one deduction, which you can mark or have marked.
- A hint stays while one of its own edges is marked wrongly, since a click passes through a wall on
  the way to an opening. Until you reload or leave the puzzle, every lapsed hint returns, uncounted,
  when the marks go back to what they were when you asked. If several could show, the newest does.
- After a reload or a look at another puzzle, no hint shows until you ask. Asking is free if the
  marks are what they were for that puzzle’s last counted hint, in any tab. Any other asking is
  counted, even for an earlier hint that you’ve seen, or one that an earlier release counted.
- With the keyboard, the arrows choose a room, W, A, S and D mark its sides, and H gives a hint. C is
  Suppose, K is Keep, X is Drop and O is Opposite. The letter keys need a Latin layout.
- You win with all the walls or all the openings marked in ink, and no false mark. There are 15
  exhibits, and none repeats, so a dead end may be bare.
- How to play has a solved example. On a morning whose Porch has its walls, every wing shows another.

The date is your device’s, and earlier mornings stay open. Once you change the wing or the morning,
the address names that puzzle. An address may open a future morning, though the arrows stop at today.
Marks and the count of hints are kept in your browser, and starting over doesn’t reset that count.
Undo lasts until you reload or leave the puzzle, or another tab changes its marks, or begins or ends
its supposition.

### Saving

- After a crash, the last saves come back as the page opens. The game appears only once they have, and
  a move made before it appears is ignored, even if a busy page hears of it later. It appears on a
  first visit too, and when storage is denied. If IndexedDB never answers, that takes 40 seconds.
- A crash can still lose a move made in its last instant, before Stet’s copy in IndexedDB reached the
  disk. If the browser refuses that copy, or can’t read it at the next opening, a crash can lose the
  last minute of moves.
- If the save can’t be read, a notice says that you’re starting afresh. It stays until a new save is
  made, or you dismiss it. That save sets the damaged text aside, under `minotaur.unread`. A damaged
  save from the first version is left where it is, and gets the notice only if there’s no newer one.

### Pencil

- The chosen room’s panel uses the thread’s steps too. A room with no page lays them out as a page
  does, under “No page: from the thread”, and a blot shows its number once the thread has settled it.
  The pages on the board keep their blots.
- These numbers are in pencil: slanted, light and in a broken ring. A screen reader says “in pencil”
  after each. The board tints their branches as it does a page’s.
- **A gap gives a size only between visits that are known to be consecutive.** A page lists every
  visit, but the thread may not have found them all. So in a room with no page, a gap says “size
  unknown” and tints nothing, unless one of these shows that she didn’t come back during it:
  - Each step at which she could have is known to be in another room, or too far away. A gap of two
    has no such step.
  - The thread and the walls leave her just one side of the room to go out and come back by.
  - The room already has four visits.
- Pencil follows the marks, ink or chalk, right or wrong. It comes and goes with the thread, isn’t
  saved, and counts as no hint. It comes only from the marks, the gate and what the pages show.

### Chalk

- Suppose begins a supposition. A puzzle has one at a time, and a solved puzzle has none. Marks made
  during it are chalk, and no click, drag or key changes an inked edge. The thread, the tints, the
  steps and the tally read ink and chalk alike.
- The oldest chalk mark on the board is the premise. Switching between wall and opening keeps a
  mark’s age, and a drag’s marks are made in the order crossed.
- Keep inks all the chalk. Drop rubs it out, and leaves the ink exactly as it was. Opposite rubs it
  out, and inks the opposite of the premise. With no chalk, only Drop is enabled.
- Chalk never wins, and the minotaur gives no verdict on it. When there’s some chalk and enough marks
  to finish, with no warning or snag, he invites you to keep them.
- No hint can be asked for, followed, seen or counted during a supposition.
- If one begins or ends while you’re pressing on the board, by a key, Undo, Redo or another tab, that
  click or drag marks nothing.
- Beginning it and each way of ending it are one step of Undo and Redo. Start over also ends it.
- It’s saved with its puzzle, and other tabs show it. Marks saved before there was chalk are ink.

A tab can miss another’s save. It catches up when you next change something in it:

- If it missed the supposition, even in the middle of a press, its ink stays, and replaces any chalk
  on that edge. Should that ink solve the puzzle, the supposition is dropped. Its Suppose joins the
  one that’s there, and its Start over leaves that one alone.
- If it missed the end, its chalk is discarded, and its Keep, Drop and Opposite do nothing, even if
  another supposition has begun.
- If it only missed some marks, its Keep, Drop and Opposite act on the newest chalk. But Opposite
  does nothing if the premise isn’t the one that the tab showed.
- Its Undo and Redo don’t begin or end a supposition.

### Warnings

Supposing or not, the board flags every room where ink and chalk together break one of these:

1. **A loop:** the room is on a ring of marked openings.
2. **Sealed:** marked walls cut it off from the gate, even if every blank edge were open.
3. **Its page:** it has more marked openings than lines, or too many walls ever to have enough. A
   blot is a line, the gate is an opening, and the outer wall is a wall.

The minotaur explains the first kind that’s broken, at its first room in reading order. A hint that’s
showing comes before a warning, and a warning before anything else that he says. Warnings count as no
hint, block no move, hide no number, and go when their cause does. They come only from the marks, the
gate and what the pages show, and true marks never draw one.

## The rules that it keeps

### Proved

These proofs are about the code in rules/ and logic/, and don’t rule out a panic. That the page hands
that code the right values, and draws and saves its answers faithfully, is only tested.

The maze and the tour:

- **The maze has no loops.** Nobody can walk in a ring through its openings (`has_no_loops`).
- **It has no sealed rooms.** Her tour reaches every one (`reaches_every_room`).
- **The tour crosses each opening between two rooms exactly twice,** once each way, and never
  crosses a wall (`crosses_each_opening_twice`). It ends, and it ends at the gate.
- **She turns left if she can,** or else goes straight on, or right, or back (`turns_left_first`).

The book:

- **A page lists all of its room’s visits in order,** each as its true step or as a blot
  (`Book.page`). The room has an opening for each line, counting the gate
  (`has_an_opening_for_each_line`).
- **The book gives a branch’s size just when two neighboring lines of a page can both be read**
  (`measures_to_the_next_line`). She wasn’t in that room between them, and the size is the true
  number of rooms in the branch (`Book.branch_after`).
- **The book doesn’t give away what’s under a blot.** It allows any step there that fits between the
  numbers around it and can’t be read on a page. It never rules out a real visit (`Book.allows`).
- **A puzzle’s book is about the maze that your marks are judged by** (`Puzzle`).

Pencil comes from the thread, and nothing is proved of the thread. So it’s only tested that true marks
give true steps and sizes in pencil. This much is proved:

- **A page’s own numbers stay as they’re written, and pencil never passes for one** (`Visits.new`).
- **Pencil shows only steps that the thread puts in that room,** and a room with no page shows them
  all (`Visits.new`). That a settled blot shows a number, and the right one, is only tested.
- **A size is half the gap between two neighboring numbers,** and there’s none beside a blot
  (`Visits.new`). Which gaps get one in a room with no page is only tested.
- **Whatever you mark, two written numbers on neighboring lines give their branch’s true size**
  (`keeps_the_books_branches`).

Your plan:

- **An edge has the same mark on both sides,** and the outer wall and the gate never change (`Plan`).
- **Marking one edge changes no other.** That’s proved of a plan by itself (`Plan.set`). Your moves
  go through the code that chooses between ink and chalk, and there it’s only tested.
- **A plan wins just when it has no false mark, and has all the walls or all the openings**
  (`Plan.solves`). No other maze with that gate fits a winning plan (`a_win_leaves_no_doubt`).
- **The replay’s plan has the maze’s own walls and openings** (`Plan.of`).

Chalk:

- **Whatever you mark in chalk, Drop leaves the ink exactly as it was** (`Draft.supposing`,
  `Draft.set` and `Draft.ended`). Chalk lies only on edges that have no ink (`Draft`).
- **Keep inks every chalk mark, and Opposite inks just the premise’s edge, the other way.** Neither
  changes an inked edge, or one that had no chalk (`Draft.ended`).
- **Marking leaves the premise on its edge until you rub it out** (`Draft.set`). That the next oldest
  then takes over is only tested.

A tab that missed another’s save (`Draft.with_change`):

- **Its ink changes just the edges that you marked or cleared.** It removes just the chalk under it,
  though the page drops the rest if that ink wins.
- **Its chalk changes no ink.** How two tabs’ chalk is combined is only tested, and so is telling one
  supposition from the next.

Warnings:

- **True marks never draw a warning** (`warnings_for`).
- **A page gets a warning just when it has too many openings or too many walls,** with both numbers
  right (`warnings_for`). Which rooms are flagged for a loop or as sealed, and which warning comes
  first, are only tested.

The hints:

- **A hint about a branch measures it only from visits known to be consecutive.** You can read both
  on neighboring lines of one page, and the size is the true one (`hint_for`). That no other kind of
  hint gives a size is only tested.
- **Its first sentence gives that branch’s steps, room and size.** If it says that the lit rooms are
  the whole branch, their count is that size too (`explain`). All other words of hints are only tested.
- **A new hint points out a mistake just when you’ve made one.** It never calls a true mark a
  mistake, and counts the others exactly (`hint_for`). That you always get a hint is only tested.
- **A hint about a mistake goes when you change that mark** (`Hint.remaining`). That it goes when you
  change another, which keeps its count of mistakes right, is only tested.
- **Any other hint goes when you change an edge that it doesn’t ask you to mark** (`Hint.remaining`).
- **A hint’s reasoning compares at most three walks, of at most six steps each** (`Deduction`).

### Checked on every call

These stop with a panic if they fail. That they never do is only tested.

- The random builder’s work has no loops or sealed rooms, before it becomes a `Maze`.
- The marks that a hint proposes are true. If it comes from the setter’s solution and lists walks,
  your walls leave at least one of them possible.
- A plan is judged only by a maze of its own size.
- Nothing is saved while the page is opening.

### Only tested

- **A morning’s puzzles never change.** The walls, gate and pages of all five wings are pinned for
  January 8, 2027, and by fingerprints for the rest of that year and 26 other mornings. That first
  morning’s addresses and saved marks are also opened in the page.
- **Just one maze fits each puzzle.** The setter keeps only books that the solver finishes without
  guessing, and for 200 puzzles a separate brute-force search counts the mazes that fit.
- **Every sentence of a deduction is true.** logic/fact_check.tests reads the words back, and
  compares them with the tour, the pages, the marks and the lit rooms. No new hint offers a walk
  through a marked wall. The words about a mistake are tested by examples.
- The solver’s tactics find only true marks, and hints can finish a puzzle from any true plan.
- True marks never lead the thread astray, and wrong ones snag it as described above.
- **With true marks, each penciled step is a real visit, and each size is a real branch’s.** With all
  the marks, every visit is shown and every gap is measured.
- Two mazes with the same gate and pages get the same pencil from the same marks.
- A warning uses nothing of the book but the number of lines on each page.
- How to play’s example never has the walls of the open morning’s Porch, and its words are true of it.
- A saved plan and its chalk read back the same.
- **No move made while the page is opening loses what was saved.** test/crash.py kills Chromium, and
  plays before the saves are back. The page knows that they are because Stet answers a call about a
  file only afterward. Stet doesn’t promise that order, so run the script after upgrading it.
- All that the page draws and does: marking, showing a win, the thread, the pencil, the flags, undo,
  saving, the notice of a damaged save, two tabs at once, the keyboard, the change of day and the
  replay. That includes that chalk never wins, that a supposition has no hints, that a press begun in
  chalk inks nothing, and which hints return and are counted.

## The code

| In site/src | What it has |
|-|-|
| rules/ | The maze, the tour, the book, the player’s ink and chalk, the thread, the pencil and the warnings, with the proofs |
| logic/ | The solver’s tactics, the puzzle setter, the hints, the words for hints and warnings, and How to play’s example |
| state/ | The open puzzle, saving, the keys and the replay’s clock |
| board/, panels/, finale/ | The views, each with its styles |

A release from before chalk reads the ink of a newer save, and drops the chalk when it next saves.

Only marks are saved, and a puzzle is set again from its date. So a change to the builder, the setter
or the tactics could change old puzzles under their saved marks. If logic/published.tests then
fails, don’t record it again: start the change on a morning that hasn’t come yet, and keep the old
code for the earlier ones. Only the pins of the later mornings may then change. A change that touches
none of the pinned mornings would still get past it. package.stet allows only the random draws that
Stet keeps the same between releases.

The page uses Stet’s look, icons, tabs, dialog, toasts, tooltips, shortcuts and extra/undo. It leaves
out extra/zoomable, because a drag on the board draws and mustn’t pan, though the browser’s own pinch
isn’t blocked. It leaves out extra/data_table, since the steps and the remarks are lists in a fixed
order. The minotaur’s hints and warnings aren’t toasts, since they have to stay while you think.
