# The Minotaur’s Guest Book

This is a daily logic puzzle, in which you work out a maze’s walls from a visitor’s step counts.

Every morning the minotaur builds five mazes, his wings, from the 3×3 Porch to the 7×7 Labyrinth. A
visitor walks each one with her left hand on the wall. Some rooms have a page of the guest book,
which lists the steps at which she came through. In the larger wings, ink blots hide some of them.

## Running it

The game is a web page, written in Stet and drawn in HTML and SVG. Stet’s pages are experimental,
and this one has been tried only in Chromium.

    stet run --watch    # serves the page, and prints its address
    stet test           # runs the tests, some of which need Chromium; --scripts adds test/crash.py
    stet prove          # proves the claims
    stet release        # writes the site to site/dist

## A first puzzle

Add `?day=2027-01-08&wing=porch` to the page’s address, and you get the puzzle on the left. She
comes in by the gate below B3, which is step 1, and each move to another room is one step more.

           A         B         C                  A         B         C
      +---------+---------+---------+        +---------+---------+---------+
    1 |         :         :         |      1 |    8      7 9 11      10    |
      + . . . . + . . . . + . . . . +        +---------+         +---------+
    2 |   3 5   :2 6 12 16:  13 15  |      2 |   3 5    2 6 12 16   13 15  |
      + . . . . + . . . . + . . . . +        +         +         +         +
    3 |         :  1 17   :         |      3 |    4    |  1 17   |   14    |
      +---------+         +---------+        +---------+         +---------+

1. A room has one opening for each visit, so B2 has four. Right-click each of its sides to open it.
2. B3 has two openings, which are the gate and the way to B2. Click its left and right sides to wall
   them.
3. She spends two steps on each room of a side branch, so A2’s 3 and 5 mean a branch of one room.
   That’s A3, which has no other way in. Right-click between A2 and A3, and a 4 is penciled in
   there.
4. A2 now has both of its openings, so click between A1 and A2 for a wall.
5. In the same way, C2’s 13 and 15 lead to C3, so click between C1 and C2.

That’s all four walls. The minotaur says “You mapped the Porch without a single hint.”, and the page
replays her tour, which is shown on the right, past his exhibits.

As you play, a red *thread* follows her as far as your marks allow, and its steps are shown in
*pencil*. Your marks are *ink*, but you can suppose something in *chalk* first. The minotaur gives
*warnings* and *hints*. [The rules](#the-rules) explain each of these.

## What is proved

The proofs are about rules/ and logic/. They don’t rule out a panic, or cover the page that uses
that code.

**The maze**

It has no loops (`has_no_loops`) and no sealed rooms (`reaches_every_room`). She turns left if she
can, or else goes straight on, or right, or back (`turns_left_first`). She crosses each opening
between two rooms once each way, never crosses a wall, and ends at the gate
(`crosses_each_opening_twice`).

**The book**

- It’s about the maze that your marks are judged by (`Puzzle`).
- A page lists all of its room’s visits in order, each as its true step or a blot (`Book.page`). The
  room has an opening for each line, counting the gate (`has_an_opening_for_each_line`).
- It gives a branch’s size just when two neighboring lines can both be read
  (`measures_to_the_next_line`). She wasn’t in that room between them, and the size is true
  (`Book.branch_after`).
- It doesn’t give away a blot. It allows any step there that fits between the numbers around it and
  can’t be read on a page, and never rules out a real visit (`Book.allows`).

**Your marks**

- An edge has the same mark on both sides, and the outer wall and the gate never change (`Plan`).
  Marking one edge of a plan changes no other (`Plan.set`).
- A plan wins just when it has all the walls or all the openings, and no false mark (`Plan.solves`).
  No other maze with that gate fits it (`a_win_leaves_no_doubt`). The replay’s plan is the maze’s
  own (`Plan.of`).
- Chalk lies only where there’s no ink, and chalking changes no ink. The premise stays on its edge
  until you rub it out (`Draft`, `Draft.supposing`, `Draft.set`).
- Keep, Drop and Opposite change the ink just as [Chalk](#chalk) says (`Draft.ended`).
- If a tab missed a save, its chalk changes no ink. Its ink changes just the edges that you marked
  or cleared, and removes just the chalk under it (`Draft.with_change`), though the page drops the
  rest if that ink wins.

**Pencil and warnings**

- A page’s numbers stay as written, and pencil never passes for one. Pencil shows only steps that
  the thread puts in that room, and all of them if it has no page (`Visits.new`).
- A size is half the gap between neighboring numbers, and there’s none beside a blot (`Visits.new`).
  Whatever you mark, two written neighbors give their branch’s true size
  (`keeps_the_books_branches`).
- True marks never draw a warning. A page gets one just when it has too many openings or walls, with
  both numbers right (`warnings_for`).

**Hints**

- A hint about a branch measures it only from visits that you can read on neighboring lines of a
  page, and the size is true (`hint_for`). Its first sentence gives those steps, the room and the
  size. If it calls the lit rooms the whole branch, their count is that size (`explain`).
- A new hint points out a mistake just when you’ve made one. It never blames a true mark, and counts
  the other mistakes exactly (`hint_for`).
- A hint about a mistake goes when you change that mark. Any other goes when you change an edge that
  it doesn’t ask you to mark (`Hint.remaining`).
- A hint compares at most three walks, of at most six steps each (`Deduction`).

## What is only tested

- **A morning’s puzzles never change.** All five are pinned in full for January 8, 2027, and by
  fingerprints for the rest of that year and 26 other mornings.
- **Just one maze fits each puzzle.** The setter keeps only books that the solver finishes without
  guessing, and a separate brute-force search checks 200 of them.
- **The thread.** True marks never lead it astray, and it snags as [Playing](#playing) says.
- **The rest of pencil.** With true marks, its steps and sizes are real, and a settled blot shows
  the right number. With all the marks, every visit is shown and every gap is measured. Which gaps
  get a size in a room with no page is only tested too.
- **The rest of the hints.** You always get one, the tactics find only true marks, and hints can
  finish a puzzle from any true plan. Only a hint about a branch gives a size, and no new one offers
  a walk through a marked wall. logic/fact_check.tests checks every sentence of a deduction, and
  examples check the words about a mistake, and that such a hint goes when any mark changes.
- **The rest of the warnings.** The right rooms are flagged for a loop or as sealed, and the right
  warning comes first.
- **Pencil and warnings give nothing away.** They come only from the marks, the gate and what the
  pages show, and a warning reads only a page’s number of lines.
- **The rest of chalk.** It never wins, and a move in ink or chalk changes just its own edge.
  Finding the next premise, combining two tabs’ chalk and telling one supposition from the next are
  only tested too.
- **No early move loses work after a crash.** test/crash.py kills Chromium, and plays before the
  saves are back. The page knows that they are because Stet answers a call about a file only
  afterward. Stet doesn’t promise that order, so run the script after upgrading it.
- **All that the page draws, does, saves and reads back,** including the puzzle above and the other
  rules below.

Four things are checked on every call, and panic if they fail. That they never do is only tested.

- The random builder’s maze has no loops or sealed rooms.
- A hint’s marks are true. If it takes walks from the setter’s solution, your walls leave at least
  one possible.
- A plan is judged only by a maze of its own size.
- Nothing is saved while the page is opening.

## The rules

### Playing

- Click between two rooms for a wall, again for an opening, and again to clear it. A right click
  gives an opening at once. Drag through rooms to open a path, or from corner to corner to build a
  wall. A drag only fills in blanks. Click a room to read it, and to tint the branches that its gaps
  measure.
- You win with all the walls or all the openings marked in ink, and no false mark.
- The arrow keys choose a room, W, A, S and D mark its sides, and H gives a hint. C is Suppose, K is
  Keep, X is Drop and O is Opposite. The letter keys need a Latin layout.
- The thread snags where it would contradict the book, pass an opening by, or go through one twice
  in the same direction.
- Undo lasts until you reload or leave the puzzle, or another tab changes its marks or its
  supposition.
- There are 15 exhibits, and none repeats, so a dead end may be bare.
- The date is your device’s, and earlier mornings stay open. Once you change the wing or the
  morning, the address names that puzzle. An address may open a future morning, though the arrows
  stop at today.
- Two mornings may have the same Porch. On a morning whose Porch has the walls of How to play’s
  example, every wing shows another example. Each one’s words are true of it.
- On a touch screen the page fits 340 pixels, and scrolls sideways at 320.

### Pencil

- The chosen room’s panel lays out the thread’s steps as a page does, under “No page: from the
  thread”. A blot shows its number there once the thread has settled it, but stays a blot on the
  board.
- Pencil is slanted, light and in a broken ring, and a screen reader says “in pencil”. It comes and
  goes with the thread, right or wrong, tints branches as a page does, and isn’t saved.
- **A gap gives a size only between visits that are known to be consecutive.** So in a room with no
  page, a gap says “size unknown” and tints nothing, unless one of these shows that she didn’t come
  back during it:
  - Each step at which she could have is known to be in another room, or too far away. A gap of two
    has no such step.
  - The thread and the walls leave her just one side to go out and come back by.
  - The room already has four visits.

### Chalk

- Suppose begins a supposition. A puzzle has one at a time, and a solved puzzle has none. Marks made
  during it are chalk, and nothing that you mark changes ink. The thread, pencil, tints, steps,
  tally and warnings read both alike.
- The oldest chalk mark is the premise. Switching between wall and opening keeps a mark’s age, and a
  drag’s marks are made in the order crossed.
- Keep inks all the chalk. Drop rubs it out, and leaves the ink as it was. Opposite rubs it out, and
  inks the opposite of the premise. With no chalk, only Drop is enabled. Start over also ends a
  supposition, and beginning or ending one is one step of Undo and Redo.
- Chalk never wins, and gets no verdict. When there’s some chalk and enough marks to finish, with no
  warning or snag, the minotaur invites you to keep them.
- A click or a drag marks nothing if the tab sees a supposition begin or end during it, by a key,
  Undo, Redo or another tab.

### Warnings

The board flags every room where your marks break one of these:

1. **A loop:** the room is on a ring of marked openings.
2. **Sealed:** marked walls cut it off from the gate, even if every blank edge were open.
3. **Its page:** it has more openings than lines, or too many walls ever to have enough. A blot is a
   line, the gate is an opening, and the outer wall is a wall.

The minotaur explains the first kind that’s broken, at its first room in reading order. Only a hint
comes before that. Warnings block no move, hide no number, and go when their cause does.

### Hints

- A hint points out a mistake, or else explains one deduction, which you can mark or have marked. It
  stays while one of its own edges is marked wrongly, since a click passes through a wall on the way
  to an opening.
- No hint can be asked for, followed, seen or counted in a tab that shows a supposition.
- A lapsed hint returns, uncounted, when the marks go back to what they were when you asked. If
  several could show, the newest does. After you reload or leave the puzzle, none shows until you
  ask.
- Asking is free if the marks are what they were for that puzzle’s last counted hint, in any tab.
  Any other asking is counted, even for a hint that you’ve seen, or one that an earlier release
  counted. Pencil and warnings aren’t counted, and starting over doesn’t reset the count.

### Saving

- Each puzzle’s ink, supposition and count of hints are kept in your browser.
- Old saves still open, and marks from before there was chalk are ink. A release from before chalk
  reads a newer save’s ink, but drops every puzzle’s chalk at its first save.
- After a crash, the last saves come back as the page opens. The game appears only then, and an
  earlier move is ignored, even if a busy page hears of it later. It appears on a first visit too,
  and when storage is denied. If IndexedDB never answers, that takes 40 seconds.
- A crash can still lose a move made in its last instant, before Stet’s copy in IndexedDB reached
  the disk. If the browser refuses that copy, or can’t read it later, a crash can lose the last
  minute of moves.
- If the save can’t be read, a notice says that you’re starting afresh, until you dismiss it or a
  new save is made. That save sets the damaged text aside, under `minotaur.unread`. A damaged save
  from the first version is left where it is, and gets the notice only if there’s no newer one.
- A puzzle whose saved marks have the wrong length opens blank, with no notice.

### Two tabs

Tabs show each other’s marks and suppositions. But a tab can miss a save, and then catches up when
you next change something in it.

- If it missed a supposition, even during a press, its ink stays, and replaces any chalk on that
  edge. Should that ink win, the supposition is dropped. Its Suppose joins the one that’s there, and
  its Start over leaves that one alone. It gets no new hint, but can follow one that it was showing.
- If it missed the end, its chalk is discarded, and its Keep, Drop and Opposite do nothing, even if
  another supposition has begun.
- If it only missed some marks, its Keep, Drop and Opposite act on the newest chalk. But Opposite
  does nothing if the premise isn’t the one that the tab showed.
- If it missed a win, its mark can take that win back.
- Its Undo and Redo can begin or end a supposition only if the missed saves left the marks as they
  were.

## The code

| In site/src | What it has |
|-|-|
| rules/ | The maze, the tour, the book, ink and chalk, the thread, pencil and warnings, with the proofs |
| logic/ | The solver, the puzzle setter, the hints, the minotaur’s words and How to play’s example |
| state/ | The open puzzle, the moves, Undo, asking for hints, saving, merging tabs, the date, the keys and the replay’s clock |
| board/, panels/, finale/ | The views, each with its styles |
| app.stet, opening.stet | The page, and what stops play while it opens |

Tests lie beside their code, with one file for each topic. In state/, asking.tests has which hints
show and are counted, saves.tests has saving, unread.tests has damaged saves, and two_tabs.tests has
missed ones. Held presses are in board/presses.tests, and How to play is in panels/help.tests. The
page tests’ helpers are in playing.tests and storing.tests.

Only marks are saved, and a puzzle is set again from its date. So a change to the builder, the
setter or the tactics could change old puzzles under their marks. If logic/published.tests then
fails, don’t record it again. Start the change on a morning that hasn’t come yet, keep the old code
for the earlier ones, and change only the later pins. A change that touches no pinned morning would
get past that test. package.stet allows only the random draws that Stet keeps the same between
releases.

The page uses Stet’s look, icons, tabs, dialog, toasts, tooltips, shortcuts and extra/undo. It
leaves out extra/zoomable, because a drag draws and mustn’t pan, though the browser’s own pinch
works. It leaves out extra/data_table, since the steps and the remarks are lists in a fixed order.
Hints and warnings aren’t toasts, since they have to stay while you think.
