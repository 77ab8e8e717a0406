# Reviews

## January 8, 2027, at 01620ae

**I found two bugs.** The first loses marks, but needs a crash and an early click. The second is small.

### Bugs

1. **After a crash, a click while the page is opening loses the last marks for good.**
   - **Input:** in a new Chromium profile, open the Labyrinth of January 8, 2027, and wall A1-A2. Wait
     7 seconds, and wall B1-B2, C1-C2, D1-D2 and E1-E2. Wait 5 seconds, and kill the browser with
     SIGKILL. Start it again with the CPU slowed 6 times, as on a slow phone, and open the same address.
     After 1.2 seconds, while the page is still blank, click where F1-F2 will be.
   - **Right answer:** the five walls are there, with or without the new one. README.md says that a
     saved plan is kept where it's restored after a crash. With no click all five come back, and a mark
     a second after the board appears makes six.
   - **What it did:** it showed only A1-A2 and F1-F2, in three runs of three. There was no notice, and a
     reload didn't bring the other four back.
   - **Reach:** the board first appears with old marks, for about 0.1 seconds at full speed and 0.4 when
     slowed. A mark made then loses them too, at either speed, and even in another puzzle: W in the
     Palace lost the Labyrinth's four walls. I killed the browser only within seconds of the marks.
     Stet's guide puts up to a minute of saves at risk in a crash.
2. **A lapsed hint doesn't always return, and is then counted again.**
   - **Input:** in a blank Gallery of January 8, 2027, press H three times, to ask, follow and ask
     again. Press Undo, which leaves the board blank.
   - **Right answer:** the first hint, "Mark 2 openings", shows again, and the count stays at 2.
     README.md says "A lapsed hint returns, uncounted, whenever the marks go back to what they were when
     you asked", and gives no exception.
   - **What it did:** no hint showed. H gave that same first hint, and the count went to 3. It's also
     lost, and counted again, after a reload or a look at another wing. If only the newest hint of a
     visit is meant to return, it's README.md that's wrong.

### What else I tried

The page was the release build, in Chromium. I tried no other browser, and no real screen reader.

- **185 puzzles, solved from the drawn pages alone** by a separate solver, and then played with the
  mouse and keys in four window sizes. Each had one solution, and won on just the right mark. 916 hints
  and 2,890 panels, with their tints and thread, agreed with that solution.
- **Their replays:** the line follows the true tour, and the slider, exhibits and remarks agree at every
  step. I also changed wings, undid the win and started over during a replay.
- **360 complete wrong mazes,** each with one opening moved. All snagged, and none won.
- **All 18,265 puzzles of the next ten years** are set without a panic.
- **The tests of rules/, the setter and the pinned puzzles, run as JavaScript.** All 62 pass.
- **The surroundings:** ten locales, including Thai, Persian and Arabic; forced colors; storage that's
  denied; a clock set back; odd addresses; Caps Lock; a held Enter; keys during a drag; and six sizes
  of touch screen.

### For the owner to decide

The six points of the review below are still open. These are new, and all are small.

1. **How to play sometimes shows the day's answer.** Its solved example is the same maze as the Porch
   of May 2, 2027, and of six other mornings in ten years. On ten mornings, the first of them July 7,
   2027, the Porch has the same maze as the day before.
2. **A drag that's begun in chalk can end in ink.** Suppose, drag from A2 to C2, and press X before
   letting go. Both openings are inked.

## January 8, 2027, at e1b16db

**I found no bug.**

### What I tried

- **2,000 puzzles:** all five wings of 400 mornings. Just one maze fits each. I finished each by hints,
  from a blank plan or a partly marked one, and the project's fact check passed all 39,829 hints. At
  every stage, each size in the panel came from consecutive visits, and there was no snag or warning.
- **40,000 plans with random marks,** true and false. Pencil always showed just the thread's steps,
  and nothing panicked.
- **1,500 random moves on the built page in Chromium,** against a separate model: clicks, chalk and its
  three endings, Undo, Redo, Start over, reloads and a second tab. The saves, the flags and the tally
  always agreed.
- **Saving:** a killed browser, a frozen tab and the Back button lost nothing. Full storage gives a
  notice. With three years of saves, a move takes about 30 ms.
- **The page:** 25 puzzles played to the end of the replay at 340 pixels, touch, a drag let go off the
  board, keys behind a dialog, dates from year 0 to 9999, and time zones from -11 to +14.

I tried no other browser, and no real screen reader.

### For the owner to decide

1. **Pencil gives fewer sizes than its ticket asks for.** In the Gallery of January 8, 2027, open
   B1-B2 and choose B1. It reads 8 and 16, with "size unknown" and no tint, until B1-C1 is walled.
   README.md says so. I'd keep it: in the Porch, the same mark gives 7 and 11, and halving would claim
   a branch of 2 rooms that doesn't exist.
2. **Going back to a release from before chalk wipes the chalk of every puzzle.** README.md names the
   gap, but not its reach. I chalked in the Palace, and then made one mark in the Porch with the build
   of c5ab413. Back on today's build, the Palace's supposition was gone, with no notice. Ink is kept.
3. **A save that can't be read makes every puzzle look unplayed, with no notice.** Stet keeps the text
   under `minotaur.unread`, but the page offers no way back. I had to cut the save short by hand.
4. **A tab that missed a win can take it back.** Solve the Porch in one tab, and put a wall at A1-B1 in
   a tab that missed that save. The Porch is unsolved until the wall is cleared. I could make a tab miss
   a save only with the test tools.
5. **Two of README.md's rules have harmless exceptions in such a tab.** Its Undo does begin or end a
   supposition, if the saves that it missed left the marks as they were. And it can follow a hint that it
   was already showing, in ink, during a supposition that it missed.
6. **On a touch screen 320 pixels wide, the page scrolls sideways** by 11 pixels. The tickets ask only
   for 340, which fits.
