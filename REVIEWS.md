# Reviews

## January 8, 2027, at e1b16db

**I found no bug.**

### What I tried

- **2,000 puzzles:** all five wings of 400 mornings. Just one maze fits each. I finished each by hints,
  from a blank plan or a partly marked one, and the project's fact check passed all 39,829 hints. At
  every stage, each size in the panel came from consecutive visits, and there was no snag or warning.
- **40,000 plans with random marks,** true and false. Pencil always showed just the thread's steps,
  and nothing panicked.
- **1,500 random moves on the built page in Chromium,** against a separate model: clicks, chalk and its
  three endings, Undo, Redo, Start over, reloads and a second tab. The saves, the flags and the tally
  always agreed.
- **Saving:** a killed browser, a frozen tab and the Back button lost nothing. Full storage gives a
  notice. With three years of saves, a move takes about 30 ms.
- **The page:** 25 puzzles played to the end of the replay at 340 pixels, touch, a drag let go off the
  board, keys behind a dialog, dates from year 0 to 9999, and time zones from -11 to +14.

I tried no other browser, and no real screen reader.

### For the owner to decide

1. **Pencil gives fewer sizes than its ticket asks for.** In the Gallery of January 8, 2027, open
   B1-B2 and choose B1. It reads 8 and 16, with "size unknown" and no tint, until B1-C1 is walled.
   README.md says so. I'd keep it: in the Porch, the same mark gives 7 and 11, and halving would claim
   a branch of 2 rooms that doesn't exist.
2. **Going back to a release from before chalk wipes the chalk of every puzzle.** README.md names the
   gap, but not its reach. I chalked in the Palace, and then made one mark in the Porch with the build
   of c5ab413. Back on today's build, the Palace's supposition was gone, with no notice. Ink is kept.
3. **A save that can't be read makes every puzzle look unplayed, with no notice.** Stet keeps the text
   under `minotaur.unread`, but the page offers no way back. I had to cut the save short by hand.
4. **A tab that missed a win can take it back.** Solve the Porch in one tab, and put a wall at A1-B1 in
   a tab that missed that save. The Porch is unsolved until the wall is cleared. I could make a tab miss
   a save only with the test tools.
5. **Two of README.md's rules have harmless exceptions in such a tab.** Its Undo does begin or end a
   supposition, if the saves that it missed left the marks as they were. And it can follow a hint that it
   was already showing, in ink, during a supposition that it missed.
6. **On a touch screen 320 pixels wide, the page scrolls sideways** by 11 pixels. The tickets ask only
   for 340, which fits.
