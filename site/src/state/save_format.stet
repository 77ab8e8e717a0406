// What's kept in the browser. Earlier releases wrote it too, and the folder saved/ has their types.
import json { Json }
import time { Date }
import ../logic/puzzle { Wing }
import ../rules/draft { Draft }
import ../rules/plan { Plan }

// This is what's saved of one puzzle. The puzzle itself is set again from its date and its wing.
// The marks are the ink, and the chalk is none unless there's a supposition.
pub data Work {
  marks: Text = "",
  chalk: Text? = none,
  // This tells a tab that its supposition is over, even if another has begun.
  suppositions_ended: u32 = 0,
  hints: u32 = 0,
  // These were the marks when the last hint was counted.
  hinted_marks: Text? = none,
  is_solved: Bool = false,
}

Work is Json

pub fn Work.draft(self, blank: Plan) -> Draft { Draft.read(blank.with_symbols(@marks), @chalk) }

// Each puzzle's work is under its `puzzle_name`.
pub data Progress { puzzles: Map<Text, Work> = Map() }
Progress is Json

pub fn puzzle_name(day: Date, wing: Wing) -> Text { "{day} {wing.name}" }
