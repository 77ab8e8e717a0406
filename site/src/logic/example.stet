// Chooses the worked example for How to play.
import time { Date }
import ../rules/plan { Plan }
import ./puzzle { Puzzle }

// Each is the Porch of a day in January 2000, and has a gap that measures a branch of two rooms.
pub table Example | day: Int | gap: Str          | branch: Str {
  usual           | 1        | "7 and 11 in B2"  | "B1 and A1"
  spare           | 2        | "11 and 15 in C2" | "C1 and B1"
}

pub fn Example.puzzle(self) -> Puzzle { Puzzle(Date { year: 2000, month: 1, day: @day }, :porch) }

// There are so few mazes of nine rooms that any example is some mornings' answer.
pub fn example_for(morning: Date) -> Example {
  if have_same_walls(Example.usual.puzzle(), Puzzle(morning, :porch)) { :spare } else { :usual }
}

// Their gates may differ, since the same walls would still win.
fn have_same_walls(one: Puzzle, other: Puzzle) -> Bool {
  Plan.of(one.tour.maze).edges_marked(:wall) == Plan.of(other.tour.maze).edges_marked(:wall)
}

expect not have_same_walls(Example.usual.puzzle(), Example.spare.puzzle())
