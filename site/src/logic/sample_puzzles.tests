// The puzzles that several files' tests share.
import time { Date }
import ./puzzle { Puzzle, Wing }

// The mornings are counted from January 1, 2027, which is 0.
pub fn any_puzzle(wing: Wing, morning: Int) -> Puzzle {
  Puzzle(Date { year: 2027, month: 1, day: 1 }.plus_days(morning) else panic("it's in range"), wing)
}
