// Only a player's marks are saved, and an address has only a date and a wing. So a puzzle must come
// out the same for ever. What's expected here was recorded from the page as it was first published.
//
// If one of these tests fails, don't record it again. A new builder, setter or tactic has to begin
// on a morning that hasn't come yet, and leave the earlier ones to the old code.
import codec
import sha256 { Sha256 }
import time { Date }
import ../rules/grid { Room }
import ./puzzle { Puzzle, Wing }

const first_morning = Date { year: 2027, month: 1, day: 8 }
const first_puzzles: [u8] = embed "published.txt"

// Draws all that makes a puzzle what it is: its walls, its gate and its pages, with * for a blot.
fn drawing(it: Puzzle) -> Text {
  (maze, width) = (it.tour.maze, 11)
  var lines: List<Text> = ["+" + "{"-".repeat(width)}+".repeat(maze.grid.size)]
  for row in 0..maze.grid.size {
    var rooms = "|", below = "+"
    for column in 0..maze.grid.size {
      room = Room { column, row }
      rooms.add(written(it, room).pad_end(width))
      rooms.add(if maze.is_open(room.edge(:east)) { " " } else { "|" })
      below.add((if maze.is_open(room.edge(:south)) { " " } else { "-" }).repeat(width) + "+")
    }

    lines.append([rooms, below])
  }

  lines.join("\n") + "\n"
}

fn written(it: Puzzle, room: Room) -> Text {
  it.book.page(room).map(entry => entry.map(step => "{step}") else "*").join(" ")
}

fn drawings(day: Date) -> Text {
  Wing.all.map(wing => "{wing.name}\n{drawing(Puzzle(day, wing))}").join("\n")
}

test "the first morning's five puzzles are as they were published" {
  expect drawings(first_morning).lines() == first_puzzles.utf8_lossy().lines()
}

// Sums up a wing's puzzles. A small change to a tactic alters only a few, so it takes many
// mornings.
fn fingerprint(wing: Wing) -> Text {
  var hash = Sha256()
  for offset in List.filled_by(61, i => i - 30) + [-10_000, 180, 365, 10_000] {
    day = first_morning.plus_days(offset) else panic("the date is out of range")
    hash.add(drawing(Puzzle(day, wing)))
  }

  codec.hex(hash.digest()[..6])
}

table published_fingerprint(wing: Wing) -> Str {
  :porch     => "721fb82be4ae"
  :courtyard => "d4944ce355be"
  :gallery   => "306fd511ecad"
  :palace    => "f5bb8d3a95d6"
  :labyrinth => "e1c8a500b9e3"
}

test "each wing keeps its puzzles of other mornings, near and far" {
  set_time_limit(240s)
  wing = each(Wing.all)
  expect fingerprint(wing) == published_fingerprint(wing)
}

fn month_fingerprint(month: Int) -> Text {
  var hash = Sha256(), day = Date { year: 2027, month, day: 1 }
  while day.month == month {
    hash.add(drawings(day))
    day = day.plus_days(1) else panic("the date is out of range")
  }

  codec.hex(hash.digest()[..6])
}

const published_months: List<Text> = [
  "91e44fe2e26f", "25eefe7eebcf", "f444abb46856", "80f332d783d7", "671d4a75fcce", "4139a8c842b0",
  "2ad5a5460749", "1dd541464692", "e1e26f121106", "43651f8b314e", "f35611002a50", "7e0a05cc95b9",
]

test "every morning of 2027 keeps its five puzzles" {
  set_time_limit(600s)
  month = each(1..=12)
  expect month_fingerprint(month) == published_months[month - 1]
}
