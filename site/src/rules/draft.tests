import ./samples { edge, small_plan }

test "the premise keeps its age when it's switched, from either side, and loses it when it's cleared" {
  var draft = Draft(small_plan()).supposing()
  draft.set(edge("B2", :west), :wall)
  draft.set(edge("A1", :east), :wall)
  draft.set(edge("A2", :east), :open)
  expect draft.premise() == Stroke { edge: edge("A2", :east), mark: :open }

  draft.set(edge("B2", :west), :blank)
  draft.set(edge("B2", :west), :wall)
  expect draft.premise() == Stroke { edge: edge("A1", :east), mark: :wall }
}

test "chalk leaves the ink, the outer wall and the gate alone" {
  before = Draft(small_plan(open: [edge("A1", :east)], walls: [edge("A1", :south)])).supposing()
  var draft = copy before
  for fixed in [edge("B1", :west), edge("A1", :south), edge("A1", :north), edge("B3", :south)] {
    draft.set(fixed, each(Mark.all))
  }

  expect draft == before
}

test "with no chalk a supposition can only be dropped, and with none nothing can end" {
  expect Ending.all.filter(it => Draft(small_plan()).supposing().can_end(it)) == [Ending.drop]
  expect not Ending.all.any(it => Draft(small_plan()).can_end(it))
}

test "chalk is saved in order, and what can't be read or is inked is ignored" {
  ink = small_plan(walls: [edge("A1", :south)])
  draft = Draft.read(ink, "o11 #1 #12 #-1 x3 é2 # .4 #0")
  expect draft.chalk_words() == "o11 #0" and draft.plan().symbols() == "##.........o"
  expect Draft.read(ink, "").is_supposing and not Draft.read(ink, none).is_supposing
}

// Reads the first few edges' ink, and the chalk.
fn draft_of(ink: Str, chalk: Str?) -> Draft {
  Draft.read(small_plan().with_symbols(ink.pad_end(12, fill: '.')), chalk)
}

test "ink from a tab that missed the supposition stays, and replaces the chalk on its edge" {
  merged = draft_of("", "#0 #2").with_change(draft_of("", none), draft_of("o", none))
  expect merged == draft_of("o", "#2")
}

test "chalk from a tab that missed some marks is the newest, and spares them" {
  (before, after) = (draft_of("", "#0 #1 #2"), draft_of("", "o0 #2 #4 #5"))
  expect draft_of("....o", "#0 #1 o2 #3").with_change(before, after)
    == draft_of("....o", "o0 o2 #3 #5")
}

test "a tab that missed the end changes nothing, by chalking or by ending it again" {
  (ended, before) = (draft_of(each("", "o"), none), draft_of("", "#0"))
  expect ended.with_change(before, draft_of("", "#0 #1")) == ended
  expect ended.with_change(before, before.ended(each(Ending.all))) == ended
}

test "a tab that missed nothing gets just what it asked for, such as its premise back" {
  (before, after) = (draft_of("", "#1"), draft_of("", "#0 #1"))
  expect before.with_change(before, after) == after
}

// There are few edges, so that steps often name the same one.
type Place = Int where 0 <= it < 4
type Step = mark(place: Place, is_from_behind: Bool, mark: Mark) | suppose | end(Ending)

// This is a plain model, in which each edge has a mark and, if that's chalk, the time it was made.
data Cell { mark: Mark = :blank, chalked_at: Int? = none }

test "a draft agrees with a plain model, and reads back as it was saved" (steps: List<Step>) {
  edges = small_plan().grid.inner_edges()
  var draft = Draft(small_plan()), cells = List.filled(4, Cell {}), is_supposing = false
  for now, step in steps {
    oldest = [0, 1, 2, 3]
      .filter(i => cells[i].chalked_at is not none)
      .min_by(i => cells[i].chalked_at else 0)
    expect draft.premise() == oldest.map(i => Stroke { edge: edges[i], mark: cells[i].mark })

    match step {
      :mark(place, is_from_behind, mark) => {
        behind = draft.ink.grid.across(edges[place]) else panic("it's an inner edge")
        draft.set(if is_from_behind { behind } else { edges[place] }, mark)

        was = cells[place]
        if not is_supposing {
          cells[place].mark = mark
        } else if was.mark == :blank or was.chalked_at is not none {
          cells[place] = if mark == :blank {
            Cell {}
          } else {
            Cell { mark, chalked_at: was.chalked_at else now }
          }
        }
      }
      :suppose => (draft, is_supposing) = (draft.supposing(), true)
      :end(ending) => {
        expect draft.can_end(ending) == (is_supposing and (ending == :drop or oldest is not none))
        if not draft.can_end(ending) { continue }
        (draft, is_supposing) = (draft.ended(ending), false)

        for i in 0..4 {
          if cells[i].chalked_at is none { continue }
          reversed = if cells[i].mark == :open { Mark.wall } else { Mark.open }
          cells[i] = match ending {
            :keep => Cell { mark: cells[i].mark }
            :opposite if oldest == i => Cell { mark: reversed }
            else => Cell {}
          }
        }
      }
    }

    expect draft.is_supposing == is_supposing
    for i, cell in cells {
      expect draft.mark(edges[i]) == cell.mark and draft.plan().mark(edges[i]) == cell.mark
      expect draft.ink.mark(edges[i]) == if cell.chalked_at is none { cell.mark } else { :blank }
    }

    expect Draft.read(draft.ink, draft.chalk_words()) == draft
  }
}
