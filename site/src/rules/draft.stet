// All of the player's marks: the plan in ink, and the chalk of a supposition.
import ./grid { Edge }
import ./plan { Mark, Plan }

pub data Stroke { edge: Edge, mark: Mark }

pub type Ending = keep | drop | opposite

// The chalk is listed oldest first.
pub type Draft {
  pub readonly ink: Plan,
  pub readonly is_supposing: Bool = false,
  pub readonly chalk: List<Stroke> = [],
}
  claim @is_supposing or @chalk.is_empty()
  // Chalk is a wall or an opening, between two rooms, where there's no ink.
  claim every stroke in @chalk {
    stroke.mark != :blank
      and @ink.grid.as_listed(stroke.edge) == stroke.edge
      and @ink.mark(stroke.edge) == :blank
  }
  // An edge has one chalk mark at most.
  claim every later in 0..@chalk.size {
    every earlier in 0..later { @chalk[earlier].edge != @chalk[later].edge }
  }

pub fn Draft.new(take ink: Plan) -> Draft { Draft { ink } }

pub fn Draft.premise(self) -> Stroke? { @chalk.first() }

// The ink and the chalk together.
pub fn Draft.plan(self) -> Plan {
  claim result.grid == @ink.grid and result.gate == @ink.gate
  claim every stroke in @chalk { result.mark(stroke.edge) == stroke.mark }
  claim every edge: Edge {
    if @chalk_on(edge) is none { result.mark(edge) == @ink.mark(edge) }
  }

  var plan = copy @ink
  for stroke in @chalk { plan.set(stroke.edge, stroke.mark) }
  plan
}

pub fn Draft.chalk_on(self, edge: Edge) -> Stroke? {
  listed = try @ink.grid.as_listed(edge)
  @chalk.first_where(stroke => stroke.edge == listed)
}

pub fn Draft.mark(self, edge: Edge) -> Mark { @chalk_on(edge)?.mark else @ink.mark(edge) }

// Marks in chalk during a supposition, and otherwise in ink.
pub fn Draft.set(edit self, edge: Edge, mark: Mark) {
  claim @is_supposing == old @is_supposing and @ink.grid == old @ink.grid
  claim if @is_supposing { identical(@ink, old @ink) }

  // The mark is made, unless it would be chalk on ink.
  claim if @ink.grid.is_inner(edge) and (not @is_supposing or @ink.mark(edge) == :blank) {
    @mark(edge) == mark
  }

  // The premise stays the premise until it's rubbed out.
  claim if old @premise() is some(first)
      and (mark != :blank or @ink.grid.as_listed(edge) != first.edge) {
    @premise()?.edge == first.edge
  }

  if not @is_supposing { return @ink.set(edge, mark) }

  listed = @ink.grid.as_listed(edge) else return
  if @ink.mark(listed) != :blank { return }

  if @chalk.find_where(stroke => stroke.edge == listed) is some(age) {
    if mark == :blank { _ = @chalk.remove(age) } else { @chalk[age].mark = mark }
  } else if mark != :blank {
    @chalk.push(Stroke { edge: listed, mark })
  }
}

pub fn Draft.supposing(self) -> Draft {
  claim result.is_supposing and identical(result.ink, @ink) and result.chalk == @chalk

  Draft { ..self, is_supposing: true }
}

pub fn Draft.can_end(self, ending: Ending) -> Bool {
  @is_supposing and (ending == :drop or not @chalk.is_empty())
}

pub fn Draft.ended(self, ending: Ending) -> Draft {
  require @can_end(ending)
  claim not result.is_supposing
  claim if ending == :drop { identical(result.ink, @ink) }
  claim if ending == :keep {
    every stroke in @chalk { result.ink.mark(stroke.edge) == stroke.mark }
  }

  // Opposite inks the premise's edge the other way, and no other edge.
  claim if ending == :opposite and @premise() is some(premise) {
    result.ink.mark(premise.edge) != :blank
      and result.ink.mark(premise.edge) != premise.mark
      and every edge: Edge {
        @ink.grid.as_listed(edge) == premise.edge or result.ink.mark(edge) == @ink.mark(edge)
      }
  }

  // No ending changes an inked edge, or inks one that had no chalk.
  claim every edge: Edge {
    if @ink.mark(edge) != :blank or @chalk_on(edge) is none {
      result.ink.mark(edge) == @ink.mark(edge)
    }
  }

  match ending {
    :keep => Draft(@plan())
    :drop => Draft(@ink)
    :opposite => {
      var ink = copy @ink
      ink.set(@chalk[0].edge, if @chalk[0].mark == :wall { :open } else { :wall })
      Draft(ink)
    }
  }
}

// Repeats the change from `before` to `after` on a draft that another tab may have changed.
pub fn Draft.with_change(self, before: Draft, after: Draft) -> Draft {
  require before.ink.grid == @ink.grid and after.ink.grid == @ink.grid
  claim if self == before { result == after } else { result.is_supposing == @is_supposing }

  // A tab that's behind inks none of its chalk, and changes no ink while it's supposing.
  claim if self != before and before.is_supposing { identical(result.ink, @ink) }

  // Ink from a tab that missed the supposition stays, and the chalk on other edges does too.
  claim if not before.is_supposing and not after.is_supposing {
    every edge: Edge {
      if @ink.grid.is_inner(edge) {
        is_changed = before.ink.mark(edge) != after.ink.mark(edge)
        result.ink.mark(edge) == if is_changed { after.ink.mark(edge) } else { @ink.mark(edge) }
      }
    } and result.chalk == @chalk.filter(stroke => result.ink.mark(stroke.edge) == :blank)
  }

  if self == before { return after }

  // To begin or end a supposition here could ink, or wipe, chalk that the player hasn't seen.
  if before.is_supposing != after.is_supposing { return self }

  if not before.is_supposing {
    ink = @ink.with_change(before.ink, after.ink)
    return Draft { ..self, ink, chalk: @chalk.filter(stroke => ink.mark(stroke.edge) == :blank) }
  }

  if not @is_supposing { return self }
  var draft = self
  for stroke in before.chalk {
    if after.chalk_on(stroke.edge) is none { draft.set(stroke.edge, :blank) }
  }

  for stroke in after.chalk {
    if not before.chalk.has(stroke) { draft.set(stroke.edge, stroke.mark) }
  }

  draft
}

// A supposition is saved as a word for each chalk mark, oldest first, such as "#0 o11". That's the
// mark's symbol, and its edge's place in `Grid.inner_edges`.
pub fn Draft.chalk_words(self) -> Text? {
  if not @is_supposing { return none }

  edges = @ink.grid.inner_edges()
  @chalk
    .map(
      it => "{Char(it.mark.symbol)}{edges.find(it.edge) else panic("chalk is on a listed edge")}"
    )
    .join(" ")
}

// A word that can't be read is ignored, and so is one for an inked edge.
pub fn Draft.read(take ink: Plan, chalk_words: Str?) -> Draft {
  words = chalk_words else return Draft(ink)
  edges = ink.grid.inner_edges()
  var draft = Draft(ink).supposing()
  for word in words.bytes.words() {
    mark = Mark.all.first_where(it => it.symbol == word[0]) else continue
    place = word[1..].utf8_lossy().to_int() else continue
    draft.set(edges.get(place) else continue, mark)
  }

  draft
}
