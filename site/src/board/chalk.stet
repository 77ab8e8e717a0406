// The marks of a supposition.
import ../rules/draft { Stroke }
import ../rules/plan { Mark }
import ./geometry { on_edge }

// A wall is a broken line, and an opening is a ring. The oldest is the premise, which has a halo.
pub view Chalk(strokes: [Stroke]) {
  if strokes.first() is some(premise) {
    <path class="premise" transform={on_edge(premise.edge)} d={outline(premise.mark)}/>
  }
  for stroke in strokes key stroke.edge.slot() {
    <path
      class="chalk chalk-{stroke.mark.name}"
      transform={on_edge(stroke.edge)}
      d={outline(stroke.mark)}
    />
  }
}

fn outline(mark: Mark) -> Str {
  if mark == :wall {
    "M -39 -7 h 21 v 14 h -21 Z M -10.5 -7 h 21 v 14 h -21 Z M 18 -7 h 21 v 14 h -21 Z"
  } else {
    "M -14 0 a 14 14 0 1 0 28 0 a 14 14 0 1 0 -28 0 M -6 0 a 6 6 0 1 1 12 0 a 6 6 0 1 1 -12 0"
  }
}
