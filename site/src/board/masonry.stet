// The floor and the walls.
import ../rules/grid { Edge, Grid, column_letter }
import ../rules/plan { Plan }
import ./geometry { along, in_room, on_edge }

// A blank edge shows as a groove between two tiles, and an opening paves it over.
pub view Floor(plan: Plan) {
  live extent = 100 * plan.grid.size

  <rect class="ground" x="-9" y="-9" width={@extent + 18} height={@extent + 18} rx="2"/>
  for edge in plan.edges_marked(:blank) key edge.slot() { <path class="blank" d={along(edge)}/> }
  for room in plan.grid.rooms() key room.slot() {
    <rect
      class="tile"
      class.shut={plan.sides_marked(room, :open).is_empty()}
      transform={in_room(room)}
      x="-45"
      y="-45"
      width="90"
      height="90"
    />
  }
  for edge in plan.edges_marked(:open) key edge.slot() {
    <rect class="opening" transform={on_edge(edge)} x="-45" y="-7" width="90" height="14"/>
  }
  for i in 0..plan.grid.size {
    <text class="legend" x={100 * i + 50} y="-20">"{column_letter(i)}"</text>
    <text class="legend" x="-21" y={100 * i + 50}>"{i + 1}"</text>
  }
}

pub view Gate(gate: Edge) {
  <g class="gate" transform={in_room(gate.room)}>
    <rect class="tile" x="-45" y="43" width="90" height="19"/>
    <path class="stairs" d="M -50 66 H 50 M -56 73 H 56"/>
    <text class="legend" x="-33" y="86">"↑ in"</text>
    <text class="legend" x="31" y="86">"out ↓"</text>
  </g>
}

pub view Walls(plan: Plan) {
  for edge in outer_walls(plan) key edge.slot() { <path class="outer-wall" d={along(edge)}/> }
  for edge in plan.edges_marked(:wall) key edge.slot() { <path class="wall" d={along(edge)}/> }
  <path class="posts" d={posts(plan.grid)}/>
}

fn outer_walls(plan: Plan) -> List<Edge> {
  plan.grid.rooms()
    .flat_map(room => plan.sides_marked(room, :wall))
    .filter(edge => plan.grid.across(edge) is none)
}

fn posts(floor: Grid) -> Text {
  var path = ""
  for row in 0..=floor.size {
    for column in 0..=floor.size {
      path.add("M {100 * column - 6} {100 * row - 6} h 12 v 12 h -12 z ")
    }
  }

  path
}
