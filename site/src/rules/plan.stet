// The player's plan of the maze, on which each edge is marked as a wall or an opening, or left
// blank.
import ./grid { Edge, Grid, Room, Side, edge_slots, room_slots }
import ./maze { Maze, has_no_opening_to_spare }

pub table Mark | symbol: u8 | noun: Str {
  blank        | '.'        | "unmarked"
  wall         | '#'        | "a wall"
  open         | 'o'        | "an opening"
}

pub fn Mark.next(self) -> Mark {
  match self {
    :blank => :wall
    :wall => :open
    :open => :blank
  }
}

// Each mark is kept twice, once for each room that it touches.
pub type Plan { pub readonly grid: Grid, pub readonly gate: Edge, marks: List<Mark> }
  claim @marks.size == edge_slots
  // An edge has the same mark on both of its sides.
  claim every edge: Edge {
    if @grid.has(edge.room) and @grid.across(edge) is some(other_side) {
      @marks[edge.slot()] == @marks[other_side.slot()]
    }
  }
  // Nothing breaks through the outer wall, or shuts the gate.
  claim every edge: Edge {
    if @grid.has(edge.room) and @grid.across(edge) is none {
      @marks[edge.slot()] == if edge == @gate { Mark.open } else { Mark.wall }
    }
  }

// The outer wall and the gate are given.
pub fn Plan.new(floor: Grid, gate: Edge) -> Plan {
  require floor.has(gate.room) and floor.across(gate) is none
  claim result.grid == floor and result.gate == gate
  claim every edge: Edge {
    if floor.is_inner(edge) { result.mark(edge) == :blank }
  }

  var marks = List.filled(edge_slots, Mark.wall)
  marks[gate.slot()] = :open

  var plan = Plan { grid: floor, gate, marks }
  for edge in floor.inner_edges() { plan.set(edge, :blank) }
  plan
}

pub fn Plan.mark(self, edge: Edge) -> Mark { @marks[edge.slot()] }

// This does nothing to the outer wall or the gate.
pub fn Plan.set(edit self, edge: Edge, mark: Mark) {
  claim @grid == old @grid and @gate == old @gate
  claim every other: Edge {
    is_changed = @grid.is_inner(edge) and (other == edge or other == @grid.across(edge))
    @mark(other) == if is_changed { mark } else { old @mark(other) }
  }

  if not @grid.has(edge.room) { return }
  other_side = @grid.across(edge) else return
  @marks[edge.slot()] = mark
  @marks[other_side.slot()] = mark
}

// Repeats the change from `before` to `after` on a plan that may have other marks.
pub fn Plan.with_change(self, before: Plan, after: Plan) -> Plan {
  require before.grid == @grid and after.grid == @grid
  claim result.grid == @grid and result.gate == @gate
  claim every edge: Edge {
    if @grid.is_inner(edge) {
      result.mark(edge)
        == if before.mark(edge) == after.mark(edge) { @mark(edge) } else { after.mark(edge) }
    }
  }

  var plan = self
  edges = @grid.inner_edges()
  for at, edge in edges {
    invariant every it in edges {
      is_changed = edges[..at].has(it) and before.mark(it) != after.mark(it)
      plan.mark(it) == if is_changed { after.mark(it) } else { @mark(it) }
    }

    if before.mark(edge) != after.mark(edge) { plan.set(edge, after.mark(edge)) }
  }

  plan
}

pub fn Plan.edges_marked(self, mark: Mark) -> List<Edge> {
  @grid.inner_edges().filter(edge => @mark(edge) == mark)
}

pub fn Plan.sides_marked(self, room: Room, mark: Mark) -> List<Edge> {
  Side.all.map(side => room.edge(side)).filter(edge => @mark(edge) == mark)
}

// Whether a walk goes through an edge that's marked as a wall.
pub fn Plan.blocks(self, walk: [Room]) -> Bool {
  for at in 1..walk.size {
    walls = @sides_marked(walk[at - 1], :wall)
    if walls.any(wall => @grid.across(wall)?.room == walk[at]) { return true }
  }

  false
}

pub fn true_mark(maze: Maze, edge: Edge) -> Mark {
  if maze.is_open(edge) { :open } else { :wall }
}

// This is the plan that the replay draws.
pub fn Plan.of(maze: Maze) -> Plan {
  claim result.grid == maze.grid and result.gate == maze.gate
  claim result.has_every_wall(maze) and result.has_every_opening(maze)

  var plan = Plan(maze.grid, maze.gate)
  edges = maze.grid.inner_edges()
  for at, edge in edges {
    invariant every done in edges[..at] { plan.mark(done) == true_mark(maze, done) }

    plan.set(edge, true_mark(maze, edge))
  }

  proof one_side_is_enough(plan, maze, edges)
  plan
}

// Whether no opening is marked as a wall, and no wall as an opening, from either side.
pub spec fn Plan.is_true_of(self, maze: Maze) -> Bool {
  every edge: Edge {
    if maze.grid.is_inner(edge) {
      @mark(edge) != if maze.is_open(edge) { Mark.wall } else { Mark.open }
    }
  }
}

spec fn Plan.has_every_wall(self, maze: Maze) -> Bool {
  every edge: Edge {
    if maze.grid.is_inner(edge) and not maze.is_open(edge) { @mark(edge) == :wall }
  }
}

spec fn Plan.has_every_opening(self, maze: Maze) -> Bool {
  every edge: Edge {
    if maze.grid.is_inner(edge) and maze.is_open(edge) { @mark(edge) == :open }
  }
}

// `Grid.inner_edges` lists each edge from just one side, and the other side is the same.
proof fn one_side_is_enough(plan: Plan, maze: Maze, edges: [Edge]) {
  require plan.grid == maze.grid and edges == maze.grid.inner_edges()
  claim every edge: Edge {
    if maze.grid.has(edge.room) and maze.grid.across(edge) is some(back) {
      (edges.has(edge) or edges.has(back))
        and maze.is_open(edge) == maze.is_open(back)
        and plan.mark(edge) == plan.mark(back)
    }
  }
}

pub fn Plan.mistakes(self, maze: Maze) -> List<Edge> {
  require @grid == maze.grid
  claim result.is_empty() == @is_true_of(maze)

  @grid.inner_edges().filter(edge => @mark(edge) != :blank and @mark(edge) != true_mark(maze, edge))
}

// All of the walls or all of the openings are enough, since either one settles the other.
pub fn Plan.solves(self, maze: Maze) -> Bool {
  require @grid == maze.grid
  claim result == (@is_true_of(maze) and (@has_every_wall(maze) or @has_every_opening(maze)))

  blanks = @edges_marked(:blank)

  // The list has each blank from just one side, which is as open as the other.
  prove every edge: Edge {
    if @grid.has(edge.room) and @grid.across(edge) is some(back) and @mark(edge) == :blank {
      (blanks.has(edge) or blanks.has(back)) and maze.is_open(edge) == maze.is_open(back)
    }
  }

  @mistakes(maze).is_empty()
    and (blanks.all(edge => maze.is_open(edge)) or blanks.all(edge => not maze.is_open(edge)))
}

// Nobody wins while their marks leave the maze in doubt: any maze that they fit is that same maze.
pub proof fn a_win_leaves_no_doubt(plan: Plan, maze: Maze, other: Maze, edge: Edge) {
  require plan.grid == maze.grid and other.grid == maze.grid and other.gate == maze.gate
  require plan.solves(maze) and plan.is_true_of(other)
  claim other.is_open(edge) == maze.is_open(edge)

  if plan.has_every_wall(maze) {
    has_no_opening_to_spare(maze, other, edge)
  } else {
    has_no_opening_to_spare(other, maze, edge)
  }
}

// Whether there are enough marks to solve a maze, if they were all true.
pub fn Plan.is_full(self) -> Bool {
  @edges_marked(:wall).size >= @grid.wall_count()
    or @edges_marked(:open).size >= @grid.opening_count()
}

// Whether one can step from some of these rooms into `room`.
pub spec fn Plan.leads_to(
  self,
  from: [Room],
  room: Room,
  can_pass: pure fn(Mark, Room) -> Bool,
) -> Bool {
  any edge: Edge {
    from.has(edge.room)
      and @grid.across(edge) is some(beyond)
      and beyond.room == room
      and can_pass(@mark(beyond), room)
  }
}

// Lists the rooms that can be reached from `starts`. `can_pass` is given an edge's mark and the
// room beyond it.
pub fn Plan.spread(self, starts: [Room], can_pass: pure fn(Mark, Room) -> Bool) -> List<Room> {
  // It misses no room that can be reached.
  claim every room: Room {
    if starts.has(room) or @leads_to(result, room, can_pass) { result.has(room) }
  }

  // Each room is a start, or is reached from one that's listed before it.
  claim every at in 0..result.size {
    starts.has(result[at]) or @leads_to(result[..at], result[at], can_pass)
  }

  var reached = List<Room>(), is_reached = [false; room_slots]
  var waiting: List<Room> = starts
  while waiting.pop() is some(room) {
    invariant every it: Room { is_reached[it.slot()] == reached.has(it) }
    invariant every it: Room {
      (reached.has(it) or waiting.has(it)) == (starts.has(it) or @leads_to(reached, it, can_pass))
    }

    if is_reached[room.slot()] { continue }
    is_reached[room.slot()] = true
    reached.push(room)
    for side in Side.all {
      beyond = @grid.across(room.edge(side)) else continue
      if can_pass(@mark(beyond), beyond.room) { waiting.push(beyond.room) }
    }
  }

  reached
}

// The groups of rooms that the marked openings join.
pub type Pieces { pub readonly all: List<List<Room>>, numbers: List<Int?> }

pub fn Plan.pieces(self) -> Pieces {
  var all = List<List<Room>>(), numbers: List<Int?> = List.filled(room_slots, none)
  for start in @grid.rooms() {
    if numbers[start.slot()] is not none { continue }
    piece = @spread([start], (mark, _) => mark == :open)
    for room in piece { numbers[room.slot()] = all.size }
    all.push(piece)
  }

  Pieces { all, numbers }
}

pub fn Pieces.are_joined(self, a: Room, b: Room) -> Bool {
  @numbers[a.slot()] == @numbers[b.slot()]
}

// A plan is saved as one symbol for each inner edge.
pub fn Plan.symbols(self) -> Text {
  @grid.inner_edges().map(edge => @mark(edge).symbol).utf8_lossy()
}

// Symbols that were saved for a grid of another size are ignored, and an unknown one is a blank.
pub fn Plan.with_symbols(take self, symbols: Str) -> Plan {
  edges = @grid.inner_edges()
  if symbols.size != edges.size { return self }
  for i, edge in edges {
    @set(edge, Mark.all.first_where(mark => mark.symbol == symbols[i]) else :blank)
  }

  self
}
