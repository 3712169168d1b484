// A maze, and the turning rule.
import ./grid { Cell, Direction, Pose, cell_at, is_reverse }
import ./tiles { Lane, Tile }

// A rectangle of cells, which are numbered row by row.
pub data Field { columns: Size, rows: Size }

pub fn Field.size(self) -> Int { @columns * @rows }

pub fn Field.cell(self, number: Int) -> Cell { cell_at(number % @columns, number / @columns) }

pub fn Field.cells(self) -> List<Cell> {
  claim every cell: Cell {
    if @has(cell) { result.has(cell) }
  } by {
    prove if @has(cell) { result[cell.y * @columns + cell.column()] == cell }
  }

  List.filled_by(@size(), number => @cell(number))
}

// If just one of x and y is odd, that's a spot between two cells.
pub fn Field.has(self, cell: Cell) -> Bool {
  0 <= cell.column() < @columns and 0 <= cell.y < @rows and cell.x % 2 == cell.y % 2
}

pub fn Field.number(self, cell: Cell) -> Int {
  require @has(cell)

  cell.y * @columns + cell.column()
}

// The tractor comes in from its yard at `start`, and drives up to the shop at `finish`.
pub data Maze { field: Field, start: Pose, finish: Pose, tiles: List<Tile> }
  where tiles.size == field.columns * field.rows

pub fn Maze.empty(field: Field, start: Pose, finish: Pose) -> Maze {
  Maze { field, start, finish, tiles: List.filled(field.size(), Tile {}) }
}

pub fn Maze.tile(self, cell: Cell) -> read Tile { @tiles[@field.number(cell)] }

pub fn Maze.lanes(self, cell: Cell) -> [Lane] {
  if @field.has(cell) { @tile(cell).lanes } else { [] }
}

// Adds whichever lanes are missing for a tractor to leave each cell in turn by these headings.
pub fn Maze.lay_track(edit self, from: Pose, headings: [Direction]) {
  var pose = from
  for heading in headings {
    next = pose.cell.exit(heading)
    if not @moves(pose).has(next) {
      lanes = @lanes(pose.cell) + [Lane { from: pose.entry(), to: heading }]
      @tiles[@field.number(pose.cell)] = Tile { lanes }
    }

    pose = next
  }
}

// The turning rule: a tractor goes from the gate in front of it to a gate of the next cell, along
// a single lane that starts straight ahead.
pub spec fn can_drive(maze: Maze, from: Pose, to: Pose) -> Bool {
  to.cell.x == from.cell.x + to.heading.dx
    and to.cell.y == from.cell.y + to.heading.dy
    and any lane in maze.lanes(from.cell) {
      (lane.from == from.heading.opposite() and lane.to == to.heading)
        or (lane.to == from.heading.opposite() and lane.from == to.heading)
    }
}

// Where the tractor can be after one more lane: nowhere at a dead end, and two places at a fork.
pub fn Maze.moves(self, from: Pose) -> List<Pose> {
  claim every to in result { can_drive(self, from, to) }
  claim every to: Pose {
    if can_drive(self, from, to) { result.has(to) }
  }

  claim result.size == lanes_ahead(self, from)

  @lanes(from.cell)
    .filter_map(lane => lane.other_end(from.entry()))
    .map(side => from.cell.exit(side))
}

// The harm that the turning rule is there to prevent.
pub proof fn never_backs_out(maze: Maze, from: Pose, to: Pose) {
  require can_drive(maze, from, to)

  claim to.heading.dx != -from.heading.dx or to.heading.dy != -from.heading.dy
}

// At an overpass, a tractor leaves by the bridge if and only if it came in by the bridge.
pub proof fn never_jumps_lanes(maze: Maze, from: Pose, to: Pose) {
  require can_drive(maze, from, to)

  claim if maze.tile(from.cell).bridge() is some(bridge) {
    bridge.touches(from.entry()) == bridge.touches(to.heading)
  }
}

// No lane turns the tractor by more than a sixth of a circle.
pub spec fn has_no_hairpin(maze: Maze) -> Bool {
  every from: Pose {
    every to: Pose {
      if can_drive(maze, from, to) {
        (Int(to.heading) - Int(from.heading)).floor_mod(6) is 0 | 1 | 5
      }
    }
  }
}

pub fn Maze.bends_gently(self) -> Bool {
  claim if result { has_no_hairpin(self) }

  @tiles.all(tile => tile.lanes.all(lane => lane.bend() != :tight))
}

// How many lanes meet at this gate, counting the driveways at the start and the finish.
pub fn Maze.lanes_at(self, gate: Pose) -> Int {
  claim every back: Pose {
    if is_reverse(gate, back) { result == ways_on(self, gate) + ways_on(self, back) }
  }

  back = gate.reversed()
  driveways = [@start, @finish].count(end => end == gate or end == back)
  @moves(gate).size + @moves(back).size + driveways
}

// Wherever a lane takes the tractor, it can drive on, unless it's at the shop or back in its yard.
pub spec fn has_no_dead_end(maze: Maze) -> Bool {
  every from: Pose {
    every to: Pose {
      if can_drive(maze, from, to) { can_go_on(maze, to) }
    }
  }
}

spec fn can_go_on(maze: Maze, gate: Pose) -> Bool {
  gate == maze.finish
    or is_reverse(gate, maze.start)
    or any next: Pose { can_drive(maze, gate, next) }
}

// At most three lanes meet anywhere, counting the driveways. Four would look like an overpass, and
// yet allow more turns than one.
pub spec fn has_no_crowded_junction(maze: Maze) -> Bool {
  every gate: Pose { is_uncrowded(maze, gate) }
}

spec fn is_uncrowded(maze: Maze, gate: Pose) -> Bool {
  every back: Pose {
    if is_reverse(gate, back) { ways_on(maze, gate) + ways_on(maze, back) <= 3 }
  }
}

spec fn ways_on(maze: Maze, gate: Pose) -> Int {
  lanes_ahead(maze, gate) + Int(gate == maze.finish) + Int(is_reverse(gate, maze.start))
}

spec fn lanes_ahead(maze: Maze, gate: Pose) -> Int {
  side = gate.heading.opposite()
  maze.lanes(gate.cell).count(lane => lane.from == side or lane.to == side)
}

// Every lane carries on at both ends, and a junction has just three lanes.
pub fn Maze.is_joined_up(self) -> Bool {
  claim if result { has_no_dead_end(self) }
  claim if result { has_no_crowded_junction(self) }

  for cell in @field.cells() {
    if not @is_joined_up_around(cell) { return false }
  }

  proof joined_cells_make_a_joined_maze(self)
  true
}

fn Maze.is_joined_up_around(self, cell: Cell) -> Bool {
  claim if result { is_cell_joined(self, cell) }

  @lanes(cell).all(lane => @is_joined_up_at(cell, lane.from) and @is_joined_up_at(cell, lane.to))
}

fn Maze.is_joined_up_at(self, cell: Cell, side: Direction) -> Bool {
  claim if result { is_side_joined(self, cell, side) }

  gate = cell.exit(side)
  has_way_on = gate == @finish or gate.reversed() == @start or @moves(gate).size > 0
  has_way_on and @lanes_at(gate) <= 3
}

// The two rules, for just the gates at the ends of one cell's lanes.
spec fn is_cell_joined(maze: Maze, cell: Cell) -> Bool {
  every lane in maze.lanes(cell) {
    is_side_joined(maze, cell, lane.from) and is_side_joined(maze, cell, lane.to)
  }
}

spec fn is_side_joined(maze: Maze, cell: Cell, side: Direction) -> Bool {
  every gate: Pose {
    if gate.heading == side
        and gate.cell.x == cell.x + side.dx
        and gate.cell.y == cell.y + side.dy {
      can_go_on(maze, gate) and is_uncrowded(maze, gate)
    }
  }
}

proof fn joined_cells_make_a_joined_maze(maze: Maze) {
  require every cell: Cell { is_cell_joined(maze, cell) }

  claim has_no_dead_end(maze)
  claim has_no_crowded_junction(maze)
}
