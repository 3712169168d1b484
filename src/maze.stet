// A maze, and the turning rule.
import ./grid { Cell, Direction, Pose, cell_at }
import ./tiles { Lane, Tile }

// A rectangle of cells, which are numbered row by row.
pub data Field { columns: Size, rows: Size }

pub fn Field.size(self) -> Int { @columns * @rows }

pub fn Field.cell(self, number: Int) -> Cell { cell_at(number % @columns, number / @columns) }

pub fn Field.cells(self) -> List<Cell> { List.filled_by(@size(), number => @cell(number)) }

pub fn Field.has(self, cell: Cell) -> Bool { 0 <= cell.column() < @columns and 0 <= cell.y < @rows }

pub fn Field.number(self, cell: Cell) -> Int {
  require @has(cell)

  cell.y * @columns + cell.column()
}

// The tractor comes in from its yard at `start`, and drives up to the shop at `finish`.
pub data Maze { field: Field, start: Pose, finish: Pose, tiles: List<Tile> }
  where tiles.size == field.columns * field.rows

pub fn Maze.empty(field: Field, start: Pose, finish: Pose) -> Maze {
  Maze { field, start, finish, tiles: List.filled(field.size(), Tile {}) }
}

pub fn Maze.tile(self, cell: Cell) -> read Tile { @tiles[@field.number(cell)] }

pub fn Maze.lanes(self, cell: Cell) -> [Lane] {
  // This repeats the rule on Lane, which `never_backs_out` would not otherwise see.
  claim every lane in result { lane.from != lane.to }

  if @field.has(cell) { @tile(cell).lanes } else { [] }
}

// Adds whichever lanes are missing for a tractor to leave each cell in turn by these headings.
pub fn Maze.lay_track(edit self, from: Pose, headings: [Direction]) {
  var pose = from
  for heading in headings {
    next = pose.cell.exit(heading)
    if not @moves(pose).has(next) {
      lanes = @lanes(pose.cell) + [Lane { from: pose.entry(), to: heading }]
      @tiles[@field.number(pose.cell)] = Tile { lanes }
    }

    pose = next
  }
}

// The turning rule: a tractor goes from the gate in front of it to a gate of the next cell, along
// a single lane that starts straight ahead.
pub spec fn can_drive(maze: Maze, from: Pose, to: Pose) -> Bool {
  to.cell.x == from.cell.x + to.heading.dx
    and to.cell.y == from.cell.y + to.heading.dy
    and any lane in maze.lanes(from.cell) {
      (lane.from == from.heading.opposite() and lane.to == to.heading)
        or (lane.to == from.heading.opposite() and lane.from == to.heading)
    }
}

// Where the tractor can be after one more lane: nowhere at a dead end, and two places at a fork.
pub fn Maze.moves(self, from: Pose) -> List<Pose> {
  claim every to in result { can_drive(self, from, to) }
  claim every to: Pose {
    if can_drive(self, from, to) { result.has(to) }
  }

  @lanes(from.cell)
    .filter_map(lane => lane.other_end(from.entry()))
    .map(side => from.cell.exit(side))
}

// The harm that the turning rule is there to prevent.
pub proof fn never_backs_out(maze: Maze, from: Pose, to: Pose) {
  require can_drive(maze, from, to)

  claim to.heading.dx != -from.heading.dx or to.heading.dy != -from.heading.dy
}

// How many lanes meet at this gate, counting the driveways at the start and the finish.
pub fn Maze.lanes_at(self, gate: Pose) -> Int {
  back = gate.reversed()
  driveways = [@start, @finish].count(end => end == gate or end == back)
  @moves(gate).size + @moves(back).size + driveways
}

// Every lane carries on at both ends, and a junction has just three lanes. Four would look like an
// overpass, and yet allow more turns than one.
pub fn Maze.is_joined_up(self) -> Bool {
  @field.cells().all(cell => Direction.all.all(side => {
    gate = cell.exit(side)
    has_way_on = gate == @finish or gate.reversed() == @start or @moves(gate).size > 0
    @tile(cell).lanes_at(side) == 0 or (has_way_on and @lanes_at(gate) <= 3)
  }))
}
