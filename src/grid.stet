// The honeycomb that the tracks are laid on. It's never drawn.
//
// A lane runs from the middle of one side of a cell to the middle of another, and meets both at a
// right angle. So lanes in neighboring cells always join smoothly, at a point called a gate.

// A heading, or the side of a cell that lies that way. They go clockwise, and y grows southward.
pub table Direction | dx: Int | dy: Int {
  east              | 2       | 0
  south_east        | 1       | 1
  south_west        | -1      | 1
  west              | -2      | 0
  north_west        | -1      | -1
  north_east        | 1       | -1
}

pub fn Direction.turned(self, sixths_clockwise: Int) -> Direction {
  Direction.all[(Int(self) + sixths_clockwise).floor_mod(6)]
}

pub fn Direction.opposite(self) -> Direction {
  claim result.dx == -@dx and result.dy == -@dy

  match self {
    :east => :west
    :south_east => :north_west
    :south_west => :north_east
    :west => :east
    :north_west => :south_east
    :north_east => :south_west
  }
}

// x counts half cells, since each odd row is shifted half a cell to the east.
pub data Cell { x: Int, y: Int }

pub fn cell_at(column: Int, row: Int) -> Cell { Cell { x: 2 * column + row.floor_mod(2), y: row } }

pub fn Cell.column(self) -> Int { @x.floor_div(2) }

pub fn Cell.neighbor(self, side: Direction) -> Cell { Cell { x: @x + side.dx, y: @y + side.dy } }

// Where a tractor is and which way it faces: it's at a gate, about to drive into `cell`.
pub data Pose { cell: Cell, heading: Direction }

// The pose of a tractor that's leaving this cell by the given side.
pub fn Cell.exit(self, side: Direction) -> Pose { Pose { cell: @neighbor(side), heading: side } }

// The side of its cell that the tractor is coming in by.
pub fn Pose.entry(self) -> Direction { @heading.opposite() }

// The same gate, facing the other way.
pub fn Pose.reversed(self) -> Pose { @cell.exit(@entry()) }

// What `reversed` means, for claims.
pub spec fn is_reverse(pose: Pose, back: Pose) -> Bool {
  back.heading == pose.heading.opposite()
    and back.cell.x == pose.cell.x - pose.heading.dx
    and back.cell.y == pose.cell.y - pose.heading.dy
}

test "a tractor that's turned around twice is as it was" (column: i8, row: i8, heading: Direction) {
  pose = Pose { cell: cell_at(column, row), heading }
  expect pose.reversed() != pose
  expect pose.reversed().reversed() == pose
}

test "three sixths of a turn face the opposite way" {
  direction = each(Direction.all)
  expect direction.turned(each(3, -3)) == direction.opposite()
}

test "the cells beyond two adjacent sides are neighbors" (column: i8, row: i8, side: Direction) {
  cell = cell_at(column, row)
  expect cell.column() == column
  expect cell.neighbor(side).neighbor(side.turned(2)) == cell.neighbor(side.turned(1))
}
