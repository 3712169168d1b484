// The shapes of lanes: straight lines and arcs of circles, in the picture's units.
import math { pi }
import vectors { Vec2, vec2 }
import ./grid { Cell, Direction, Pose }
import ./maze { Field }
import ./tiles { Lane }

pub type Point = Vec2<F64>

pub const half_cell = 86.6025  // From a cell's center to a gate, if its sides are 100 long.
pub const row_height = 150.0

pub fn center(cell: Cell) -> Point { vec2(F64(cell.x) * half_cell, F64(cell.y) * row_height) }

// How far the cells' centers reach to the east and the south. The first is at (0, 0).
pub fn extent(field: Field) -> Point {
  center(Cell { x: 2 * field.columns - 1, y: field.rows - 1 })
}

// Angles are in radians, clockwise from east. Curvature is 1 / radius, and is positive to the
// right.
pub data Curve { start: Point, angle: F64, curvature: F64 = 0.0, length: F64 }

// The way that a tractor goes from this gate to the given side of the cell in front of it.
pub fn drive(from: Pose, exit: Direction) -> Curve {
  require exit != from.entry()

  angle = F64(Int(from.heading)) * pi / 3.0
  start = center(from.cell) - unit(angle) * half_cell
  if exit == from.heading { return Curve { start, angle, length: 2.0 * half_cell } }

  sixths = (Int(exit) - Int(from.heading) + 3).floor_mod(6) - 3
  turn = F64(sixths) * pi / 3.0
  curvature = (turn / 2.0).tan() / half_cell
  Curve { start, angle, curvature, length: turn / curvature }
}

pub fn of_lane(cell: Cell, lane: Lane) -> Curve {
  drive(Pose { cell, heading: lane.from.opposite() }, lane.to)
}

fn unit(angle: F64) -> Point { vec2(angle.cos(), angle.sin()) }

fn to_the_right(angle: F64) -> Point { unit(angle + pi / 2.0) }

pub fn Curve.angle_at(self, distance: F64) -> F64 { @angle + @curvature * distance }

pub fn Curve.point_at(self, distance: F64) -> Point {
  if @curvature == 0.0 { return @start + unit(@angle) * distance }
  @start + (to_the_right(@angle) - to_the_right(@angle_at(distance))) * (1.0 / @curvature)
}

// How far a point is from the nearest part of the curve.
pub fn Curve.distance_to(self, point: Point) -> F64 {
  // These are measured from the middle, so that a point beyond an arc is given to its nearer end.
  half = @length / 2.0
  offset = point - @point_at(half)
  heading = unit(@angle_at(half))
  (ahead, right) = (heading.dot(offset), heading.cross(offset))
  along = if @curvature == 0.0 {
    ahead
  } else {
    (@curvature * ahead).atan2(1.0 - @curvature * right) / @curvature
  }

  (point - @point_at(half + along.clamp(-half, half))).length()
}

// The part of this length that's in the middle.
pub fn Curve.middle(self, length: F64) -> Curve {
  skipped = (@length - length) / 2.0
  Curve { ..self, start: @point_at(skipped), angle: @angle_at(skipped), length }
}

// The parallel curve that's this far to the right, or to the left if it's negative.
pub fn Curve.shifted(self, distance: F64) -> Curve {
  stretch = 1.0 - @curvature * distance
  Curve {
    start: @start + to_the_right(@angle) * distance,
    angle: @angle,
    curvature: @curvature / stretch,
    length: @length * stretch,
  }
}

fn written(coordinate: F64) -> Text { coordinate.to_fixed(1) }

pub fn coordinates(point: Point) -> Text { "{written(point.x)} {written(point.y)}" }

// The number that `coordinates` puts in the file. `round_to` can differ from it near a tie.
pub fn as_written(coordinate: F64) -> F64 {
  written(coordinate).to_float() else panic("a number can be read back")
}

// The data for an SVG path. No lane turns as much as a half circle, so the large-arc flag is 0.
pub fn Curve.path(self) -> Text {
  start = coordinates(@start)
  end = coordinates(@point_at(@length))
  if @curvature == 0.0 { return "M {start} L {end}" }

  radius = (1.0 / @curvature.abs()).to_fixed(1)
  sweep = if @curvature > 0.0 { 1 } else { 0 }
  "M {start} A {radius} {radius} 0 0 {sweep} {end}"
}
