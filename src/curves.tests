fn is_near(a: Point, b: Point) -> Bool { (a - b).length() < 0.01 }

test "each lane ends where the next begins and points the same way, as do lines beside them" {
  from = Pose { cell: Cell { x: 3, y: 1 }, heading: each(Direction.all) }
  exit = from.heading.turned(each(-2..=2))
  shift = each(0.0, -8.0, 8.0)
  first = drive(from, exit).shifted(shift)
  second = drive(from.cell.exit(exit), exit.turned(each(-2..=2))).shifted(shift)
  expect is_near(first.point_at(first.length), second.start)
  expect is_near(unit(first.angle_at(first.length)), unit(second.angle))
}

test "a curve and its middle part have the same midpoint" {
  curve =
    drive(Pose { cell: Cell { x: 0, y: 0 }, heading: :east }, Direction.east.turned(each(-2..=2)))
  expect is_near(curve.middle(40.0).point_at(20.0), curve.point_at(curve.length / 2.0))
}

test "the distance to a curve is the least distance to a point on it" (x: i8, y: i8) {
  curve = drive(
    Pose { cell: Cell { x: 0, y: 0 }, heading: :south_east },
    Direction.south_east.turned(each(-1..=1)),
  )
  point = vec2(F64(x), F64(y)) * 3.0
  distances =
    List.filled_by(201, step => (curve.point_at(curve.length * F64(step) / 200.0) - point).length())
  expect distances.min() is some(least) and -0.001 < least - curve.distance_to(point) < 0.5
}

test "paths are lines and arcs" {
  from = Pose { cell: Cell { x: 2, y: 2 }, heading: :east }
  expect drive(from, :east).path() == "M 86.6 300.0 L 259.8 300.0"
  expect drive(from, :south_east).path() == "M 86.6 300.0 A 150.0 150.0 0 0 1 216.5 375.0"
  expect drive(from, :north_west).path() == "M 86.6 300.0 A 50.0 50.0 0 0 0 129.9 225.0"
}

test "a coordinate is rounded as it's written, even near a tie" {
  expect coordinates(vec2(0.15, 0.25)) == "0.1 0.3"
  expect as_written(0.15) == 0.1 and as_written(0.25) == 0.3
}
