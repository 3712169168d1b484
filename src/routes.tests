import ./samples { drive, headings, maze_along, over_the_bridge, pose, round_the_balloon }
import ./shortcuts { one_shortcut }

test "the shortest route goes round the balloon, and the shortcut turns sharply for the shop" {
  balloon = maze_along(round_the_balloon)
  expect shortest_route(balloon) == drive(balloon.start, round_the_balloon)
  expect one_shortcut(balloon)
    == [balloon.start, pose(2, 2, :east), pose(4, 2, :east), balloon.finish]
}

test "not even the shortcut jumps off a bridge" {
  curl = maze_along(over_the_bridge)
  expect shortest_route(curl) == drive(curl.start, over_the_bridge)
  expect one_shortcut(curl) == drive(curl.start, over_the_bridge)
}

test "either way round the balloon is legal" {
  balloon = maze_along(round_the_balloon)
  expect is_legal(balloon, drive(balloon.start, round_the_balloon))
  expect is_legal(balloon, drive(balloon.start, "E E E SE E NE NW W SW W W SW"))
}

test "it's illegal to turn sharply, reverse, stop short, start late or change lanes at a bridge" {
  balloon = maze_along(round_the_balloon)
  route = drive(balloon.start, round_the_balloon)
  expect not is_legal(balloon, one_shortcut(balloon) else panic("the lanes are connected"))
  expect not is_legal(balloon, drive(balloon.start, "E E W SW"))
  expect not is_legal(balloon, route[..route.size - 1])
  expect not is_legal(balloon, route[1..])
  expect not is_legal(balloon, [])

  curl = maze_along(over_the_bridge)
  expect not is_legal(curl, drive(curl.start, "E SE SE"))
}

test "with nowhere to turn around, there's a shortcut but no route" {
  var maze = maze_along("E E E")
  maze.lay_track(pose(2, 2, :west), headings("SW"))
  maze.finish = pose(1, 3, :south_west)
  expect shortest_route(maze) is none
  expect one_shortcut(maze) is not none
}

test "the balloon's stem is unavoidable both ways, but its rim can be driven either way" {
  balloon = maze_along(round_the_balloon)
  stem = pose(6, 2, :east)
  rim = pose(9, 1, :east)
  expect is_unavoidable(balloon, each(balloon.start, stem, stem.reversed(), balloon.finish))
  expect not is_unavoidable(balloon, each(rim, rim.reversed(), balloon.start.reversed()))
}

test "the balloon needs its 12 lanes, and no more" {
  lanes = each(0..=30)
  expect needs_at_least(maze_along(round_the_balloon), lanes) == (lanes <= 12)
}
