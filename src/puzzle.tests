import ./samples { drive, headings, maze_along, over_the_bridge, pose, round_the_balloon }

test "a maze that needs its balloon is a puzzle" {
  puzzle = judge(maze_along(round_the_balloon))
  expect puzzle.key == drive(puzzle.maze.start, round_the_balloon)
  expect puzzle.two_way_gate == pose(4, 2, :east)
}

test "a maze is rejected if its shortcut is legal" {
  expect judge(maze_along(each("E E E", over_the_bridge))) fails Rejection.shortcut_is_legal
}

// A balloon maze with room for a second way to the shop. Its shortcut takes 5 lanes, and its
// loop 14.
fn with_bypass(compass_points: Str) -> Maze {
  var maze = maze_along("E E E E NE E SE SW W NW W W SW SW")
  maze.lay_track(maze.start, headings(compass_points))
  maze
}

test "a maze is rejected if a legal route ties with its shortcut" {
  expect judge(with_bypass("SE SE E NW SW")) fails Rejection.shortcut_is_legal
}

test "a maze is rejected if any route needs no loop, even one that's longer than the key" {
  bypass = each("SE SW E E NW SW", "NE NE E E E E E SE SW SE SW W W W W NW SW")
  expect judge(with_bypass(bypass)) fails Rejection.needs_no_loop
}

test "a maze is rejected if it has a dead end" {
  var maze = maze_along(round_the_balloon)
  maze.lay_track(maze.start, headings("NE"))
  expect judge(maze) fails Rejection.not_joined_up
}

test "a maze is rejected if the shop can't be reached" {
  // The tractor joins a ring counterclockwise, and the only exit is clockwise.
  var maze = maze_along("E E NE NW W SW SE E")
  maze.lay_track(pose(5, 1, :south_east), headings("E"))
  maze.finish = pose(7, 1, :east)
  expect judge(maze) fails Rejection.no_route
}

test "a maze is rejected if it has a hairpin, to either side" {
  expect judge(
    maze_along(each("E E E NE SE W W W SW", "E E E SE NE W W W SW"))
  ) fails Rejection.hairpin
}

test "a maze is rejected if it has a ring that only crosses the other lanes by bridges" {
  var maze = maze_along(round_the_balloon)
  maze.lay_track(pose(11, 1, :east), headings("SE SW W NW NE E"))
  expect judge(maze) fails Rejection.unreachable_lane
}
