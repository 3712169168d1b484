import ./samples { drive, headings, maze_along, round_the_balloon, signs_along }

// A # for each lane of this drive that's on no shortcut, and a dot for each of the others.
fn missed_lanes(maze: Maze, compass_points: Str) -> Text {
  signs_along(compass_points, "A".repeat(headings(compass_points).size))
    .map(sign => if all_shortcuts(maze).all(way => is_off(sign.site, way)) { "#" } else { "." })
    .join("")
}

test "the shortcut misses a balloon and its stem, but not the lane beyond its sharp corner" {
  expect missed_lanes(maze_along(round_the_balloon), round_the_balloon) == "..#########."
}

test "a lane is on a shortcut if it's on any way that ties" {
  var maze = maze_along("NE E SE E")
  expect missed_lanes(maze, "NE E SE E") == "...."
  maze.lay_track(maze.start, headings("SE E NE E"))
  expect missed_lanes(maze, each("NE E SE E", "SE E NE E")) == "...."
}

test "a way that's one lane longer is no shortcut" {
  var maze = maze_along("NE E SE E")
  maze.lay_track(maze.start, headings("E E E"))
  expect missed_lanes(maze, "NE E SE E") == "####"
  expect missed_lanes(maze, "E E E") == "..."
}

test "each way that ties is a shortcut" {
  var maze = maze_along("NE E SE E")
  maze.lay_track(maze.start, headings("SE E NE E"))
  expect all_shortcuts(maze) == [drive(maze.start, "NE E SE E"), drive(maze.start, "SE E NE E")]
}
