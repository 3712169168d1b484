import ./samples { drive, headings, maze_along, pose, round_the_balloon, signs_along }
import ./shortcuts { one_shortcut }

test "a sign is collected the first time it's driven over, in either direction" {
  balloon = maze_along(round_the_balloon)
  signs = signs_along(round_the_balloon, "A.B.C..D...E")
  expect collect(signs, drive(balloon.start, round_the_balloon)) == signs
  expect collect(signs, drive(balloon.start, "E E E SE E NE NW W SW W W SW"))
      .map(sign => sign.letter)
    == ['A', 'B', 'D', 'C', 'E']
}

test "a driver who takes a sharp corner collects the sign that's just beyond it" {
  signs = signs_along(round_the_balloon, "A.B........C")
  shortcut = one_shortcut(maze_along(round_the_balloon)) else panic("the lanes are connected")
  expect collect(signs, shortcut) == [signs[0], signs[2]]
}

test "a sign isn't collected from the other lane at a fork or an overpass" {
  expect collect(signs_along("E E NE", "..A"), drive(pose(0, 2, :east), "E E E")) == []
  expect collect(signs_along("E E", ".A"), drive(pose(2, 2, :south_east), "SE")) == []
}

test "every route collects the signs before a balloon, one on its rim, and those after it" {
  signs = signs_along(round_the_balloon, "ABC..D.....E")
  expect always_collects(maze_along(round_the_balloon), signs, signs)
  expect always_collects(maze_along(round_the_balloon), signs.reversed(), signs)
}

test "two signs on a balloon's rim can be collected in either order" {
  signs = signs_along(round_the_balloon, "A...B..C....")
  expect not always_collects(maze_along(round_the_balloon), signs, signs)
}

test "it won't do to collect more signs than are wanted, or fewer, or in another order" {
  balloon = maze_along(round_the_balloon)
  signs = signs_along(round_the_balloon, "ABC")
  expect not always_collects(balloon, signs, each(signs[..2], signs[1..], signs.reversed()[..]))
  expect not always_collects(balloon, signs[..2], signs)
}

test "a sign that a longer route can drive around isn't always collected" {
  var maze = maze_along("E E E E")
  signs = signs_along("E E E E", ".A")
  expect always_collects(maze, signs, signs)
  maze.lay_track(maze.start, headings("NE E E SE E"))
  expect not always_collects(maze, signs, signs)
}

test "an unwanted sign does no harm on a wrong turning, until that leads back to the route" {
  var maze = maze_along("E E E E E")
  maze.lay_track(maze.start, headings("NE E E"))
  wanted = signs_along("E E E E E", "....A")
  signs = wanted + signs_along("NE E E", ".X")
  expect always_collects(maze, signs, wanted)
  maze.lay_track(maze.start, headings("NE E E SE E"))
  expect not always_collects(maze, signs, wanted)
}
