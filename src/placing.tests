import ./samples { maze_along, round_the_balloon, secret, signs_along }
import ./search { find_puzzle }
import ./signs { collect }

fn balloon() -> Puzzle {
  puzzle.judge(maze_along(round_the_balloon)) catch _ { panic("it's a puzzle") }
}

// Hides a word on the balloon's lanes that are marked with a #, and returns what the key collects.
fn hide_on(text: Str, marks: Str) -> List<Sign>? {
  sites = signs_along(round_the_balloon, marks).map(sign => sign.site)
  placed = try hide(balloon(), secret(text), sites)
  collect(placed.signs, placed.puzzle.key)
}

test "the letters are spread along the key" {
  expect hide_on("hen", "#########..#") == signs_along(round_the_balloon, "..H...E....N")
}

test "the balloon takes five letters and no more, since only one can go on its rim" {
  expect hide_on("beans", "#########..#") == signs_along(round_the_balloon, "BEA...N....S")
  expect hide_on("carrot", "#########..#") is none
}

test "the last letter is in the second half of the key, or the word doesn't fit" {
  expect hide_on("hen", "######") is none
  expect hide_on("hen", "##....#") == signs_along(round_the_balloon, "HE....N")
}

test "one letter is off the shortcut, or the word doesn't fit" {
  expect hide_on("hen", "##.........#") is none
  expect hide_on("hen", "###........#") == signs_along(round_the_balloon, "H.E........N")
}

test "easy seed 215 has seven lanes that every route meets in the same order" {
  maze_215 = find_puzzle(:easy, 215)
  maze = maze_215.maze
  sites = maze.field.cells().flat_map(cell => maze.lanes(cell).map(lane => Site { cell, lane }))
  expect hide(maze_215, secret("cabbage"), sites) is not none
  expect hide(maze_215, secret("broccoli"), sites) is none
}
