import ./samples { balloon_puzzle, headings, maze_along, round_the_balloon, secret, signs_along }
import ./search { find_puzzle }
import ./signs { collect }

// Hides a word on the balloon's lanes that are marked with a #, and returns what the key collects.
fn hide_on(text: Str, marks: Str) -> List<Sign>? {
  sites = signs_along(round_the_balloon, marks).map(sign => sign.site)
  placed = hide_among(balloon_puzzle, secret(text), sites, seed: 0, quota: :up_to(3)) catch :word {
    return none
  }

  collect(placed.signs, placed.puzzle.key)
}

// Most of the balloon is level, so it would give most words away. One of all Zs is exempt.
test "the letters are spread along the key" {
  expect hide_on("zzz", "#########..#") == signs_along(round_the_balloon, "..Z...Z....Z")
}

test "the balloon takes five letters and no more, since only one can go on its rim" {
  expect hide_on("zzzzz", "#########..#") == signs_along(round_the_balloon, "ZZZ...Z....Z")
  expect hide_on("zzzzzz", "#########..#") is none
}

test "the last letter is in the second half of the key, or the word doesn't fit" {
  expect hide_on("zzz", "######") is none
  expect hide_on("zzz", "##....#") == signs_along(round_the_balloon, "ZZ....Z")
}

test "each shortest way that cuts a corner misses a sign, or the word doesn't fit" {
  expect hide_on("zzz", "##.........#") is none
  expect hide_on("zzz", "###........#") == signs_along(round_the_balloon, "Z.Z........Z")
}

test "signs that would spell the word down the page are moved, or the word doesn't fit" {
  expect hide_on("hen", "#########..#") == signs_along(round_the_balloon, "..H....E...N")
  expect hide_on("hen", "###........#") is none
}

test "easy seed 215 has seven lanes that every route meets in the same order" {
  cramped = find_puzzle(:easy, 215)
  _ = hide_among(cramped, secret("cabbage"), every_lane(cramped.maze), 215, :up_to(7))
  expect hide_among(
    cramped,
    secret("broccoli"),
    every_lane(cramped.maze),
    215,
    :up_to(8),
  ) fails Misfit.word
}

test "where a fork has room on just one branch, it goes to the wrong turning" {
  (right, wrong) = each(("E NE E", "E SE E"), ("E SE E", "E NE E"))
  var maze = maze_along(right)
  maze.lay_track(maze.start, headings(wrong))
  [fork] = signs_along(wrong, ".#") else panic("it has one sign")
  at_fork = sites_with_room(maze, 33.0).filter(site => site.cell == fork.site.cell)
  expect at_fork.map(site => site.lane) == [fork.site.lane]
}

test "the order of the signs doesn't spell the word, unless every order does" (seed: u64) {
  text = each("EGG", "HEN", "ZZZ")
  placed =
    hide_among(balloon_puzzle, secret(text), every_lane(balloon_puzzle.maze), seed, :up_to(3))
  expect (placed.signs.map(sign => sign.letter) == text.char_list()) == (text == "ZZZ")
}
