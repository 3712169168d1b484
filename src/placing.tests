import ./samples { balloon_puzzle, headings, maze_along, round_the_balloon, secret, signs_along }
import ./search { find_puzzle }
import ./signs { collect }

// Hides a word on the balloon's lanes that are marked with a #, and returns what the key collects.
fn hide_on(text: Str, marks: Str) -> List<Sign>? {
  sites = signs_along(round_the_balloon, marks).map(sign => sign.site)
  placed = hide_among(balloon_puzzle, secret(text), sites, seed: 0, quota: :up_to(3)) catch :word {
    return none
  }

  collect(placed.signs, placed.puzzle.key)
}

// Most of the balloon is level, so it would give most words away. One of all Zs is exempt.
test "the letters are spread along the key" {
  expect hide_on("zzz", "#########..#") == signs_along(round_the_balloon, "..Z...Z....Z")
}

test "the balloon takes five letters and no more, since only one can go on its rim" {
  expect hide_on("zzzzz", "#########..#") == signs_along(round_the_balloon, "ZZZ...Z....Z")
  expect hide_on("zzzzzz", "#########..#") is none
}

test "the last letter is in the second half of the key, or the word doesn't fit" {
  expect hide_on("zzz", "######") is none
  expect hide_on("zzz", "##....#") == signs_along(round_the_balloon, "ZZ....Z")
}

test "one letter is off the shortcut, or the word doesn't fit" {
  expect hide_on("zzz", "##.........#") is none
  expect hide_on("zzz", "###........#") == signs_along(round_the_balloon, "Z.Z........Z")
}

test "signs that would spell the word down the page are moved, or the word doesn't fit" {
  expect hide_on("hen", "#########..#") == signs_along(round_the_balloon, "..H....E...N")
  expect hide_on("hen", "###........#") is none
}

// Every way to choose this many of the sites, in their order.
fn selections(sites: [Site], size: Int) -> List<List<Site>> {
  if size == 0 { return [[]] }
  last = sites.last() else return []
  others = sites[..sites.size - 1]
  selections(others, size) + selections(others, size - 1).map(chosen => chosen + [last])
}

// Which of the key's lanes first goes over the site, counting from 1.
fn lane_number(key: [Pose], site: Site) -> Int? {
  List
    .filled_by(key.size - 1, at => at + 1)
    .first_where(at => site.is_between(key[at - 1], key[at]))
}

fn unevenness(key: [Pose], sites: [Site]) -> Int {
  ends = [0] + sites.filter_map(site => lane_number(key, site)).sorted() + [key.size]
  List.filled_by(ends.size - 1, at => (ends[at + 1] - ends[at]).pow(2)).sum()
}

// Puts the word on the sites in every way, and asks the judge about each.
fn least_unevenness(puzzle: Puzzle, word: Word, sites: [Site]) -> Int? {
  in_order = sites.sorted_by(site => lane_number(puzzle.key, site) else panic("it's on the key"))
  selections(in_order, word.letters.size)
    .filter_map(chosen => {
      last_lane = try lane_number(puzzle.key, chosen[chosen.size - 1])
      if 2 * (last_lane - 1) < puzzle.key.size - 1 { return none }
      _ = hunt.judge(puzzle, word, spell(word, chosen)) catch _ { return none }
      unevenness(puzzle.key, chosen)
    })
    .min()
}

test "a word fits whenever the judge would accept it, and is as even as the judge allows" {
  set_time_limit(120s)
  puzzle = find_puzzle(:easy, each(u64(1), 35, 88, 338, 959456))
  on_key = every_lane(puzzle.maze).filter(site => lane_number(puzzle.key, site) is not none)
  var rng = random.new(0)
  for text in ["pea", "egg", "eve", "beet", "aaab"] {
    for _ in 0..6 {
      (word, sites) = (secret(text), rng.sample(on_key, 10))
      expect best_sites(puzzle, word, sites).map(chosen => unevenness(puzzle.key, chosen))
        == least_unevenness(puzzle, word, sites)
    }
  }
}

test "easy seed 215 has seven lanes that every route meets in the same order" {
  cramped = find_puzzle(:easy, 215)
  _ = hide_among(cramped, secret("cabbage"), every_lane(cramped.maze), 215, :up_to(7))
  expect hide_among(
    cramped,
    secret("broccoli"),
    every_lane(cramped.maze),
    215,
    :up_to(8),
  ) fails Misfit.word
}

test "where a fork has room on just one branch, it goes to the wrong turning" {
  (right, wrong) = each(("E NE E", "E SE E"), ("E SE E", "E NE E"))
  var maze = maze_along(right)
  maze.lay_track(maze.start, headings(wrong))
  [fork] = signs_along(wrong, ".#") else panic("it has one sign")
  at_fork = sites_with_room(maze, 33.0).filter(site => site.cell == fork.site.cell)
  expect at_fork.map(site => site.lane) == [fork.site.lane]
}

test "the order of the signs doesn't spell the word, unless every order does" (seed: u64) {
  text = each("EGG", "HEN", "ZZZ")
  placed =
    hide_among(balloon_puzzle, secret(text), every_lane(balloon_puzzle.maze), seed, :up_to(3))
  expect (placed.signs.map(sign => sign.letter) == text.char_list()) == (text == "ZZZ")
}
