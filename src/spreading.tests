import random
import ./hunt
import ./samples { secret }
import ./search { find_puzzle }
import ./signs { every_lane }

// Every way to choose this many of the sites, in their order.
fn selections(sites: [Site], size: Int) -> List<List<Site>> {
  if size == 0 { return [[]] }
  last = sites.last() else return []
  others = sites[..sites.size - 1]
  selections(others, size) + selections(others, size - 1).map(chosen => chosen + [last])
}

// Which of the key's lanes first goes over the site, counting from 1.
fn lane_number(key: [Pose], site: Site) -> Int? {
  List
    .filled_by(key.size - 1, at => at + 1)
    .first_where(at => site.is_between(key[at - 1], key[at]))
}

fn unevenness(key: [Pose], sites: [Site]) -> Int {
  ends = [0] + sites.filter_map(site => lane_number(key, site)).sorted() + [key.size]
  List.filled_by(ends.size - 1, at => (ends[at + 1] - ends[at]).pow(2)).sum()
}

// Puts the word on the sites in every way, and asks the judge about each.
fn least_unevenness(puzzle: Puzzle, word: Word, sites: [Site]) -> Int? {
  in_order = sites.sorted_by(site => lane_number(puzzle.key, site) else panic("it's on the key"))
  selections(in_order, word.letters.size)
    .filter_map(chosen => {
      last_lane = try lane_number(puzzle.key, chosen[chosen.size - 1])
      if 2 * (last_lane - 1) < puzzle.key.size - 1 { return none }
      _ = hunt.judge(puzzle, word, spell(word, chosen)) catch _ { return none }
      unevenness(puzzle.key, chosen)
    })
    .min()
}

test "a word fits whenever the judge would accept it, and is as even as the judge allows" {
  set_time_limit(120s)
  puzzle = find_puzzle(:easy, each(u64(1), 35, 88, 338, 959456))
  on_key = every_lane(puzzle.maze).filter(site => lane_number(puzzle.key, site) is not none)
  var rng = random.new(0)
  for text in ["pea", "egg", "eve", "beet", "aaab"] {
    for _ in 0..6 {
      (word, sites) = (secret(text), rng.sample(on_key, 10))
      expect best_sites(puzzle, word, sites, may_slide: false)
          .map(chosen => unevenness(puzzle.key, chosen))
        == least_unevenness(puzzle, word, sites)
    }
  }
}
