// Chooses the sites of a secret word's signs. It only proposes: hunt.judge has the last word.
import graph
import random { Rng }
import ./grid { Pose }
import ./hunt { Hunt }
import ./maze { Maze }
import ./meadow { sign_radius_in }
import ./puzzle { Puzzle }
import ./room
import ./shortcuts { is_off_every_shortcut }
import ./signs { Sign, Site, every_lane }
import ./word { Word }

pub type DecoyCount = Int where 0 <= it <= 10

// What a maze has no room for.
pub type Misfit = word | decoys

// Places the word's signs and its decoys. With no `decoy_count`, there's a decoy for each letter
// while there's room.
pub fn hide(puzzle: Puzzle, word: Word, seed: u64, decoy_count: DecoyCount? = none) -> Hunt {
  claim if succeeds and decoy_count is some(count) { has_decoys(result, word, count) }

  // The number of decoys never moves a letter, since `word_signs` isn't told it.
  claim if succeeds {
    word_signs(puzzle, word, sites_with_room(puzzle.maze, sign_radius_in(puzzle.maze.field)))
        is some(own)
      and shows_word_on(result, word, own)
  }

  sites = sites_with_room(puzzle.maze, sign_radius_in(puzzle.maze.field))
  hide_among(puzzle, word, sites, seed, decoy_count)
}

// Besides a sign for each letter of the word, there are just this many, which show other letters.
spec fn has_decoys(hidden: Hunt, word: Word, count: Int) -> Bool {
  hidden.signs.size == word.letters.size + count
    and hidden.signs.count(sign => not word.letters.has(sign.letter)) == count
}

// The word's letters are on all of these signs, and on no others.
spec fn shows_word_on(hidden: Hunt, word: Word, own: [Sign]) -> Bool {
  every sign: Sign {
    own.has(sign) == (hidden.signs.has(sign) and word.letters.has(sign.letter))
  }
}

// At fiendish, a fork only has room on one branch. A decoy's lane gets it, or else a site that the
// word never uses could leave the page a decoy short.
fn sites_with_room(maze: Maze, sign_radius: F64) -> List<Site> {
  lanes = every_lane(maze)
  spare = off_every_route(maze, lanes)
  room.sites(maze, spare + lanes.filter(site => not spare.has(site)), sign_radius)
}

fn hide_among(
  puzzle: Puzzle,
  word: Word,
  sites: [Site],
  seed: u64,
  decoy_count: DecoyCount? = none,
) -> Hunt {
  claim if succeeds and decoy_count is some(count) { has_decoys(result, word, count) }
  claim if succeeds {
    word_signs(puzzle, word, sites) is some(own) and shows_word_on(result, word, own)
  }

  spelling = word_signs(puzzle, word, sites) else fail Misfit.word
  var rng = random.new(seed)
  extras = decoys(puzzle.maze, word, sites, edit rng, decoy_count)
  prove spelling.count(sign => not word.letters.has(sign.letter)) == 0
  var signs = spelling + extras
  scramble(edit signs, word, edit rng)
  hunt.judge(puzzle, word, signs) catch _ { panic("the signs were placed against the rules") }
}

fn word_signs(puzzle: Puzzle, word: Word, sites: [Site]) -> List<Sign>? {
  claim if result is some(own) {
    own.size == word.letters.size and own.all(sign => word.letters.has(sign.letter))
  }

  chosen = try best_chain(puzzle, sites, word.letters.size)
  List.filled_by(word.letters.size, at => Sign { site: chosen[at], letter: word.letters[at] })
}

// Letters are about as common here as in English, since a page of Qs and Zs would fool nobody.
const letter_bag =
  "AAAAAAAABBCCCDDDDEEEEEEEEEEFFGGGHHHIIIIIIJKLLLLMMMNNNNNNOOOOOOPPPQRRRRRRSSSSSSTTTTTTUUUVWWXYYZ"

// It isn't enough to keep off the key: a decoy on a longer route would spoil that route's word.
fn decoys(
  maze: Maze,
  word: Word,
  sites: [Site],
  edit rng: Rng,
  wanted: DecoyCount? = none,
) -> List<Sign> {
  claim if succeeds and wanted is some(asked) { result.size == asked }
  claim if succeeds { result.all(sign => not word.letters.has(sign.letter)) }

  spare = off_every_route(maze, sites)
  count: Size = wanted else min(word.letters.size, spare.size)
  if count > spare.size { fail Misfit.decoys }
  letters = letter_bag.char_list().filter(letter => not word.letters.has(letter))
  rng.sample(spare, count).map(site => Sign { site, letter: letters[rng.below(letters.size)] })
}

// The signs are drawn in this order, which anyone can see by copying the page's text.
fn scramble(edit signs: [Sign], word: Word, edit rng: Rng) {
  claim is_permutation(signs, old signs)

  loop {
    rng.shuffle(edit signs)
    shown = signs.map(sign => sign.letter).filter(letter => word.letters.has(letter))
    if shown != word.letters or word.is_one_letter() { return }
  }
}

fn off_every_route(maze: Maze, sites: [Site]) -> List<Site> {
  reached = graph.reachable([maze.start], pose => maze.moves(pose))
  homeward = homeward_poses(maze)
  sites.filter(site => not is_on_the_way(site, reached, homeward))
}

// Every pose that leads to the shop. They're found by driving away from it, and turning each round.
fn homeward_poses(maze: Maze) -> Set<Pose> {
  Set.of(
    graph.reachable([maze.finish.reversed()], pose => maze.moves(pose)).map(pose => pose.reversed())
  )
}

// Whether a tractor can drive over the site from one of these poses, and go on to the shop.
fn is_on_the_way(site: Site, from: Set<Pose>, homeward: Set<Pose>) -> Bool {
  [one_end, other_end] = site.exits()
  (from.has(one_end.reversed()) and homeward.has(other_end))
    or (from.has(other_end.reversed()) and homeward.has(one_end))
}

// A site that every route drives over.
data Stop {
  site: Site,
  step: Int,                // how many lanes the key drives before it first gets here
  poses_before: Set<Pose>,  // everywhere that a tractor can be before it does
  is_off_shortcuts: Bool,
}

fn find_stops(puzzle: Puzzle, sites: [Site]) -> List<Stop> {
  (maze, key) = (puzzle.maze, puzzle.key)
  var stops = List<Stop>()
  for site in sites {
    step = List.filled_by(key.size - 1, at => site.is_between(key[at], key[at + 1])).find(true)
      else continue
    poses_before = graph.reachable([maze.start], from => {
      maze.moves(from).filter(to => not site.is_between(from, to))
    })

    if poses_before.has(maze.finish) { continue }
    stops.push(Stop {
      site,
      step,
      poses_before,
      is_off_shortcuts: is_off_every_shortcut(maze, site),
    })
  }

  stops.sorted_by(stop => stop.step)
}

// Stops that every route meets in the same order, by their places in the list. `unevenness` adds up
// the squares of the gaps along the key, so it's least when they're all alike.
data Chain { stops: List<Int>, unevenness: Int, is_off_shortcuts: Bool }

// The most evenly spread sites that keep the rules, in the order that they're collected.
fn best_chain(puzzle: Puzzle, sites: [Site], size: Int) -> List<Site>? {
  stops = find_stops(puzzle, sites)
  homeward = homeward_poses(puzzle.maze)
  var chains = List.filled_by(stops.size, at => Chain {
    stops: [at],
    unevenness: (stops[at].step + 1).pow(2),
    is_off_shortcuts: stops[at].is_off_shortcuts,
  })

  for _ in 1..size { chains = lengthened(chains, stops, homeward) }

  lanes = puzzle.key.size - 1
  finished =
    chains.filter(chain => chain.is_off_shortcuts and 2 * stops[chain.last()].step >= lanes)
  best = try finished.min_by(chain => chain.unevenness + (lanes - stops[chain.last()].step).pow(2))
  best.stops.map(at => stops[at].site)
}

fn Chain.last(self) -> Int { @stops[@stops.size - 1] }

// Adds one more stop in every way, and keeps the best of those that end alike.
fn lengthened(chains: [Chain], stops: [Stop], homeward: Set<Pose>) -> List<Chain> {
  var best = Map<(Int, Bool), Chain>()
  for chain in chains {
    last = stops[chain.last()]
    for at in chain.last() + 1..stops.size {
      next = stops[at]
      if is_on_the_way(next.site, last.poses_before, homeward) { continue }
      longer = Chain {
        stops: chain.stops + [at],
        unevenness: chain.unevenness + (next.step - last.step).pow(2),
        is_off_shortcuts: chain.is_off_shortcuts or next.is_off_shortcuts,
      }

      ending = (at, longer.is_off_shortcuts)
      if best.get(ending) is some(rival) and rival.unevenness <= longer.unevenness { continue }
      best[ending] = longer
    }
  }

  best.values()
}
