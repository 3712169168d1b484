// Chooses the sites of a secret word's signs. It only proposes: hunt.judge has the last word.
import random { Rng }
import ./decoys { Quota, choose_decoys }
import ./grid { Pose }
import ./hunt { Hunt }
import ./maze { Field, Maze }
import ./meadow { sign_radius_in }
import ./puzzle { Puzzle }
import ./reach { homeward_poses, is_on_the_way, off_every_route }
import ./reading { Sweep, gives_away, is_small_move, marks_of, position }
import ./room
import ./shortcuts { all_shortcuts, is_off }
import ./signs { Sign, Site, every_lane }
import ./word { Word }

// What a maze has no room for.
pub type Misfit = word | decoys

// Places the word's signs and its decoys.
pub fn hide(puzzle: Puzzle, word: Word, seed: u64, quota: Quota) -> Hunt {
  claim if succeeds and quota is :exactly(count) { has_decoys(result, word, count) }

  // The number of decoys never moves a letter, since `word_signs` isn't told it.
  claim if succeeds {
    word_signs(puzzle, word, sites_with_room(puzzle.maze, sign_radius_in(puzzle.maze.field)))
        is some(own)
      and shows_word_on(result, word, own)
  }

  sites = sites_with_room(puzzle.maze, sign_radius_in(puzzle.maze.field))
  hide_among(puzzle, word, sites, seed, quota)
}

// Besides a sign for each letter of the word, there are just this many, which show other letters.
pub spec fn has_decoys(hidden: Hunt, word: Word, count: Int) -> Bool {
  hidden.signs.size == word.letters.size + count
    and hidden.signs.count(sign => not word.letters.has(sign.letter)) == count
}

// The word's letters are on all of these signs, and on no others.
spec fn shows_word_on(hidden: Hunt, word: Word, own: [Sign]) -> Bool {
  every sign: Sign {
    own.has(sign) == (hidden.signs.has(sign) and word.letters.has(sign.letter))
  }
}

// At fiendish, a fork only has room on one branch. A decoy's lane gets it, or else a site that the
// word never uses could leave the page a decoy short.
fn sites_with_room(maze: Maze, sign_radius: F64) -> List<Site> {
  lanes = every_lane(maze)
  spare = off_every_route(maze, lanes)
  room.sites(maze, spare + lanes.filter(site => not spare.has(site)), sign_radius)
}

fn hide_among(puzzle: Puzzle, word: Word, sites: [Site], seed: u64, quota: Quota) -> Hunt {
  claim if succeeds and quota is :exactly(count) { has_decoys(result, word, count) }
  claim if succeeds {
    word_signs(puzzle, word, sites) is some(own) and shows_word_on(result, word, own)
  }

  spelling = word_signs(puzzle, word, sites) else fail Misfit.word
  var rng = random.new(seed)
  extras = choose_decoys(puzzle.maze, word, sites, quota, edit rng) else fail Misfit.decoys
  prove spelling.count(sign => not word.letters.has(sign.letter)) == 0
  var signs = spelling + extras
  scramble(edit signs, word, edit rng)
  hunt.judge(puzzle, word, signs) catch _ { panic("the signs were placed against the rules") }
}

fn word_signs(puzzle: Puzzle, word: Word, sites: [Site]) -> List<Sign>? {
  claim if result is some(own) {
    own.size == word.letters.size and own.all(sign => word.letters.has(sign.letter))
  }

  if best_sites(puzzle, word, sites) is some(chosen) { return spell(word, chosen) }

  // As a last resort, sliding a sign along its lane may keep the page from spelling the word.
  slid = room.slid_sites(puzzle.maze, sites, sign_radius_in(puzzle.maze.field))
  spell(word, try best_sites(puzzle, word, sites + slid))
}

fn spell(word: Word, sites: [Site]) -> List<Sign> {
  List.filled_by(word.letters.size, at => Sign { site: sites[at], letter: word.letters[at] })
}

// The signs are drawn in this order, which anyone can see by copying the page's text.
fn scramble(edit signs: [Sign], word: Word, edit rng: Rng) {
  claim is_permutation(signs, old signs)

  loop {
    rng.shuffle(edit signs)
    shown = signs.map(sign => sign.letter).filter(letter => word.letters.has(letter))
    if shown != word.letters or word.is_one_letter() { return }
  }
}

// A site that every route drives over.
data Stop {
  site: Site,
  step: Int,                // how many lanes the key drives before it first gets here
  poses_before: Set<Pose>,  // everywhere that a tractor can be before it does
  is_off_shortcuts: Bool,   // off every one of them
}

fn find_stops(puzzle: Puzzle, sites: [Site], shortcuts: [List<Pose>]) -> List<Stop> {
  (maze, key) = (puzzle.maze, puzzle.key)
  var stops = List<Stop>()
  for site in sites {
    step = List.filled_by(key.size - 1, at => site.is_between(key[at], key[at + 1])).find(true)
      else continue
    poses_before = reach.poses_before(maze, site)
    if poses_before.has(maze.finish) { continue }
    stops.push(Stop {
      site,
      step,
      poses_before,
      is_off_shortcuts: shortcuts.all(way => is_off(site, way)),
    })
  }

  stops.sorted_by(stop => stop.step)
}

// What a word's signs are spread along. `lanes` is the length of the key.
data Course {
  field: Field,
  stops: List<Stop>,
  homeward: Set<Pose>,
  shortcuts: List<List<Pose>>,
  lanes: Int,
}

// For each letter, the stops that it may take, by their places in the list.
type Choices = List<List<Int>>

// Stops that every route meets in the same order, by their places in the list. `unevenness` adds up
// the squares of the gaps along the key, so it's least when they're all alike.
data Chain { stops: List<Int>, unevenness: Int, is_off_shortcuts: Bool }

// The most evenly spread sites that keep the rules, in the order that they're collected.
fn best_sites(puzzle: Puzzle, word: Word, sites: [Site]) -> List<Site>? {
  shortcuts = all_shortcuts(puzzle.maze)
  course = Course {
    field: puzzle.maze.field,
    stops: find_stops(puzzle, sites, shortcuts),
    homeward: homeward_poses(puzzle.maze),
    shortcuts,
    lanes: puzzle.key.size - 1,
  }

  choices = List.filled(word.letters.size, course.stops_where(_ => true))
  best = try (course.first_choice(word, choices) else course.best_chain(word, choices))
  best.stops.map(at => course.stops[at].site)
}

fn Course.stops_where(self, is_wanted: fn(Stop) -> Bool) -> List<Int> {
  List.filled_by(@stops.size, at => at).filter(at => is_wanted(@stops[at]))
}

// The most even chain with a stop that's off every shortcut, if it has no fault. It beats one
// that's more even still, since it's on pages that are already printed, and their keys have to
// match.
fn Course.first_choice(self, word: Word, choices: Choices) -> Chain? {
  chain = try evenest(@finished_chains(choices).filter(chain => chain.is_off_shortcuts))
  if @sharing_a_fault(word, chain) is none { chain } else { none }
}

// Tries the most even chain that's left, until one has no fault. Each that fails rules out all that
// share its fault, since a word such as AAAAAAAAAB can have millions of those.
fn Course.best_chain(self, word: Word, choices: Choices) -> Chain? {
  var waiting: List<(Chain, Choices)> = [(try evenest(@finished_chains(choices)), choices)]
  loop {
    (chain, allowed) = waiting.remove(try waiting.find_min_by(((rival, _)) => rival.unevenness))
    faulty = @sharing_a_fault(word, chain) else return chain
    for rest in without(allowed, faulty) {
      if evenest(@finished_chains(rest)) is some(next) { waiting.push((next, rest)) }
    }
  }
}

// If the chain breaks a rule, returns choices that all break it in the same way.
fn Course.sharing_a_fault(self, word: Word, chain: Chain) -> Choices? {
  signs = spell(word, chain.stops.map(at => @stops[at].site))
  for way in @shortcuts {
    if signs.any(sign => is_off(sign.site, way)) { continue }
    return List.filled(signs.size, @stops_where(stop => not is_off(stop.site, way)))
  }

  for sweep in Sweep.all {
    marks = marks_of(@field, signs, sweep)
    if not gives_away(marks, word) { continue }
    return marks.map(mark => @stops_where(stop => {
      is_small_move(marks, mark, position(@field, stop.site, sweep))
    }))
  }

  none
}

// Splits up the chains that are allowed and aren't faulty, by the first letter that makes them so.
fn without(allowed: Choices, faulty: Choices) -> List<Choices> {
  var parts = List<Choices>(), narrowed = copy allowed
  for letter, stops in allowed {
    narrowed[letter] = stops.filter(at => not faulty[letter].has(at))
    parts.push(copy narrowed)
    narrowed[letter] = stops.filter(at => faulty[letter].has(at))
  }

  parts
}

fn evenest(chains: [Chain]) -> Chain? { chains.min_by(chain => chain.unevenness) }

// The best chains among these choices that end in the key's second half, whatever their faults.
fn Course.finished_chains(self, choices: Choices) -> List<Chain> {
  var chains = choices[0].map(at => Chain {
    stops: [at],
    unevenness: (@stops[at].step + 1).pow(2),
    is_off_shortcuts: @stops[at].is_off_shortcuts,
  })

  for allowed in choices[1..] { chains = @lengthened(chains, allowed) }

  chains.filter(chain => 2 * @stops[chain.last()].step >= @lanes).map(chain => Chain {
    ..chain,
    unevenness: chain.unevenness + (@lanes - @stops[chain.last()].step).pow(2),
  })
}

fn Chain.last(self) -> Int { @stops[@stops.size - 1] }

// Adds one of these stops in every way, and keeps the best of those that end alike.
fn Course.lengthened(self, chains: [Chain], allowed: [Int]) -> List<Chain> {
  var best = Map<(Int, Bool), Chain>()
  for chain in chains {
    last = @stops[chain.last()]
    for at in allowed {
      next = @stops[at]
      if at <= chain.last() or is_on_the_way(next.site, last.poses_before, @homeward) { continue }
      longer = Chain {
        stops: chain.stops + [at],
        unevenness: chain.unevenness + (next.step - last.step).pow(2),
        is_off_shortcuts: chain.is_off_shortcuts or next.is_off_shortcuts,
      }

      ending = (at, longer.is_off_shortcuts)
      if best.get(ending) is some(rival) and rival.unevenness <= longer.unevenness { continue }
      best[ending] = longer
    }
  }

  best.values()
}
