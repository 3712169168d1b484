// Finds evenly spread sites that every route meets in the same order. It knows no other rule.
import ./grid { Pose }
import ./puzzle { Puzzle }
import ./reach { homeward_poses, is_on_the_way, poses_before }
import ./signs { Site }

// A site that every route drives over.
pub data Stop {
  site: Site,
  step: Int,    // how many lanes the key drives before it first gets here
  number: Int,  // its place among its course's stops
}

// What a word's signs are spread along.
pub type Course {
  pub readonly stops: List<Stop>,  // in the key's order
  comes_before: List<List<Bool>>,  // by two stops' numbers: whether it does so on every route
  lanes: Int,                      // the length of the key
}

pub fn Course.new(puzzle: Puzzle, sites: [Site]) -> Course {
  (maze, key) = (puzzle.maze, puzzle.key)
  var stops = List<Stop>(), reached_before = List<Set<Pose>>()
  on_key = sites.filter_map(site => (site, try first_step(key, site)))
  for (site, step) in on_key.sorted_by(((_, step)) => step) {
    reached = poses_before(maze, site)
    if reached.has(maze.finish) { continue }
    stops.push(Stop { site, step, number: stops.size })
    reached_before.push(reached)
  }

  homeward = homeward_poses(maze)
  comes_before = stops.map(stop => stops.map(next => {
    stop.number < next.number
      and not is_on_the_way(next.site, reached_before[stop.number], homeward)
  }))

  Course { stops, comes_before, lanes: key.size - 1 }
}

fn first_step(key: [Pose], site: Site) -> Int? {
  List.filled_by(key.size - 1, at => site.is_between(key[at], key[at + 1])).find(true)
}

// For each letter of the word, the stops that it may take.
pub type Choices = List<List<Stop>>

// Stops that every route meets in this order. `unevenness` adds up the squares of the gaps along
// the key, so it's least when they're all alike.
pub data Chain { stops: List<Stop>, unevenness: Int }

fn Chain.last(self) -> Stop { @stops[@stops.size - 1] }

pub fn Chain.sites(self) -> List<Site> { @stops.map(stop => stop.site) }

pub fn Chain.has_any(self, wanted: Set<Stop>) -> Bool { @stops.any(stop => wanted.has(stop)) }

// Of those that tie, the first wins.
pub fn evenest(chains: [Chain]) -> Chain? { chains.min_by(chain => chain.unevenness) }

// For each stop in the key's second half, the most even chain of these choices that ends there and
// has a marked stop, and the most even that has none. Their order decides ties, so it mustn't
// change.
pub fn Course.even_chains(self, choices: Choices, marked: Set<Stop>) -> List<Chain> {
  var chains = choices[0].map(stop => Chain { stops: [stop], unevenness: (stop.step + 1).pow(2) })
  for allowed in choices[1..] { chains = @lengthened(chains, allowed, marked) }

  chains.filter(chain => 2 * chain.last().step >= @lanes).map(chain => Chain {
    ..chain,
    unevenness: chain.unevenness + (@lanes - chain.last().step).pow(2),
  })
}

// Adds one of these stops in every way, and keeps the best of those that end alike.
fn Course.lengthened(self, chains: [Chain], allowed: [Stop], marked: Set<Stop>) -> List<Chain> {
  var best = Map<(Int, Bool), Chain>()
  for chain in chains {
    (last, is_marked) = (chain.last(), chain.has_any(marked))
    for next in allowed {
      if not @comes_before[last.number][next.number] { continue }
      unevenness = chain.unevenness + (next.step - last.step).pow(2)
      ending = (next.number, is_marked or marked.has(next))
      if best.get(ending) is some(rival) and rival.unevenness <= unevenness { continue }
      best[ending] = Chain { stops: chain.stops + [next], unevenness }
    }
  }

  best.values()
}
