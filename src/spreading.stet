// Chooses where a word's own signs stand. It only proposes: hunt.judge has the last word.
import ./chains { Chain, Choices, Course, Stop, evenest }
import ./faults { Fault, find_fault }
import ./grid { Pose }
import ./maze { Field }
import ./meadow { sign_radius_in }
import ./puzzle { Puzzle }
import ./room
import ./shortcuts { all_shortcuts, is_off }
import ./signs { Sign, Site }
import ./word { Word }

// A sign for each letter, on these sites or slid from them. It's none if the word doesn't fit.
pub fn word_signs(puzzle: Puzzle, word: Word, sites: [Site]) -> List<Sign>? {
  claim if result is some(own) {
    own.size == word.letters.size and own.all(sign => word.letters.has(sign.letter))
  }

  spell(word, try best_sites(puzzle, word, sites, may_slide: true))
}

fn spell(word: Word, sites: [Site]) -> List<Sign> {
  List.filled_by(word.letters.size, at => Sign { site: sites[at], letter: word.letters[at] })
}

// Makes three tries, and returns the sites in the order that they're collected.
fn best_sites(puzzle: Puzzle, word: Word, sites: [Site], may_slide: Bool) -> List<Site>? {
  search = Search(puzzle, word, sites)

  // 1. Pages that are already printed have this choice, and their keys have to match. So it beats
  // one that's more even.
  if search.old_choice() is some(chain) { return chain.sites() }

  // 2. The most even chain that keeps the rules.
  if search.most_even_choice() is some(chain) { return chain.sites() }

  // 3. Sliding a sign along its lane may keep the page from spelling the word. So make the same two
  // tries again, with two more sites on each lane.
  if not may_slide { return none }
  slid = room.slid_sites(puzzle.maze, sites, sign_radius_in(puzzle.maze.field))
  best_sites(puzzle, word, sites + slid, may_slide: false)
}

data Search {
  word: Word,
  field: Field,
  course: Course,
  shortcuts: List<List<Pose>>,
  off_every_shortcut: Set<Stop>,
}

fn Search.new(puzzle: Puzzle, word: Word, sites: [Site]) -> Search {
  (course, shortcuts) = (Course(puzzle, sites), all_shortcuts(puzzle.maze))
  off_every_shortcut =
    Set.of(course.stops.filter(stop => shortcuts.all(way => is_off(stop.site, way))))
  Search { word, field: puzzle.maze.field, course, shortcuts, off_every_shortcut }
}

// The most even chain with a stop that's off every shortcut, unless it has a fault.
fn Search.old_choice(self) -> Chain? {
  chain = try evenest(@chains(@any_stops()).filter(chain => chain.has_any(@off_every_shortcut)))
  if @fault(chain) is none { chain } else { none }
}

// Tries the most even chain that's left, until one has no fault. Each that fails rules out all that
// share its fault, since a word such as AAAAAAAAAB can have millions of those.
fn Search.most_even_choice(self) -> Chain? {
  var waiting: List<(Chain, Choices)> = [(try evenest(@chains(@any_stops())), @any_stops())]
  loop {
    (chain, choices) = waiting.remove(try waiting.find_min_by(((rival, _)) => rival.unevenness))
    fault = @fault(chain) else return chain
    for part in fault.ways_to_mend(choices) {
      if evenest(@chains(part)) is some(next) { waiting.push((next, part)) }
    }
  }
}

fn Search.any_stops(self) -> Choices { List.filled(@word.letters.size, @course.stops) }

// Only `old_choice` needs the marks. But they also decide which of two equally even chains comes
// first, so without them `most_even_choice` would change some pages, such as easy seed 69 with EGG.
fn Search.chains(self, choices: Choices) -> List<Chain> {
  @course.even_chains(choices, marked: @off_every_shortcut)
}

fn Search.fault(self, chain: Chain) -> Fault? {
  find_fault(@field, @shortcuts, @word, spell(@word, chain.sites()))
}
