// Hides a word in a puzzle: finds the sites that have room, has the word's signs and the decoys put
// on them, and hands those to hunt.judge.
import random { Rng }
import ./decoys { Quota, choose_decoys }
import ./hunt { Hunt }
import ./maze { Maze }
import ./meadow { sign_radius_in }
import ./puzzle { Puzzle }
import ./reach { off_every_route }
import ./room
import ./signs { Sign, Site, every_lane }
import ./spreading { word_signs }
import ./word { Word }

// What a maze has no room for.
pub type Misfit = word | decoys

pub fn hide(puzzle: Puzzle, word: Word, seed: u64, quota: Quota) -> Hunt {
  claim if succeeds and quota is :exactly(count) { has_decoys(result, word, count) }

  // The number of decoys never moves a letter, since `word_signs` isn't told it.
  claim if succeeds {
    word_signs(puzzle, word, sites_with_room(puzzle.maze, sign_radius_in(puzzle.maze.field)))
        is some(own)
      and shows_word_on(result, word, own)
  }

  sites = sites_with_room(puzzle.maze, sign_radius_in(puzzle.maze.field))
  hide_among(puzzle, word, sites, seed, quota)
}

// Besides a sign for each letter of the word, there are just this many, which show other letters.
pub spec fn has_decoys(hidden: Hunt, word: Word, count: Int) -> Bool {
  hidden.signs.size == word.letters.size + count
    and hidden.signs.count(sign => not word.letters.has(sign.letter)) == count
}

// The word's letters are on all of these signs, and on no others.
spec fn shows_word_on(hidden: Hunt, word: Word, own: [Sign]) -> Bool {
  every sign: Sign {
    own.has(sign) == (hidden.signs.has(sign) and word.letters.has(sign.letter))
  }
}

// At fiendish, a fork only has room on one branch. A decoy's lane gets it, or else a site that the
// word never uses could leave the page a decoy short.
fn sites_with_room(maze: Maze, sign_radius: F64) -> List<Site> {
  lanes = every_lane(maze)
  spare = off_every_route(maze, lanes)
  room.sites(maze, spare + lanes.filter(site => not spare.has(site)), sign_radius)
}

fn hide_among(puzzle: Puzzle, word: Word, sites: [Site], seed: u64, quota: Quota) -> Hunt {
  claim if succeeds and quota is :exactly(count) { has_decoys(result, word, count) }
  claim if succeeds {
    word_signs(puzzle, word, sites) is some(own) and shows_word_on(result, word, own)
  }

  spelling = word_signs(puzzle, word, sites) else fail Misfit.word
  var rng = random.new(seed)
  extras = choose_decoys(puzzle.maze, word, sites, quota, edit rng) else fail Misfit.decoys
  prove spelling.count(sign => not word.letters.has(sign.letter)) == 0
  var signs = spelling + extras
  scramble(edit signs, word, edit rng)
  hunt.judge(puzzle, word, signs) catch _ { panic("the signs were placed against the rules") }
}

// The signs are drawn in this order, which anyone can see by copying the page's text.
fn scramble(edit signs: [Sign], word: Word, edit rng: Rng) {
  claim is_permutation(signs, old signs)

  loop {
    rng.shuffle(edit signs)
    shown = signs.map(sign => sign.letter).filter(letter => word.letters.has(letter))
    if shown != word.letters or word.has_all_letters_alike() { return }
  }
}
