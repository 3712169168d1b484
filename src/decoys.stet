// Signs whose letters aren't in the word, so that a child can't just unscramble the page.
import random { Rng }
import ./maze { Maze }
import ./reach { off_every_route }
import ./signs { Sign, Site }
import ./word { Word }

pub type DecoyCount = Int where 0 <= it <= 10

// How many decoys a page should have. `up_to` makes do with fewer if there's no room for more.
pub type Quota = exactly(DecoyCount) | up_to(DecoyCount)

pub fn Quota.count(self) -> DecoyCount {
  match self {
    :exactly(count) | :up_to(count) => count
  }
}

// Letters are about as common here as in English, since a page of Qs and Zs would fool nobody.
const letter_bag =
  "AAAAAAAABBCCCDDDDEEEEEEEEEEFFGGGHHHIIIIIIJKLLLLMMMNNNNNNOOOOOOPPPQRRRRRRSSSSSSTTTTTTUUUVWWXYYZ"

// Returns none if the quota can't be met on these sites. It isn't enough to keep off the key: a
// decoy on a longer route would spoil that route's word.
pub fn choose_decoys(
  maze: Maze,
  word: Word,
  sites: [Site],
  quota: Quota,
  edit rng: Rng,
) -> List<Sign>? {
  claim if result is some(chosen) and quota is :exactly(asked) { chosen.size == asked }
  claim if result is some(chosen) { chosen.all(sign => not word.letters.has(sign.letter)) }

  spare = off_every_route(maze, sites)
  if quota is :exactly(count) and count > spare.size { return none }
  letters = letter_bag.char_list().filter(letter => not word.letters.has(letter))
  rng.sample(spare, min(quota.count(), spare.size))
    .map(site => Sign { site, letter: letters[rng.below(letters.size)] })
}
