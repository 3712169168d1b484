// The command line. This is the only module that uses a port.
import cli
import io
import ./decoys { DecoyCount, Quota }
import ./hunt { Hunt }
import ./placing { Misfit, has_decoys }
import ./search { Level }
import ./sheet { Game }
import ./word { Word, fewest_letters }

// Draws a maze of farm tracks for a tractor that can't reverse, as an SVG page.
data Options {
  level: Level = :medium,  // how large and hard it is
  seed: u64?,              // which maze to make; a random one if it's left out
  word: Word?,             // a secret word of 3 to 10 letters, to collect from signs on the way
  decoys: DecoyCount?,     // how many extra signs to add, with letters that aren't in the word
  out: cli.File?,          // where to save the maze, in place of printing it
  key: cli.File?,          // also save the key, with arrows along the route
} where decoys is none or word is not none, "--decoys needs --word"

Options is cli.Cli {
  level as "-l --level",
  seed as "-s --seed N",
  word as "-w --word WORD",
  decoys as "-d --decoys N",
  out as "-o --out FILE",
  key as "-k --key FILE"
}

// A seed that's chosen for the user is short enough to copy from a printed page.
const random_seeds = 1_000_000

type KeyWouldReplaceMaze {}

// Without --decoys there's one for each letter, and only a given seed may make do with fewer.
fn decoy_quota(options: Options, word: Word) -> Quota {
  if options.decoys is some(asked) { return :exactly(asked) }
  one_each = DecoyCount(word.letters.size)
  if options.seed is none { :exactly(one_each) } else { :up_to(one_each) }
}

// Returns a seed and its game. If the seed is left to us, we try until one fits.
fn make_game(options: Options) -> (u64, Game) {
  claim if succeeds
      and options.word is some(word)
      and (options.seed is none or options.decoys is not none) {
    result.1 is :with_word(hunt) and has_decoys(hunt, word, options.decoys else word.letters.size)
  }

  loop {
    seed = options.seed else u64(Random.below(random_seeds))
    puzzle = search.find_puzzle(options.level, seed)
    word = options.word else return (seed, :plain(puzzle))
    hunt = placing.hide(puzzle, word, seed, decoy_quota(options, word)) catch misfit {
      if options.seed is none { continue }
      fail misfit
    }

    return (seed, :with_word(hunt))
  }
}

fn pages_share_a_file(options: Options) -> Bool {
  key = options.key else return false
  io.is_same_file(options.out?.path() else "/dev/stdout", key.path())
}

fn warn_of_few_decoys(hunt: Hunt, quota: Quota) {
  placed = hunt.signs.size - hunt.word.letters.size
  if placed >= quota.count() { return }
  count = placed.with_noun("decoy")
  io.print_error(
    "tractor-maze: this maze has {count}, so leave out --seed to get one for each letter"
  )
}

fn run(options: Options) {
  (seed, game) = make_game(options)
  caption = "Level: {options.level.name} · Seed: {seed}"

  // Ask both before and after the save. A new file can't be compared until it's saved, and saving
  // over an old one cuts it off from any redirection that led to it. A bad path for the key is
  // reported the second time, so that it doesn't cost the maze.
  was_shared = pages_share_a_file(options) catch _ { false }
  io.save_or_print(options.out?.path(), add => add(sheet.maze_sheet(game, caption)))
  if was_shared or pages_share_a_file(options) { fail KeyWouldReplaceMaze {} }

  if options.key is some(key) {
    io.save_or_print(key.path(), add => add(sheet.key_sheet(game, caption)))
  }

  if game is :with_word(hunt) { warn_of_few_decoys(hunt, decoy_quota(options, hunt.word)) }
}

fn main() -> u8 {
  options = cli.read<Options>("tractor-maze") catch e { return cli.report(e) }
  run(options) catch e {
    return match e {
      io.Error(reason) => io.report(1, "tractor-maze: {reason}")
      KeyWouldReplaceMaze(_) =>
        io.report(2, "tractor-maze: --key is the maze's own file, so only the maze was saved")
      Misfit(:word) if options.word?.letters.size == fewest_letters =>
        io.report(3, "tractor-maze: --word doesn't fit this maze, so try another seed")
      Misfit(:word) => io.report(
        3,
        "tractor-maze: --word doesn't fit this maze, so try another seed or a shorter word",
      )
      Misfit(:decoys) => io.report(
        3,
        "tractor-maze: --decoys is more than this maze has room for, so try another seed or fewer",
      )
    }
  }

  0
}
