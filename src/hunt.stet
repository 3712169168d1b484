// The judge of a secret word's signs. Only signs that pass it become a Hunt, and can be drawn.
import ./grid { Pose }
import ./puzzle { Puzzle }
import ./reading { gives_away, keeps_secret, marks_of }
import ./routes { is_route }
import ./shortcuts { all_shortcuts, is_off, is_shortcut, misses }
import ./signs { Sign, always_collects, collect, collected }
import ./word { Word }

pub type Rejection =
  | key_misspells_word
  | routes_disagree
  | shortcut_collects_word
  | page_spells_word

// `signs` holds the decoys too. Nothing marks them out, so a page can't draw them differently.
pub type Hunt {
  pub readonly puzzle: Puzzle,
  pub readonly word: Word,
  pub readonly signs: List<Sign>,
}
  claim every route: [Pose] {
    if is_route(@puzzle.maze, route) { spells(collected(@signs, route), @word) }
  }
  claim every route: [Pose] {
    if is_route(@puzzle.maze, route) { collected(@signs, route) == collected(@signs, @puzzle.key) }
  }
  claim every way: [Pose] {
    if is_shortcut(@puzzle.maze, way) {
      any sign in collected(@signs, @puzzle.key) { misses(sign.site, way) }
    }
  }
  claim keeps_secret(marks_of(@puzzle.maze.field, collect(@signs, @puzzle.key), :down), @word)
  claim keeps_secret(marks_of(@puzzle.maze.field, collect(@signs, @puzzle.key), :across), @word)

spec fn spells(held: [Sign], word: Word) -> Bool { held.map(sign => sign.letter) == word.letters }

pub fn judge(take puzzle: Puzzle, take word: Word, take signs: List<Sign>) -> Hunt {
  claim if succeeds { result.puzzle == old puzzle and result.word == old word }
  claim if succeeds { result.signs == old signs }

  // Signs are only blamed on a shortcut if one really does pass them all.
  claim if fails Rejection.shortcut_collects_word {
    any way: [Pose] {
      is_shortcut((old puzzle).maze, way)
        and every sign in collected(old signs, (old puzzle).key) { not misses(sign.site, way) }
    }
  }

  wanted = collect(signs, puzzle.key)
  if wanted.map(sign => sign.letter) != word.letters { fail Rejection.key_misspells_word }
  if not always_collects(puzzle.maze, signs, wanted) { fail Rejection.routes_disagree }
  for way in all_shortcuts(puzzle.maze) {
    if not wanted.any(sign => is_off(sign.site, way)) { fail Rejection.shortcut_collects_word }
  }

  if gives_away(marks_of(puzzle.maze.field, wanted, :down), word)
      or gives_away(marks_of(puzzle.maze.field, wanted, :across), word) {
    fail Rejection.page_spells_word
  }

  Hunt { puzzle, word, signs }
}
