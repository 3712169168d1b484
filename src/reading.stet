// What's seen by a child who doesn't drive, but reads the signs down the page or across it.
import ./maze { Field }
import ./meadow { sign_center }
import ./signs { Sign, Site }
import ./word { Word }

pub type Sweep = down | across

// How far down or across the page a sign's center is drawn, in hundredths of a millimeter. It's
// rounded as the page's own numbers are, so that the two agree about a gap of just 5 mm.
pub fn position(field: Field, site: Site, sweep: Sweep) -> Int {
  center = sign_center(field, site)
  drawn = if sweep == :down { center.y } else { center.x }
  drawn.to_fixed(1).replace(".", "").to_int() else panic("a sign is on the page")
}

// A sign, as it's met on one sweep.
pub data Mark { letter: Char, position: Int }

pub fn marks_of(field: Field, signs: [Sign], sweep: Sweep) -> List<Mark> {
  signs.map(sign => Mark { letter: sign.letter, position: position(field, sign.site, sweep) })
}

// Two signs that are less than 5 mm apart may be read in either order.
spec fn is_reading(marks: [Mark], order: [Mark]) -> Bool {
  is_permutation(order, marks) and every later in 0..order.size {
    every earlier in 0..later { order[earlier].position - order[later].position < 500 }
  }
}

// No reading spells the word, unless its letters are all alike.
pub spec fn keeps_secret(marks: [Mark], word: Word) -> Bool {
  word.letters.all(letter => letter == word.letters[0]) or every order: [Mark] {
    if is_reading(marks, order) { order.map(mark => mark.letter) != word.letters }
  }
}

fn can_be_read_before(position: Int, other: Int) -> Bool { position - other < 500 }

// Signs with the same letter can stand in for each other, so it isn't enough to find two that are
// out of order. Some line has to have a sign that the word's start needs 5 mm beyond it, and one
// that the rest needs on it or before it.
pub fn gives_away(marks: [Mark], word: Word) -> Bool {
  claim if not result { keeps_secret(marks, word) }

  if word.is_one_letter() { return false }
  for cut in 1..word.letters.size {
    for line in marks.map(mark => mark.position) {
      early = marks.filter(mark => can_be_read_before(mark.position, line))
      late = marks.filter(mark => mark.position > line)
      first = letter_short(early, word.letters[..cut]) else continue
      second = letter_short(late, word.letters[cut..]) else continue
      prove every order: [Mark] {
        if is_reading(marks, order) { order.map(mark => mark.letter) != word.letters }
      } by {
        one_side_has_enough(marks, order, cut, line, first, second)
      }

      return false
    }
  }

  true
}

// Whether a mark can move to this position, and leave whatever the marks spell still readable. Any
// number of them can make such moves at once: none goes 5 mm beyond a mark that it could lead, and
// none comes back beyond all the marks that one of its own leaders could lead.
pub fn is_small_move(marks: [Mark], moved: Mark, to: Int) -> Bool {
  marks.all(led => not moved.can_lead(led) or can_be_read_before(to, led.position))
    and marks.all(leader => {
      not leader.can_lead(moved) or marks.any(led => leader.can_lead(led) and led.position <= to)
    })
}

// The order of two marks with the same letter makes no difference.
fn Mark.can_lead(self, other: Mark) -> Bool {
  @letter != other.letter and can_be_read_before(@position, other.position)
}

// One of these letters that there aren't enough marks for.
fn letter_short(marks: [Mark], letters: [Char]) -> Char? {
  claim if result is some(short) { not has_enough(marks, letters, short) }

  letters.first_where(wanted => {
    marks.count(mark => mark.letter == wanted) < letters.count(letter => letter == wanted)
  })
}

spec fn has_enough(marks: [Mark], letters: [Char], wanted: Char) -> Bool {
  marks.count(mark => mark.letter == wanted) >= letters.count(letter => letter == wanted)
}

proof fn one_side_has_enough(
  marks: [Mark],
  order: [Mark],
  cut: Size,
  line: Int,
  first: Char,
  second: Char,
) {
  require is_reading(marks, order), cut <= order.size

  claim has_enough(
    marks.filter(mark => mark.position - line < 500),
    order.map(mark => mark.letter)[..cut],
    first,
  )
    or has_enough(
      marks.filter(mark => mark.position > line),
      order.map(mark => mark.letter)[cut..],
      second,
    )

  prove order == order[..cut] + order[cut..]
  prove order.map(mark => mark.letter)[..cut] == order[..cut].map(mark => mark.letter)
  prove order.map(mark => mark.letter)[cut..] == order[cut..].map(mark => mark.letter)

  if order[..cut].all(mark => mark.position - line < 500) {
    prove order[..cut].count(mark => mark.letter == first)
      == order[..cut].count(mark => mark.position - line < 500 and mark.letter == first)
    prove order[..cut].count(mark => mark.letter == first)
      <= order.count(mark => mark.position - line < 500 and mark.letter == first)
    prove order[..cut].count(mark => mark.letter == first)
      <= marks.count(mark => mark.position - line < 500 and mark.letter == first)
  } else {
    prove order[cut..].all(mark => mark.position > line)
    prove order[cut..].count(mark => mark.letter == second)
      == order[cut..].count(mark => mark.position > line and mark.letter == second)
    prove order[cut..].count(mark => mark.letter == second)
      <= order.count(mark => mark.position > line and mark.letter == second)
    prove order[cut..].count(mark => mark.letter == second)
      <= marks.count(mark => mark.position > line and mark.letter == second)
  }
}
