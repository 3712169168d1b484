// What's seen by a child who doesn't drive, but reads the signs down the page or across it.
import ./curves { as_written }
import ./maze { Field }
import ./meadow { sign_center }
import ./signs { Sign, Site }
import ./word { Word }

pub type Sweep = down | across

// How far down or across the page a sign's center is drawn, in hundredths of a millimeter. It goes
// by the number in the page's file, so that the two agree about a gap of just 5 mm.
pub fn position(field: Field, site: Site, sweep: Sweep) -> Int {
  center = sign_center(field, site)
  tenths = as_written(if sweep == :down { center.y } else { center.x })
  (10.0 * tenths).round().to_int() else panic("a sign is on the page")
}

// A sign, as it's met on one sweep.
pub data Mark { letter: Char, position: Int }

pub fn marks_of(field: Field, signs: [Sign], sweep: Sweep) -> List<Mark> {
  signs.map(sign => Mark { letter: sign.letter, position: position(field, sign.site, sweep) })
}

// The claims have their own copy of the limit, so that a slip in `clear_gap` can't change them.
const five_millimeters = 500

// Two signs that are less than 5 mm apart may be read in either order.
spec fn is_reading(marks: [Mark], order: [Mark]) -> Bool {
  is_permutation(order, marks) and every later in 0..order.size {
    every earlier in 0..later {
      order[earlier].position - order[later].position < five_millimeters
    }
  }
}

// No reading spells the word, unless its letters are all alike.
pub spec fn keeps_secret(marks: [Mark], word: Word) -> Bool {
  word.letters.all(letter => letter == word.letters[0]) or every order: [Mark] {
    if is_reading(marks, order) { order.map(mark => mark.letter) != word.letters }
  }
}

// Two signs have to be this far apart, which is 5 mm, for their order to be clear.
const clear_gap = 500

pub fn can_be_read_before(position: Int, other: Int) -> Bool { position - other < clear_gap }

// Whether some reading spells the word. It isn't enough to find two signs that are out of order,
// since those with the same letter stand in for each other: EVE backward still reads as EVE.
//
// So this cuts the word in two, and draws a line through a sign. In any reading, either the first
// part's signs are all `early`, or one is 5 mm beyond the line and the second part's are all
// `late`. If both groups are short of a letter, no reading spells the word.
//
// Take EVE, with its V at 10 mm and its Es at 20 and 30. Cut it into E and VE, and draw the line at
// 10 mm. There's no early E, and no late V, so the word is safe.
pub fn gives_away(marks: [Mark], word: Word) -> Bool {
  claim if not result { keeps_secret(marks, word) }

  if word.has_all_letters_alike() { return false }
  for cut in 1..word.letters.size {
    for line in marks.map(mark => mark.position) {
      early = marks.filter(mark => can_be_read_before(mark.position, line))
      late = marks.filter(mark => mark.position > line)
      first = letter_short(early, word.letters[..cut]) else continue
      second = letter_short(late, word.letters[cut..]) else continue
      prove every order: [Mark] {
        if is_reading(marks, order) { order.map(mark => mark.letter) != word.letters }
      } by {
        one_side_has_enough(marks, order, cut, line, first, second)
      }

      return false
    }
  }

  true
}

// One of these letters that there aren't enough marks for.
fn letter_short(marks: [Mark], letters: [Char]) -> Char? {
  claim if result is some(short) { not has_enough(marks, letters, short) }

  letters.first_where(wanted => {
    marks.count(mark => mark.letter == wanted) < letters.count(letter => letter == wanted)
  })
}

spec fn has_enough(marks: [Mark], letters: [Char], wanted: Char) -> Bool {
  marks.count(mark => mark.letter == wanted) >= letters.count(letter => letter == wanted)
}

proof fn one_side_has_enough(
  marks: [Mark],
  order: [Mark],
  cut: Size,
  line: Int,
  first: Char,
  second: Char,
) {
  require is_reading(marks, order), cut <= order.size

  claim has_enough(
    marks.filter(mark => mark.position - line < five_millimeters),
    order.map(mark => mark.letter)[..cut],
    first,
  )
    or has_enough(
      marks.filter(mark => mark.position > line),
      order.map(mark => mark.letter)[cut..],
      second,
    )

  prove order == order[..cut] + order[cut..]
  prove order.map(mark => mark.letter)[..cut] == order[..cut].map(mark => mark.letter)
  prove order.map(mark => mark.letter)[cut..] == order[cut..].map(mark => mark.letter)

  if order[..cut].all(mark => mark.position - line < five_millimeters) {
    prove order[..cut].count(mark => mark.letter == first) == order[..cut].count(
      mark => mark.position - line < five_millimeters and mark.letter == first
    )
    prove order[..cut].count(mark => mark.letter == first)
      <= order.count(mark => mark.position - line < five_millimeters and mark.letter == first)
    prove order[..cut].count(mark => mark.letter == first)
      <= marks.count(mark => mark.position - line < five_millimeters and mark.letter == first)
  } else {
    prove order[cut..].all(mark => mark.position > line)
    prove order[cut..].count(mark => mark.letter == second)
      == order[cut..].count(mark => mark.position > line and mark.letter == second)
    prove order[cut..].count(mark => mark.letter == second)
      <= order.count(mark => mark.position > line and mark.letter == second)
    prove order[cut..].count(mark => mark.letter == second)
      <= marks.count(mark => mark.position > line and mark.letter == second)
  }
}
