// What's seen by a child who doesn't drive, but reads the signs down the page or across it.
import ./maze { Field }
import ./meadow { sign_center }
import ./signs { Sign, Site }
import ./word { Word }

pub type Sweep = down | across

// How far down or across the page a sign's center is drawn, in hundredths of a millimeter. It's
// rounded as the page's own numbers are, so that the two agree about a gap of just 5 mm.
pub fn position(field: Field, site: Site, sweep: Sweep) -> Int {
  center = sign_center(field, site)
  drawn = if sweep == :down { center.y } else { center.x }
  drawn.to_fixed(1).replace(".", "").to_int() else panic("a sign is on the page")
}

// A sign, as it's met on one sweep.
pub data Mark { letter: Char, position: Int }

pub fn marks_of(field: Field, signs: [Sign], sweep: Sweep) -> List<Mark> {
  signs.map(sign => Mark { letter: sign.letter, position: position(field, sign.site, sweep) })
}

// Two signs that are less than 5 mm apart may be read in either order.
spec fn is_reading(marks: [Mark], order: [Mark]) -> Bool {
  is_permutation(order, marks) and every later in 0..order.size {
    every earlier in 0..later { order[earlier].position - order[later].position < 500 }
  }
}

// No reading spells the word, unless its letters are all alike.
pub spec fn keeps_secret(marks: [Mark], word: Word) -> Bool {
  word.letters.all(letter => letter == word.letters[0]) or every order: [Mark] {
    if is_reading(marks, order) { order.map(mark => mark.letter) != word.letters }
  }
}
