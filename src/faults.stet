// Why the judge would reject a chain of signs, and which other chains it would reject for the same
// reason. This only shortens the search: hunt.judge has the last word.
import ./chains { Choices }
import ./grid { Pose }
import ./maze { Field }
import ./reading { Mark, Sweep, can_be_read_before, gives_away, marks_of, position }
import ./shortcuts { is_off }
import ./signs { Sign, Site }
import ./word { Word }

pub type Fault = all_on_shortcut(List<Pose>) | spelled_on_page(Field, Sweep, List<Mark>)

pub fn find_fault(field: Field, shortcuts: [List<Pose>], word: Word, signs: [Sign]) -> Fault? {
  for way in shortcuts {
    if not signs.any(sign => is_off(sign.site, way)) { return :all_on_shortcut(way) }
  }

  for sweep in Sweep.all {
    marks = marks_of(field, signs, sweep)
    if gives_away(marks, word) { return :spelled_on_page(field, sweep, marks) }
  }

  none
}

// Whether it might help to move the sign at this place in the word to this site. A chain still has
// the fault unless one of its signs is on such a site.
fn Fault.may_be_mended_by(self, place: Int, site: Site) -> Bool {
  match self {
    :all_on_shortcut(way) => is_off(site, way)
    :spelled_on_page(field, sweep, marks) =>
      not is_small_move(marks, marks[place], position(field, site, sweep))
  }
}

// Splits up the chains that might not have this fault, by the first letter that might mend it. For
// EGG, the parts are those where the E might, those where the E can't and the first G might, and
// those where only the last G might.
pub fn Fault.ways_to_mend(self, choices: Choices) -> List<Choices> {
  var parts = List<Choices>(), narrowed = copy choices
  for place, stops in choices {
    helpful = stops.filter(stop => @may_be_mended_by(place, stop.site))
    narrowed[place] = helpful
    parts.push(copy narrowed)
    narrowed[place] = stops.filter(stop => not helpful.has(stop))
  }

  parts
}

// Whether a mark can move to this position, and leave whatever the marks spell still readable, even
// if all the others make small moves too. It mustn't go 5 mm beyond a mark that it could lead, or
// come back before all the marks that one of its own leaders could lead.
//
// Take PEA at 10, 20 and 30 mm. The P can go anywhere short of 25, the E from 20 to short of 35,
// and the A from 30 on. Wherever they stand within those limits, they can still be read as PEA.
fn is_small_move(marks: [Mark], moved: Mark, to: Int) -> Bool {
  marks.all(led => not can_lead(moved, led) or can_be_read_before(to, led.position))
    and marks.all(leader => {
      not can_lead(leader, moved) or marks.any(led => can_lead(leader, led) and led.position <= to)
    })
}

// The order of two marks with the same letter makes no difference.
fn can_lead(mark: Mark, other: Mark) -> Bool {
  mark.letter != other.letter and can_be_read_before(mark.position, other.position)
}
