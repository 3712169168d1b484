// Puts a puzzle on a sheet of A4, whose units are tenths of a millimeter.
import markup
import ./curves { Point }
import ./drawing
import ./hunt { Hunt }
import ./maze { Maze }
import ./meadow { fit, full_meadow, meadow_corner, short_meadow, sign_center, sign_radius }
import ./puzzle { Puzzle }
import ./scenery { scenery }

// What a sheet shows. A hunt holds its own puzzle, so its signs can't be drawn on another's lanes.
pub type Game = plain(Puzzle) | with_word(Hunt)

fn Game.puzzle(self) -> read Puzzle {
  match self {
    :plain(puzzle) => puzzle
    :with_word(hunt) => hunt.puzzle
  }
}

// Three small pictures that teach the turning rule.
const rules: Html = embed "art/rules.svg"

// The page has its own margins, so the browser adds none. It's centered across the paper, and on
// paper that's shorter than A4, the viewBox shrinks it evenly.
const print_style: Html =
  `<style>@page { margin: 0 } @media print { :root { width: 100%; max-height: 100% } }</style>`

const sign_rim = 2.0

// The signs are drawn over the key's line, so that it doesn't cross out their letters.
fn drawn_signs(hunt: Hunt) -> Html {
  field = hunt.puzzle.maze.field
  Html.join(hunt.signs.map(sign => drawn_sign(sign.letter, sign_center(field, sign.site))))
}

fn drawn_sign(letter: Char, at: Point) -> Html {
  """
    <g transform="translate({curves.coordinates(at)})"><circle r="{sign_radius - sign_rim / 2.0}" fill="#ffe97f" stroke="#3b2a17" stroke-width="{sign_rim}"/><text y="13" font-size="36">{letter}</text></g>

    """
}

// Even on US Letter, there's 8 mm inside a box's outline.
const box_size = 90
const box_spacing = 110

// A box for each letter of the word. Those that are none are left empty.
fn boxes(letters: [Char?]) -> Html {
  var parts: List<Html> = [
    """
      <text x="1050" y="2458" font-size="36">Pick up each letter the first time you drive over it. What's the secret word?</text>

      """,
  ]
  for at, letter in letters {
    middle = 1050 + box_spacing * (2 * at + 1 - letters.size) / 2
    parts.push("""
      <rect x="{middle - box_size / 2}" y="2492" width="{box_size}" height="{box_size}" fill="none" stroke="#3b2a17" stroke-width="3"/>

      """)
    if letter is some(shown) {
      parts.push("""
        <text x="{middle}" y="2559" font-size="60" font-weight="bold">{shown}</text>

        """)
    }
  }

  Html.join(parts)
}

// The signs and the boxes, if there's a secret word.
fn Game.word_parts(self, fills_boxes: Bool) -> Html? {
  :with_word(hunt) = self else return none
  letters = hunt.word.letters.map(letter => if fills_boxes { some(letter) } else { none })
  Html.join([drawn_signs(hunt), boxes(letters)])
}

fn page(
  maze: Maze,
  subtitle: Str,
  advice: Html,
  caption: Str,
  tracks: Html,
  word_parts: Html? = none,
) -> Text {
  meadow_size = if word_parts is none { full_meadow } else { short_meadow }
  word_parts_if_any: Html = word_parts else ""
  svg: Html = """
    <svg xmlns="http://www.w3.org/2000/svg" width="210mm" height="297mm" viewBox="0 0 2100 2970" font-family="Verdana, 'DejaVu Sans', sans-serif" text-anchor="middle" fill="#3b2a17">
    <title>The Tractor Can't Reverse</title>
    {print_style}
    <rect width="2100" height="2970" fill="white"/>
    <text x="1050" y="190" font-size="112" font-weight="bold" fill="#b5301f">The Tractor Can't Reverse</text>
    <text x="1050" y="264" font-size="42">{subtitle}</text>
    {advice}<rect x="{meadow_corner.x}" y="{meadow_corner.y}" width="{meadow_size.x}" height="{meadow_size.y}" rx="60" fill="#c4e09b"/>
    <g transform="{fit(maze.field, meadow_size).transform()}">
    {tracks}{scenery(maze)}</g>
    {word_parts_if_any}{rules}<text x="1050" y="2875" font-size="30" fill="#75675a">{caption}</text>
    </svg>

    """
  svg.xml()
}

pub fn maze_sheet(game: Game, caption: Str) -> Text {
  subtitle = "Drive to the farm shop, forward all the way. You'll need a loop to turn around!"
  first_step = if game is :plain(_) { "Lift your pencil" } else { "Rub out your letters" }
  advice: Html = """
    <text x="1050" y="330" font-size="36">Stuck, or going round in circles? {first_step} and begin again at START.</text>

    """
  maze = game.puzzle().maze
  page(maze, subtitle, advice, caption, drawing.tracks(maze), game.word_parts(fills_boxes: false))
}

pub fn key_sheet(game: Game, caption: Str) -> Text {
  subtitle = "The key: follow the arrows. Blue is where you drive back along a lane you've used."
  (maze, tracks) = (game.puzzle().maze, drawing.tracks_with_key(game.puzzle()))
  page(maze, subtitle, advice: "", caption, tracks, game.word_parts(fills_boxes: true))
}
