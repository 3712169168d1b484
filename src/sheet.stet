// Puts a puzzle on a sheet of A4, whose units are tenths of a millimeter.
import markup
import vectors { vec2 }
import ./curves { Point }
import ./drawing
import ./hunt { Hunt }
import ./maze { Field, Maze }
import ./puzzle { Puzzle }
import ./room
import ./scenery { scenery }

// Three small pictures that teach the turning rule.
const rules: Html = embed "art/rules.svg"

// The page has its own margins, so the browser adds none. It's centered across the paper, and on
// paper that's shorter than A4, the viewBox shrinks it evenly.
const print_style: Html =
  `<style>@page { margin: 0 } @media print { :root { width: 100%; max-height: 100% } }</style>`

// The patch of grass that the maze is drawn on. It's shorter when a word's boxes go under it.
const meadow_corner = vec2(100.0, 370.0)
const full_meadow = vec2(1900.0, 2220.0)
const short_meadow = vec2(1900.0, 2030.0)

// How far the grass reaches beyond the centers of the outermost cells, in the maze's own units.
const margin_before = vec2(100.0, 150.0)
const margin_after = vec2(100.0, 100.0)

// Takes the maze's own units to the page's.
data Fit { origin: Point, scale: F64 }

// Centers the field in the meadow, as large as it will go.
fn fit(field: Field, meadow_size: Point) -> Fit {
  size = margin_before + curves.extent(field) + margin_after
  scale = min(meadow_size.x / size.x, meadow_size.y / size.y)
  Fit { origin: meadow_corner + (meadow_size - size * scale) * 0.5 + margin_before * scale, scale }
}

fn Fit.transform(self) -> Text {
  "translate({curves.coordinates(@origin)}) scale({@scale.to_fixed(4)})"
}

// A sign is the same size on the page at every level: just large enough for a W, inside its rim.
const sign_radius = 25.0
const sign_rim = 2.0

// The same radius, in the units of a maze on this field.
pub fn sign_radius_in(field: Field) -> F64 { sign_radius / fit(field, short_meadow).scale }

// The signs are drawn over the key's line, so that it doesn't cross out their letters.
fn drawn_signs(hunt: Hunt) -> Html {
  Fit { origin, scale } = fit(hunt.puzzle.maze.field, short_meadow)
  Html.join(
    hunt.signs.map(sign => drawn_sign(sign.letter, origin + room.center(sign.site) * scale))
  )
}

fn drawn_sign(letter: Char, at: Point) -> Html {
  """
    <g transform="translate({curves.coordinates(at)})"><circle r="{sign_radius - sign_rim / 2.0}" fill="#ffe97f" stroke="#3b2a17" stroke-width="{sign_rim}"/><text y="13" font-size="36">{letter}</text></g>

    """
}

// Even on US Letter, there's 8 mm inside a box's outline.
const box_size = 90
const box_spacing = 110

// A box for each letter of the word. Those that are none are left empty.
fn boxes(letters: [Char?]) -> Html {
  var parts: List<Html> = [
    """
      <text x="1050" y="2458" font-size="36">Pick up each letter the first time you drive over it. What's the secret word?</text>

      """,
  ]
  for at, letter in letters {
    middle = 1050 + box_spacing * (2 * at + 1 - letters.size) / 2
    parts.push("""
      <rect x="{middle - box_size / 2}" y="2492" width="{box_size}" height="{box_size}" fill="none" stroke="#3b2a17" stroke-width="3"/>

      """)
    if letter is some(shown) {
      parts.push("""
        <text x="{middle}" y="2559" font-size="60" font-weight="bold">{shown}</text>

        """)
    }
  }

  Html.join(parts)
}

// `game` holds the signs and the boxes, if there's a secret word.
fn page(
  maze: Maze,
  subtitle: Str,
  advice: Html,
  caption: Str,
  tracks: Html,
  game: Html? = none,
) -> Text {
  meadow_size = if game is none { full_meadow } else { short_meadow }
  game_if_any: Html = game else ""
  svg: Html = """
    <svg xmlns="http://www.w3.org/2000/svg" width="210mm" height="297mm" viewBox="0 0 2100 2970" font-family="Verdana, 'DejaVu Sans', sans-serif" text-anchor="middle" fill="#3b2a17">
    <title>The Tractor Can't Reverse</title>
    {print_style}
    <rect width="2100" height="2970" fill="white"/>
    <text x="1050" y="190" font-size="112" font-weight="bold" fill="#b5301f">The Tractor Can't Reverse</text>
    <text x="1050" y="264" font-size="42">{subtitle}</text>
    {advice}<rect x="{meadow_corner.x}" y="{meadow_corner.y}" width="{meadow_size.x}" height="{meadow_size.y}" rx="60" fill="#c4e09b"/>
    <g transform="{fit(maze.field, meadow_size).transform()}">
    {tracks}{scenery(maze)}</g>
    {game_if_any}{rules}<text x="1050" y="2875" font-size="30" fill="#75675a">{caption}</text>
    </svg>

    """
  svg.xml()
}

pub fn maze_sheet(puzzle: Puzzle, caption: Str, hunt: Hunt? = none) -> Text {
  subtitle = "Drive to the farm shop, forward all the way. You'll need a loop to turn around!"
  first_step = if hunt is none { "Lift your pencil" } else { "Rub out your letters" }
  advice: Html = """
    <text x="1050" y="330" font-size="36">Stuck, or going round in circles? {first_step} and begin again at START.</text>

    """
  game = hunt.map(hidden => Html.join([
    drawn_signs(hidden),
    boxes(List.filled(hidden.word.letters.size, none)),
  ]))
  page(puzzle.maze, subtitle, advice, caption, drawing.tracks(puzzle.maze), game)
}

pub fn key_sheet(puzzle: Puzzle, caption: Str, hunt: Hunt? = none) -> Text {
  subtitle = "The key: follow the arrows. Blue is where you drive back along a lane you've used."
  game = hunt.map(hidden => Html.join([
    drawn_signs(hidden),
    boxes(hidden.word.letters.map(letter => some(letter))),
  ]))
  page(puzzle.maze, subtitle, advice: "", caption, drawing.tracks_with_key(puzzle), game)
}
