// Puts a puzzle on a sheet of A4, whose units are tenths of a millimeter.
import markup
import vectors { vec2 }
import ./curves
import ./drawing
import ./maze { Field, Maze }
import ./puzzle { Puzzle }
import ./scenery { scenery }

// Three small pictures that teach the turning rule.
const rules: Html = embed "art/rules.svg"

// The page has its own margins, so the browser adds none. It's centered across the paper, and on
// paper that's shorter than A4, the viewBox shrinks it evenly.
const print_style: Html =
  `<style>@page { margin: 0 } @media print { :root { width: 100%; max-height: 100% } }</style>`

// The patch of grass that the maze is drawn on.
const meadow_corner = vec2(100.0, 370.0)
const meadow_size = vec2(1900.0, 2220.0)

// How far the grass reaches beyond the centers of the outermost cells, in the maze's own units.
const margin_before = vec2(100.0, 150.0)
const margin_after = vec2(100.0, 100.0)

// The SVG transform that centers the field in the meadow, as large as it will go.
fn fit(field: Field) -> Text {
  size = margin_before + curves.extent(field) + margin_after
  scale = min(meadow_size.x / size.x, meadow_size.y / size.y)
  origin = meadow_corner + (meadow_size - size * scale) * 0.5 + margin_before * scale
  "translate({curves.coordinates(origin)}) scale({scale.to_fixed(4)})"
}

fn page(maze: Maze, subtitle: Str, advice: Html, caption: Str, tracks: Html) -> Text {
  svg: Html = """
    <svg xmlns="http://www.w3.org/2000/svg" width="210mm" height="297mm" viewBox="0 0 2100 2970" font-family="Verdana, 'DejaVu Sans', sans-serif" text-anchor="middle" fill="#3b2a17">
    <title>The Tractor Can't Reverse</title>
    {print_style}
    <rect width="2100" height="2970" fill="white"/>
    <text x="1050" y="190" font-size="112" font-weight="bold" fill="#b5301f">The Tractor Can't Reverse</text>
    <text x="1050" y="264" font-size="42">{subtitle}</text>
    {advice}<rect x="{meadow_corner.x}" y="{meadow_corner.y}" width="{meadow_size.x}" height="{meadow_size.y}" rx="60" fill="#c4e09b"/>
    <g transform="{fit(maze.field)}">
    {tracks}{scenery(maze)}</g>
    {rules}<text x="1050" y="2875" font-size="30" fill="#75675a">{caption}</text>
    </svg>

    """
  svg.xml()
}

pub fn maze_sheet(puzzle: Puzzle, caption: Str) -> Text {
  subtitle = "Drive to the farm shop, forward all the way. You'll need a loop to turn around!"
  advice: Html = """
    <text x="1050" y="330" font-size="36">Stuck, or going round in circles? Lift your pencil and begin again at START.</text>

    """
  page(puzzle.maze, subtitle, advice, caption, drawing.tracks(puzzle.maze))
}

pub fn key_sheet(puzzle: Puzzle, caption: Str) -> Text {
  subtitle = "The key: follow the arrows. Blue is where you drive back along a lane you've used."
  page(puzzle.maze, subtitle, advice: "", caption, drawing.tracks_with_key(puzzle))
}
