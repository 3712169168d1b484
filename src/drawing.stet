// Draws a maze's lanes and bridges, and its key.
import markup
import ./curves { Curve }
import ./maze { Maze }
import ./puzzle { Puzzle }

// Lanes that don't meet come as close as 46 apart, center to center, which has to leave some grass.
const lane_width = 32.0
const edge_width = 3.0
pub const width_with_edges = lane_width + 2.0 * edge_width
pub const width_with_walls = lane_width + 14.0

// This is long enough to span the lane below at the most slanted crossing.
const bridge_length = 96.0

// The key keeps to the left, so that a lane that it drives both ways shows two lines.
const key_shift = -8.0
const key_width = 5.5

const driveway_length = 280.0

const dirt = "#fbefd0"
const dark_brown = "#5a3e22"
const red = "#d6281a"
const blue = "#1559c7"

// The ends of a lane are round, which hides the seam where it joins the next.
type Ends = round | butt

fn stroke(id: Literal, lines: [Curve], color: Str, width: F64, ends: Ends = :round) -> Html {
  path = lines.map(line => line.path()).join(" ")
  """
    <path id="{id}" d="{path}" fill="none" stroke="{color}" stroke-width="{width}" stroke-linecap="{ends.name}"/>

    """
}

fn start_driveway(maze: Maze) -> Curve {
  ahead = curves.drive(maze.start, maze.start.heading)
  Curve { ..ahead, start: ahead.point_at(-driveway_length), length: driveway_length }
}

fn shop_driveway(maze: Maze) -> Curve { curves.drive(maze.finish, maze.finish.heading) }

pub fn lane_curves(maze: Maze) -> List<Curve> {
  [start_driveway(maze), shop_driveway(maze)]
    + maze.field.cells().flat_map(cell => maze.lanes(cell).map(lane => curves.of_lane(cell, lane)))
}

// All the edges are drawn before any surface, so no line runs across the mouth of a junction.
fn ground(maze: Maze) -> Html {
  lanes = lane_curves(maze)
  Html.join([
    stroke("edges", lanes, dark_brown, width_with_edges),
    stroke("lanes", lanes, dirt, lane_width),
  ])
}

fn upper_lanes(maze: Maze) -> List<Curve> {
  maze.field.cells()
    .filter_map(cell => maze.tile(cell).bridge().map(lane => curves.of_lane(cell, lane)))
}

pub fn spans(maze: Maze) -> List<Curve> {
  upper_lanes(maze).map(lane => lane.middle(bridge_length))
}

// A bridge is the middle of its lane drawn again, between walls that cut off the lane below.
fn bridges(maze: Maze) -> Html {
  lanes = upper_lanes(maze)
  Html.join([
    stroke("walls", spans(maze), dark_brown, width_with_walls, :butt),
    stroke("decks", lanes.map(lane => lane.middle(bridge_length + 4.0)), dirt, lane_width, :butt),
  ])
}

pub fn tracks(maze: Maze) -> Html { Html.join([ground(maze), bridges(maze)]) }

// One lane's worth of the key. It's a return if the key has already driven that lane the other way.
data Piece { curve: Curve, is_on_bridge: Bool = false, is_return: Bool = false }

fn key_pieces(puzzle: Puzzle) -> List<Piece> {
  maze = puzzle.maze
  key = puzzle.key
  var pieces: List<Piece> = [Piece { curve: start_driveway(maze) }]
  for at in 1..key.size {
    from = key[at - 1]
    pieces.push(Piece {
      curve: curves.drive(from, key[at].heading),
      is_on_bridge: maze.tile(from.cell).bridge() is some(lane) and lane.touches(from.entry()),
      is_return: key[..at].find(key[at].reversed()) is some(earlier)
        and key[earlier + 1] == from.reversed(),
    })
  }

  pieces + [Piece { curve: shop_driveway(maze) }]
}

fn key_lines(pieces: [Piece], is_wanted: fn(Piece) -> Bool) -> List<Curve> {
  pieces.filter(is_wanted).map(piece => piece.curve.shifted(key_shift))
}

// The key is drawn both before and after the bridges, so it goes under or over as its lane does.
// Returns are drawn over it in blue.
pub fn tracks_with_key(puzzle: Puzzle) -> Html {
  pieces = key_pieces(puzzle)
  on_bridges = pieces.filter(piece => piece.is_on_bridge)
  Html.join([
    ground(puzzle.maze),
    stroke("key", key_lines(pieces, _ => true), red, key_width),
    stroke("returns", key_lines(pieces, piece => piece.is_return), blue, key_width),
    bridges(puzzle.maze),
    stroke("key-on-bridges", key_lines(on_bridges, _ => true), red, key_width),
    stroke("returns-on-bridges", key_lines(on_bridges, piece => piece.is_return), blue, key_width),
    arrows("arrows", key_lines(pieces[1..], _ => true), red),
    arrows("return-arrows", key_lines(pieces, piece => piece.is_return), blue),
  ])
}

// An arrowhead at the start of each piece. That's a gate, so it's never hidden under a bridge.
fn arrows(id: Literal, pieces: [Curve], color: Str) -> Html {
  path = pieces.map(piece => arrowhead(piece)).join(" ")
  """
    <path id="{id}" d="{path}" fill="{color}"/>

    """
}

fn arrowhead(piece: Curve) -> Text {
  axis = Curve { ..piece, curvature: 0.0 }
  tip = curves.coordinates(axis.point_at(15.0))
  left = curves.coordinates(axis.shifted(-10.5).point_at(-13.0))
  right = curves.coordinates(axis.shifted(10.5).point_at(-13.0))
  "M {tip} L {left} L {right} Z"
}
