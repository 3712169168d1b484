// Draws a maze's lanes and bridges, and its key.
import markup
import ./curves { Curve }
import ./maze { Maze }
import ./puzzle { Puzzle }

// Lanes that don't meet come as close as 46 apart, center to center, which has to leave some grass.
const lane_width = 32.0
const edge_width = 3.0

// This is long enough to span the lane below at the most slanted crossing.
const bridge_length = 96.0

// The key keeps to the left, so that a lane that it drives both ways shows two lines.
const key_shift = -8.0
const key_width = 5.5

const driveway_length = 280.0

const dirt = "#fbefd0"
const dark_brown = "#5a3e22"
const red = "#d6281a"

// The ends of a lane are round, which hides the seam where it joins the next.
type Ends = round | butt

fn stroke(id: Literal, lines: [Curve], color: Str, width: F64, ends: Ends = :round) -> Html {
  path = lines.map(line => line.path()).join(" ")
  """
    <path id="{id}" d="{path}" fill="none" stroke="{color}" stroke-width="{width}" stroke-linecap="{ends.name}"/>

    """
}

fn start_driveway(maze: Maze) -> Curve {
  ahead = curves.drive(maze.start, maze.start.heading)
  Curve { ..ahead, start: ahead.point_at(-driveway_length), length: driveway_length }
}

fn shop_driveway(maze: Maze) -> Curve { curves.drive(maze.finish, maze.finish.heading) }

pub fn lane_curves(maze: Maze) -> List<Curve> {
  [start_driveway(maze), shop_driveway(maze)]
    + maze.field.cells().flat_map(cell => maze.lanes(cell).map(lane => curves.of_lane(cell, lane)))
}

// All the edges are drawn before any surface, so no line runs across the mouth of a junction.
fn ground(maze: Maze) -> Html {
  lanes = lane_curves(maze)
  Html.join([
    stroke("edges", lanes, dark_brown, lane_width + 2.0 * edge_width),
    stroke("lanes", lanes, dirt, lane_width),
  ])
}

// A bridge is the middle of its lane drawn again, between walls that cut off the lane below.
fn bridges(maze: Maze) -> Html {
  lanes = maze.field.cells()
    .filter_map(cell => maze.tile(cell).bridge().map(lane => curves.of_lane(cell, lane)))
  spans = lanes.map(lane => lane.middle(bridge_length))
  Html.join([
    stroke("walls", spans, dark_brown, lane_width + 14.0, :butt),
    stroke("decks", lanes.map(lane => lane.middle(bridge_length + 4.0)), dirt, lane_width, :butt),
  ])
}

pub fn tracks(maze: Maze) -> Html { Html.join([ground(maze), bridges(maze)]) }

// The key is drawn both before and after the bridges, so it goes under or over as its lane does.
pub fn tracks_with_key(puzzle: Puzzle) -> Html {
  maze = puzzle.maze
  var line: List<Curve> = [start_driveway(maze).shifted(key_shift)], on_bridges = List<Curve>()
  for at in 1..puzzle.key.size {
    from = puzzle.key[at - 1]
    piece = curves.drive(from, puzzle.key[at].heading).shifted(key_shift)
    line.push(piece)
    if maze.tile(from.cell).bridge() is some(lane) and lane.touches(from.entry()) {
      on_bridges.push(piece)
    }
  }

  line.push(shop_driveway(maze).shifted(key_shift))
  Html.join([
    ground(maze),
    stroke("key", line, red, key_width),
    bridges(maze),
    stroke("key-on-bridges", on_bridges, red, key_width),
    arrows(line[1..]),
  ])
}

// An arrowhead at the start of each piece. That's a gate, so it's never hidden under a bridge.
fn arrows(pieces: [Curve]) -> Html {
  path = pieces.map(piece => arrowhead(piece)).join(" ")
  """
    <path id="arrows" d="{path}" fill="{red}"/>

    """
}

fn arrowhead(piece: Curve) -> Text {
  axis = Curve { ..piece, curvature: 0.0 }
  tip = curves.coordinates(axis.point_at(15.0))
  left = curves.coordinates(axis.shifted(-10.5).point_at(-13.0))
  right = curves.coordinates(axis.shifted(10.5).point_at(-13.0))
  "M {tip} L {left} L {right} Z"
}
