// Draws a maze's lanes and bridges.
import markup
import ./curves { Curve }
import ./maze { Maze }

// Lanes that don't meet come as close as 46 apart, center to center, which has to leave some grass.
const lane_width = 31.0
const edge_width = 3.0

// This is long enough to span the lane below at the most slanted crossing.
const bridge_length = 96.0

const dirt = "#fbefd0"
const dark_brown = "#5a3e22"

// The ends of a lane are round, which hides the seam where it joins the next.
type Ends = round | butt

fn stroke(id: Literal, lines: [Curve], color: Str, width: F64, ends: Ends = :round) -> Html {
  path = lines.map(line => line.path()).join(" ")
  """
    <path id="{id}" d="{path}" fill="none" stroke="{color}" stroke-width="{width}" stroke-linecap="{ends.name}"/>

    """
}

fn lane_curves(maze: Maze) -> List<Curve> {
  driveways = [
    curves.drive(maze.start.reversed(), maze.start.entry()),
    curves.drive(maze.finish, maze.finish.heading),
  ]

  driveways
    + maze.field.cells().flat_map(cell => maze.lanes(cell).map(lane => curves.of_lane(cell, lane)))
}

// All the edges are drawn before any surface, so no line runs across the mouth of a junction.
fn ground(maze: Maze) -> Html {
  lanes = lane_curves(maze)
  Html.join([
    stroke("edges", lanes, dark_brown, lane_width + 2.0 * edge_width),
    stroke("lanes", lanes, dirt, lane_width),
  ])
}

// A bridge is the middle of its lane drawn again, between walls that cut off the lane below.
fn bridges(maze: Maze) -> Html {
  lanes = maze.field.cells()
    .filter_map(cell => maze.tile(cell).bridge().map(lane => curves.of_lane(cell, lane)))
  spans = lanes.map(lane => lane.middle(bridge_length))
  Html.join([
    stroke("walls", spans, dark_brown, lane_width + 14.0, :butt),
    stroke("decks", lanes.map(lane => lane.middle(bridge_length + 4.0)), dirt, lane_width, :butt),
  ])
}

pub fn tracks(maze: Maze) -> Html { Html.join([ground(maze), bridges(maze)]) }
