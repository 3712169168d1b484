// The tractor, the shop, and the trees and animals that fill the gaps between lanes.
import markup
import vectors { vec2 }
import ./curves { Point }
import ./drawing
import ./maze { Maze }

const tractor: Html = embed "art/tractor.svg"
const shop: Html = embed "art/shop.svg"
const tree: Html = embed "art/tree.svg"
const sheep: Html = embed "art/sheep.svg"
const haystack: Html = embed "art/haystack.svg"
const pond: Html = embed "art/pond.svg"

// Each prop fits within this of its center. Its clearance adds half a lane and a strip of grass.
pub const prop_radius = 40.0
const prop_clearance = prop_radius + 30.0

// Props are kept sparse, so that they don't distract from the lanes.
const prop_spacing = 230.0

fn placed(art: Html, at: Point) -> Html {
  """
    <g transform="translate({curves.coordinates(at)})">
    {art}</g>

    """
}

// The tractor stands on its driveway, and the shop at the end of its own.
fn tractor_spot(maze: Maze) -> Point { curves.center(maze.start.cell) - vec2(290.0, 0.0) }

fn shop_spot(maze: Maze) -> Point { curves.center(maze.finish.cell) + vec2(150.0, 0.0) }

fn distance_to_nearest(spot: Point, others: [Point]) -> F64 {
  var nearest = F64.infinity()
  for other in others { nearest = min(nearest, (other - spot).length()) }
  nearest
}

const rows_tried = 56
const columns_tried = 48

// Tries spots all over the field, and takes the roomiest first.
pub fn prop_spots(maze: Maze) -> List<Point> {
  lane_points = drawing.lane_curves(maze)
    .flat_map(lane => List.filled_by(9, eighths => lane.point_at(lane.length * F64(eighths) / 8.0)))
  var gaps = List<(Point, F64)>()
  extent = curves.extent(maze.field)
  for row in 0..=rows_tried {
    for column in 0..=columns_tried {
      spot = extent.times(vec2(F64(column) / F64(columns_tried), F64(row) / F64(rows_tried)))
      gaps.push((spot, distance_to_nearest(spot, lane_points)))
    }
  }

  var taken: List<Point> = [tractor_spot(maze), shop_spot(maze) - vec2(0.0, 80.0)]
  for (spot, room) in gaps.sorted_by(gap => -gap.1) {
    if room >= prop_clearance and distance_to_nearest(spot, taken) >= prop_spacing {
      taken.push(spot)
    }
  }

  taken.split_off(2)
}

pub fn scenery(maze: Maze) -> Html {
  props = [tree, sheep, pond, tree, haystack, sheep, tree]
  var parts: List<Html> = [placed(tractor, tractor_spot(maze)), placed(shop, shop_spot(maze))]
  for at, spot in prop_spots(maze) { parts.push(placed(props[at % props.size], spot)) }
  Html.join(parts)
}
