// Finds where there's room for signs. Lengths are in the maze's own units.
import ./curves { Curve, Point }
import ./drawing
import ./maze { Maze }
import ./scenery
import ./signs { Site }

// The least that's left between a sign and anything else. Any more would rule out most forks.
const least_gap = 2.0

// A sign may stand anywhere in the middle half of its lane. Of equally roomy sites, it takes the
// first of these, which is the nearest to the middle.
const percents: List<Int> =
  List.filled_by(51, at => 25 + at).sorted_by(percent => (percent - 50).abs())

pub fn center(site: Site) -> Point {
  lane = curves.of_lane(site.cell, site.lane)
  lane.point_at(lane.length * F64(site.percent) / 100.0)
}

// Something that a sign mustn't hide: all that's within `reach` of a curve, or of a point.
data Obstacle { curve: Curve, reach: F64 }

fn disc(center: Point, radius: F64) -> Obstacle {
  Obstacle { curve: Curve { start: center, angle: 0.0, length: 0.0 }, reach: radius }
}

fn Obstacle.distance_to(self, point: Point) -> F64 { @curve.distance_to(point) - @reach }

// The tractor and the shop are left out, since no site comes near enough to them.
fn obstacles(maze: Maze) -> List<Obstacle> {
  drawing.lane_curves(maze).map(curve => Obstacle { curve, reach: drawing.width_with_edges / 2.0 })
    + drawing.spans(maze).map(curve => Obstacle { curve, reach: drawing.width_with_walls / 2.0 })
    + scenery.prop_spots(maze).map(spot => disc(spot, scenery.prop_radius))
}

// Slides each site along its lane to where there's most room for a sign of this radius, and drops
// those that have none. They could all be used at once, so where two compete, the earlier wins. A
// sign also keeps off the lanes that carry on from its own, and so off the key's arrows.
pub fn sites(maze: Maze, wanted: [Site], radius: F64) -> List<Site> {
  var found = List<Site>(), in_the_way = obstacles(maze)
  for site in wanted {
    nearby = near(site, in_the_way, radius)
    best = roomiest(percents.map(percent => Site { ..site, percent }), nearby, radius) else continue
    found.push(best)
    in_the_way.push(disc(center(best), radius))
  }

  found
}

// How far each of these sites could slide either way, and still have room. A sign on any of the new
// sites is clear of one on any other lane's, old or new.
pub fn slid_sites(maze: Maze, placed: [Site], radius: F64) -> List<Site> {
  var taken = copy placed
  fixed = obstacles(maze)
  for site in placed {
    others = taken.filter(other => other.exits() != site.exits())
    discs = others.map(other => disc(center(other), radius))
    nearby = near(site, fixed, radius) + near(site, discs, radius)
    roomy = percents.filter(percent => gap(Site { ..site, percent }, nearby, radius) >= least_gap)
    taken.extend([roomy.min(), roomy.max()].filter_map(end => Site { ..site, percent: try end }))
  }

  taken.split_off(placed.size)
}

fn near(site: Site, in_the_way: [Obstacle], radius: F64) -> List<Obstacle> {
  own = curves.of_lane(site.cell, site.lane)
  in_the_way.filter(obstacle => {
    obstacle.curve != own
      and obstacle.distance_to(curves.center(site.cell)) < curves.half_cell + 2.0 * radius
  })
}

fn roomiest(choices: [Site], nearby: [Obstacle], radius: F64) -> Site? {
  gaps = choices.map(site => gap(site, nearby, radius))
  best = try gaps.find_min_by(size => -size)
  if gaps[best] >= least_gap { choices[best] } else { none }
}

// Rounding keeps the last digit of a sine from choosing between mirror images.
fn gap(site: Site, nearby: [Obstacle], radius: F64) -> F64 {
  point = center(site)
  nearest = nearby.map(obstacle => obstacle.distance_to(point)).min() else F64.infinity()
  ((nearest - radius) * 10.0).floor() / 10.0
}
