import ./meadow { sign_radius_in }
import ./measuring
import ./samples { maze_along, over_the_bridge, round_the_balloon, signs_along }
import ./search { Level, find_puzzle }
import ./signs { every_lane }
import ./tracing { Stroke, strokes, width }

fn all_sites(maze: Maze, radius: F64) -> List<Site> { sites(maze, every_lane(maze), radius) }

// A # for each lane of this drive that has room for a sign, and a dot for each of the others.
fn roomy_lanes(compass_points: Str, radius: F64) -> Text {
  found = all_sites(maze_along(compass_points), radius)
  signs_along(compass_points, "A".repeat(compass_points.words().count()))
    .map(sign => {
      exits = Set.of(sign.site.exits())
      if found.any(site => Set.of(site.exits()) == exits) { "#" } else { "." }
    })
    .join("")
}

test "a sign stands in the middle of a lane that has nothing near it" {
  expect all_sites(maze_along("E E E"), 18.0).map(site => site.percent) == [50, 50, 50]
}

test "a sign can slide through the middle half of a lane that has nothing near it" {
  maze = maze_along("E")
  expect slid_sites(maze, all_sites(maze, 18.0), 18.0).map(site => site.percent) == [25, 75]
}

test "a fork off a straight has room for a small sign, and one of two arcs for a large one too" {
  expect roomy_lanes(round_the_balloon, 18.0) == "############"
  expect roomy_lanes(round_the_balloon, 33.0) == "#.#######.#."
}

test "there's no room on a bridge or under it" {
  expect roomy_lanes(over_the_bridge, 18.0) == "#.#####."
}

// Returns the lane that each sign is on.
fn expect_clear_of_the_maze(maze: Maze, centers: [Point], radius: F64) -> List<Stroke> {
  svg = drawing.tracks(maze).into_text()
  (lanes, walls) = (strokes(svg, "lanes"), strokes(svg, "walls"))
  shapes = measuring.pictures(scenery.scenery(maze).text()).flat_map(picture => picture)
  centers.map(point => {
    [own] = lanes.filter(lane => lane.distance_to(point) < radius + width(svg, "edges") / 2.0)
      else panic("a sign touches just one lane")
    expect own.distance_to(point) < 0.5 and not lanes[..2].has(own)
    expect walls.all(wall => wall.distance_to(point) > radius + width(svg, "walls") / 2.0)
    expect shapes.all(shape => shape.distance_to(point) > radius)
    own
  })
}

test "signs on every site at once hide no other lane, no bridge, no scenery and no other sign" {
  set_time_limit(120s)
  maze = find_puzzle(each(Level.easy, Level.medium), 1).maze
  radius = sign_radius_in(each(Level.all).field())
  centers = all_sites(maze, radius).map(site => center(site))
  expect centers.size > 10
  for at, own in expect_clear_of_the_maze(maze, centers, radius) {
    expect centers[..at].all(
      other => (other - centers[at]).length() > 2.0 * radius and own.distance_to(other) > radius
    )
  }
}

test "a sign that has slid hides nothing either, wherever the other lanes' signs stand" {
  set_time_limit(120s)
  maze = find_puzzle(:easy, 1).maze
  radius = sign_radius_in(each(Level.all).field())
  placed = all_sites(maze, radius)
  slid = slid_sites(maze, placed, radius)
  expect slid.size == 2 * placed.size
  _ = expect_clear_of_the_maze(maze, slid.map(site => center(site)), radius)
  for site in slid {
    others = (placed + slid).filter(other => (other.cell, other.lane) != (site.cell, site.lane))
    expect others.all(other => (center(other) - center(site)).length() > 2.0 * radius)
  }
}
