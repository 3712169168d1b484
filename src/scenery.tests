import ./layout { first_track }
import ./measuring { Picture, around, measure }
import ./search { Level, find_puzzle }
import ./sheet { maze_sheet }
import ./tracing { Spot, Stroke, least_grass, strokes, width }
import ./worst_case { possible_lanes }

test "there are props, and none of them touches a lane" {
  maze = find_puzzle(:easy, u64(each(0..3))).maze
  svg = drawing.tracks(maze).into_text()
  spots = prop_spots(maze)
  expect spots.size >= 3
  for lane in strokes(svg, "lanes") {
    expect spots.all(spot => lane.distance_to(spot) > 40.0 + width(svg, "walls") / 2.0)
  }
}

fn comes_within(picture: Picture, gap: F64, lane: Stroke) -> Bool {
  picture.any(shape => shape.comes_within(gap, lane))
}

fn covers(picture: Picture, spot: Spot) -> Bool {
  picture.any(shape => shape.holds(around([spot])))
}

test "whatever the seed, the tractor, the word START and the shop hide only their own driveways" {
  field = each(Level.all).field()
  maze = first_track(field)
  svg = drawing.tracks(maze).into_text()
  [tractor_picture, shop_picture, ..] =
    measuring.pictures(scenery(maze).text()) else panic("both are drawn")
  [from_yard, to_shop, ..] = strokes(svg, "lanes") else panic("both have driveways")
  lanes = field.cells().flat_map(cell => possible_lanes(field, cell))
  clearance = width(svg, "walls") / 2.0 + least_grass
  for lane in lanes + [to_shop] { expect not comes_within(tractor_picture, clearance, lane) }
  for lane in lanes + [from_yard] { expect not comes_within(shop_picture, clearance, lane) }

  // Each stands at its driveway's loose end, which would otherwise look like a dead end.
  expect covers(tractor_picture, from_yard.points[1])
  expect covers(shop_picture, to_shop.last())
}

test "as they're drawn, props are on the meadow, and hide no lane and no other picture" {
  set_time_limit(120s)
  svg = maze_sheet(:plain(find_puzzle(each(Level.all), 0)), "")
  scene = measure(svg)
  lanes = strokes(svg, "lanes")
  clearance = width(svg, "edges") / 2.0
  expect scene.pictures.size > 2
  for at in 2..scene.pictures.size {
    prop = scene.pictures[at]
    earlier = scene.pictures[..at].flat_map(picture => picture)
    expect prop.all(shape => scene.meadow.holds(shape.transformed(scene.fit)))
    expect not lanes.any(lane => comes_within(prop, clearance, lane))
    expect not prop.any(shape => earlier.any(other => shape.overlaps(other)))
  }
}
