import ./search { find_puzzle }
import ./tracing { strokes, width }

test "there are props, and none of them touches a lane" {
  maze = find_puzzle(:easy, u64(each(0..3))).maze
  svg = drawing.tracks(maze).into_text()
  spots = prop_spots(maze)
  expect spots.size >= 3
  for lane in strokes(svg, "lanes") {
    expect spots.all(spot => lane.distance_to(spot) > 40.0 + width(svg, "walls") / 2.0)
  }
}
