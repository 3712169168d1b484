// These tests make real puzzles, and then judge the finished pages by their shapes alone.
import graph
import ./search { Level, find_puzzle }
import ./tracing { Stroke, attribute, is_same_spot, spot, strokes, width }

// Whether a piece of the key stays on this one lane, from its beginning to its end.
fn follows(piece: Stroke, lane: Stroke, half_width: F64) -> Bool {
  every at in 0..piece.points.size { (piece.points[at] - lane.points[at]).length() < half_width }
}

fn expect_key_keeps_to_the_lanes(svg: Str) {
  lanes = strokes(svg, "lanes")
  both_ways = lanes + lanes.map(lane => lane.backward())
  decks = strokes(svg, "decks")
  key = strokes(svg, "key")
  on_top = strokes(svg, "key-on-bridges")
  room = (width(svg, "lanes") - width(svg, "key")) / 2.0

  // The first two lanes are the driveways.
  expect follows(key[0], lanes[0], room) and follows(key[key.size - 1], lanes[1], room)
  for at, piece in key {
    if at > 0 { expect key[at - 1].flows_into(piece) }
    [lane] =
      both_ways.filter(lane => follows(piece, lane, room)) else panic("the key left its lane")
    is_bridge = decks.any(deck => deck.points.all(point => lane.distance_to(point) < 0.5))
    expect on_top.has(piece) == is_bridge
  }

  // Later shapes cover earlier ones.
  order = ["lanes", "key", "returns", "walls", "decks", "key-on-bridges"].map(
    id => svg.find_bytes("id=\"{id}\"") else panic("a layer is missing")
  )
  expect order.is_sorted()
}

fn expect_blue_just_where_the_key_comes_back(svg: Str) {
  key = strokes(svg, "key")
  returns = strokes(svg, "returns")
  for at, piece in key {
    is_back = key[..at].any(earlier => follows(piece, earlier.backward(), width(svg, "lanes")))
    expect returns.has(piece) == is_back
  }

  on_top = strokes(svg, "key-on-bridges")
  expect strokes(svg, "returns-on-bridges") == on_top.filter(piece => returns.has(piece))
}

fn expect_arrows_point_along_the_key(svg: Str) {
  key = strokes(svg, "key")
  path = attribute(svg, "arrows", "d")
  arrows = path.split('Z').filter(arrow => not arrow.is_blank())
  expect arrows.size == key.size - 1
  for at, arrow in arrows {
    ["M", x, y, "L", left_x, left_y, "L", right_x, right_y] =
      arrow.words().list() else panic("not a triangle")
    tail = spot(left_x, left_y).mix(spot(right_x, right_y), 0.5)
    expect (spot(x, y) - tail).normalize_or_zero().dot(key[at].last_direction) > 0.999
    expect (tail - key[at].last()).length() < 20.0
  }
}

// Solves the maze from its picture, by flowing from lane to lane. Returns the number of lanes in
// the shortest route, and whether there's a lane that every route has to drive both ways.
fn solve_by_pencil(svg: Str) -> (Int?, Bool) {
  lanes = strokes(svg, "lanes")
  both_ways = lanes + lanes.map(lane => lane.backward())
  flows = graph.Graph.filled_by(both_ways.size, (edit edges, from) => {
    for to, next in both_ways {
      if both_ways[from].flows_into(next) { edges.add(to) }
    }
  })

  needed = List.filled_by(
    both_ways.size,
    closed => not flows.reached_along([0], (_, to) => to != closed)[1],
  )
  route = flows.shortest_path(0, lane => lane == 1)
  (route.map(path => path.size), any at in 0..lanes.size { needed[at] and needed[at + lanes.size] })
}

// Lanes that share an end all run the same way there, and never more than two on one side.
fn expect_only_smooth_three_way_junctions(svg: Str) {
  lanes = strokes(svg, "lanes")
  both_ways = lanes + lanes.map(lane => lane.backward())
  var loose_ends = 0
  for lane in both_ways {
    meeting = both_ways.filter(other => is_same_spot(other.first(), lane.last()))
    expect meeting.size <= 3
    expect meeting.all(other => other.first_direction.dot(lane.last_direction).abs() > 0.9999)
    if not meeting.any(other => lane.flows_into(other)) { loose_ends += 1 }
  }

  expect loose_ends == 2  // One is in the yard, and one at the shop.
}

test "at every level, the picture needs a loop, and the key is the shortest smooth way through it" {
  set_time_limit(300s)
  puzzle = find_puzzle(each(Level.all), 2)
  maze_page = maze_sheet(puzzle, "")
  key_page = key_sheet(puzzle, "")
  expect_only_smooth_three_way_junctions(maze_page)
  expect_key_keeps_to_the_lanes(key_page)
  expect_blue_just_where_the_key_comes_back(key_page)
  expect_arrows_point_along_the_key(key_page)

  (shortest, needs_a_loop) = solve_by_pencil(maze_page)
  expect shortest == strokes(key_page, "key").size
  expect needs_a_loop
}
