// These tests make real puzzles, and then judge the finished pages by their shapes alone.
import vectors { vec2 }
import ./collecting { expect_word_game }
import ./layout { first_track }
import ./maze { Field }
import ./meadow { sign_radius_in }
import ./measuring { around, measure }
import ./samples { headings, maze_along, over_the_bridge, pose, round_the_balloon, secret }
import ./search { Level, find_puzzle }
import ./tracing {
  Stroke, attribute, both_ways, is_same_spot, least_grass, legal_roads, spot, strokes, width,
}
import ./worst_case { driveways, possible_lanes }
import ./placing

// Whether a piece of the key stays on this one lane, from its beginning to its end.
fn follows(piece: Stroke, lane: Stroke, half_width: F64) -> Bool {
  every at in 0..piece.points.size { (piece.points[at] - lane.points[at]).length() < half_width }
}

fn expect_key_keeps_to_the_lanes(svg: Str) {
  lanes = strokes(svg, "lanes")
  ways = both_ways(lanes)
  decks = strokes(svg, "decks")
  key = strokes(svg, "key")
  on_top = strokes(svg, "key-on-bridges")
  room = (width(svg, "lanes") - width(svg, "key")) / 2.0

  // The first two lanes are the driveways.
  expect follows(key[0], lanes[0], room) and follows(key[key.size - 1], lanes[1], room)
  for at, piece in key {
    if at > 0 { expect key[at - 1].flows_into(piece) }
    [lane] = ways.filter(lane => follows(piece, lane, room)) else panic("the key left its lane")

    // The whole width of the line is to the left of the lane's middle.
    expect lane.first_direction.cross(piece.first() - lane.first()) < -width(svg, "key") / 2.0

    is_bridge = decks.any(deck => deck.points.all(point => lane.distance_to(point) < 0.5))
    expect on_top.has(piece) == is_bridge
  }
}

fn expect_blue_just_where_the_key_comes_back(svg: Str) {
  key = strokes(svg, "key")
  returns = strokes(svg, "returns")
  for at, piece in key {
    is_back = key[..at].any(earlier => follows(piece, earlier.backward(), width(svg, "lanes")))
    expect returns.has(piece) == is_back
  }

  on_top = strokes(svg, "key-on-bridges")
  expect strokes(svg, "returns-on-bridges") == on_top.filter(piece => returns.has(piece))
}

// Each of these pieces of line begins with an arrow that points along it, and is wider than it.
fn expect_arrows_point_along(svg: Str, id: Str, pieces: [Stroke]) {
  path = attribute(svg, id, "d")
  arrows = path.split('Z').filter(arrow => not arrow.is_blank())
  expect arrows.size == pieces.size and arrows.size > 0
  for at, arrow in arrows {
    ["M", x, y, "L", left_x, left_y, "L", right_x, right_y] =
      arrow.words().list() else panic("not a triangle")
    (left, right) = (spot(left_x, left_y), spot(right_x, right_y))
    tail = left.mix(right, 0.5)
    expect (spot(x, y) - tail).normalize_or_zero().dot(pieces[at].first_direction) > 0.999
    expect (tail - pieces[at].first()).length() < 20.0
    expect 2.0 * width(svg, "key") < (left - right).length() < width(svg, "lanes")
  }
}

data Solution {
  fewest_lanes: Int,
  // lanes that every route drives both ways, each finished before the next begins
  turnarounds: Int,
  forks: Int,  // forks where every route has to take the same branch
  unreached_lanes: Int,
}

// Solves the maze from its picture, by flowing from lane to lane.
fn solve_by_pencil(svg: Str) -> Solution {
  lanes = strokes(svg, "lanes")
  flows = legal_roads(lanes)
  route = flows.shortest_path(0, lane => lane == 1) else panic("the picture can't be solved")
  var turnarounds = 0, forks = 0, since_turning = List<Int>()
  for at in 1..route.size {
    is_avoidable = flows.reached_along([0], (_, to) => to != route[at])[1]
    if is_avoidable { continue }
    if flows.successors(route[at - 1]).size > 1 { forks += 1 }
    lane = route[at] % lanes.size
    if since_turning.has(lane) {
      turnarounds += 1
      since_turning.clear()
    } else {
      since_turning.push(lane)
    }
  }

  is_reached = flows.reached([0])
  unreached_lanes = List
    .filled_by(lanes.size, lane => lane)
    .count(lane => not is_reached[lane] and not is_reached[lane + lanes.size])
  Solution { fewest_lanes: route.size, turnarounds, forks, unreached_lanes }
}

test "the pencil counts what can be counted by hand" {
  var maze = maze_along(round_the_balloon)
  balloon = Solution { fewest_lanes: 14, turnarounds: 1, forks: 1, unreached_lanes: 0 }
  expect solve_by_pencil(drawing.tracks(maze).text()) == balloon

  maze.lay_track(pose(8, 4, :east), headings("E E"))
  expect solve_by_pencil(drawing.tracks(maze).text()) == Solution { ..balloon, unreached_lanes: 2 }
  expect solve_by_pencil(drawing.tracks(maze_along(over_the_bridge)).text())
    == Solution { fewest_lanes: 10, turnarounds: 0, forks: 0, unreached_lanes: 0 }
}

// The turnarounds and forks in README.md's table. They're written out again so that a change to
// `Level` can't change what's expected of it.
table promised(level: Level) -> (Int, Int) {
  :easy     => (1, 5)
  :medium   => (2, 9)
  :hard     => (3, 14)
  :fiendish => (4, 20)
}

test "each level asks for just what's promised" {
  level = each(Level.all)
  expect (level.loops, level.decisions) == promised(level)
}

// The search's first attempt for this easy seed is one fork short.
test "at every level, the picture is as hard as promised, and the tractor can reach every lane" {
  set_time_limit(300s)
  level = each(Level.all)
  puzzle = find_puzzle(level, if level == :easy { 47 } else { 0 })
  solution = solve_by_pencil(maze_sheet(:plain(puzzle), ""))
  (turnarounds, forks) = promised(level)
  expect solution.turnarounds >= turnarounds
  expect solution.forks >= forks
  expect solution.unreached_lanes == 0
}

// Lanes that share an end all run the same way there, and never more than two on one side.
fn expect_only_smooth_three_way_junctions(svg: Str) {
  ways = both_ways(strokes(svg, "lanes"))
  var loose_ends = 0
  for lane in ways {
    meeting = ways.filter(other => is_same_spot(other.first(), lane.last()))
    expect meeting.size <= 3
    expect meeting.all(other => other.first_direction.dot(lane.last_direction).abs() > 0.9999)
    if not meeting.any(other => lane.flows_into(other)) { loose_ends += 1 }
  }

  expect loose_ends == 2  // One is in the yard, and one at the shop.
}

// Whether this wall is on the upper lane, and stands where that passes over the lower.
fn bridges(wall: Stroke, upper: Stroke, lower: Stroke) -> Bool {
  wall.points.all(point => upper.distance_to(point) < 0.5) and wall.comes_within(4.0, lower)
}

fn expect_lanes_only_touch_at_junctions_and_bridges(svg: Str) {
  lanes = strokes(svg, "lanes")
  walls = strokes(svg, "walls")
  clearance = width(svg, "edges") + least_grass
  var crossings = 0
  for at, lane in lanes {
    for other in lanes[..at] {
      if lane.comes_within(clearance, other) and not lane.shares_an_end_with(other) {
        expect walls.count(wall => bridges(wall, lane, other) or bridges(wall, other, lane)) == 1
        crossings += 1
      }
    }
  }

  expect crossings == walls.size and crossings > 0
}

// This is what lets the tests of the worst case speak for real pages.
fn expect_only_possible_lanes(svg: Str, field: Field) {
  lanes = strokes(svg, "lanes")
  possible = field.cells().flat_map(cell => possible_lanes(field, cell))
  expect lanes[..2] == driveways(field)
  expect lanes[2..].all(lane => possible.has(lane))
}

test "at every level, the picture needs a loop, and the key is a smooth way of the fewest lanes" {
  set_time_limit(300s)
  level = each(Level.all)
  puzzle = find_puzzle(level, 2)
  maze_page = maze_sheet(:plain(puzzle), "")
  key_page = key_sheet(:plain(puzzle), "")
  expect_only_smooth_three_way_junctions(maze_page)
  expect_lanes_only_touch_at_junctions_and_bridges(maze_page)
  expect_only_possible_lanes(maze_page, level.field())
  expect_key_keeps_to_the_lanes(key_page)
  expect_blue_just_where_the_key_comes_back(key_page)
  expect_arrows_point_along(key_page, "arrows", strokes(key_page, "key")[1..])
  expect_arrows_point_along(key_page, "return-arrows", strokes(key_page, "returns"))

  solution = solve_by_pencil(maze_page)
  expect solution.fewest_lanes == strokes(key_page, "key").size
  expect solution.turnarounds > 0
}

// The ids of a page's layers, from the bottom up.
fn layers(svg: Str) -> List<Text> {
  svg.split_text(" id=\"").list()[1..].map(rest => "{rest.cut('"').0}")
}

test "each layer covers just those that it should" {
  puzzle = find_puzzle(:easy, 2)
  expect layers(maze_sheet(:plain(puzzle), "")) == ["edges", "lanes", "walls", "decks"]
  expect layers(key_sheet(:plain(puzzle), "")) == [
    "edges", "lanes", "key", "returns", "walls", "decks", "key-on-bridges", "returns-on-bridges",
    "arrows", "return-arrows",
  ]
}

test "the key's page has the same lanes and bridges as the maze's, and every lane has its edges" {
  puzzle = find_puzzle(:easy, 2)
  maze_page = maze_sheet(:plain(puzzle), "")
  key_page = key_sheet(:plain(puzzle), "")
  for id in layers(maze_page) {
    expect attribute(key_page, id, "d") == attribute(maze_page, id, "d")
  }

  expect attribute(maze_page, "edges", "d") == attribute(maze_page, "lanes", "d")
  expect width(maze_page, "lanes") < width(maze_page, "edges") < width(maze_page, "walls")
}

// Which of red, green and blue is strongest in a color such as "#d6281a".
fn hue(color: Str) -> Str {
  strengths = [color[1..3], color[3..5], color[5..7]]
  ["red", "green", "blue"][strengths.find_max_by(digits => digits) else panic("there are three")]
}

test "the key is red and its returns are blue, and nothing changes its look on a bridge" {
  svg = key_sheet(:plain(find_puzzle(:easy, 2)), "")
  for (below, above) in [
    ("lanes", "decks"),
    ("key", "key-on-bridges"),
    ("returns", "returns-on-bridges"),
  ] {
    expect attribute(svg, above, "stroke") == attribute(svg, below, "stroke")
    expect width(svg, above) == width(svg, below)
  }

  // A wall with round ends would run right across its own lane.
  expect attribute(svg, "walls", "stroke-linecap") == "butt"
  expect attribute(svg, "walls", "stroke") == attribute(svg, "edges", "stroke")
  expect attribute(svg, "edges", "stroke") != attribute(svg, "lanes", "stroke")
  for (line, arrows, color) in [("key", "arrows", "red"), ("returns", "return-arrows", "blue")] {
    expect hue(attribute(svg, line, "stroke")) == color
    expect attribute(svg, arrows, "fill") == attribute(svg, line, "stroke")
  }
}

test "whatever the seed, the lanes, the tractor and the shop are on the meadow, and nearly fill it" {
  field = each(Level.all).field()
  maze = first_track(field)
  no_signs: Html = ""
  svg = page(maze, "", "", "", drawing.tracks(maze), each(none, some(no_signs)))
  scene = measure(svg)
  lanes = driveways(field) + field.cells().flat_map(cell => possible_lanes(field, cell))
  tracks = around(lanes.flat_map(lane => lane.points)).grown(width(svg, "walls") / 2.0)

  // This field is nearly bare, so it also has props right at its edges.
  shapes = scene.pictures.flat_map(picture => picture) + [tracks]
  drawn = around(shapes.flat_map(shape => [shape.low, shape.high])).transformed(scene.fit)
  expect scene.meadow.holds(drawn.grown(least_grass))
  expect (drawn.high - drawn.low).over(scene.meadow.high - scene.meadow.low).max_abs_component()
    > 0.9

  // A printer can't reach the edge of the paper, so a centimeter is left.
  expect svg.contains(`width="210mm" height="297mm" viewBox="0 0 2100 2970"`)
  expect scene.paper == around([vec2(0.0, 0.0), vec2(2100.0, 2970.0)])
  expect scene.paper.holds(scene.meadow.grown(100.0))
}

test "at every level, a word keeps the rules, and only shrinks the maze, by less than a tenth" {
  set_time_limit(300s)
  puzzle = find_puzzle(each(Level.all), 3)
  hidden = placing.hide(puzzle, secret("quince"), 3, :up_to(6))
  (maze_page, key_page) = (maze_sheet(:with_word(hidden), ""), key_sheet(:with_word(hidden), ""))
  expect_word_game(maze_page, key_page, "QUINCE")

  for (with_word, plain) in [
    (maze_page, maze_sheet(:plain(puzzle), "")),
    (key_page, key_sheet(:plain(puzzle), "")),
  ] {
    expect layers(with_word) == layers(plain)
    expect layers(plain).all(id => attribute(with_word, id, "d") == attribute(plain, id, "d"))
    expect measure(with_word).pictures == measure(plain).pictures
    expect 0.9 < measure(with_word).fit.scale / measure(plain).fit.scale <= 1.0
  }
}

test "whatever the seed, a sign is on the meadow, and hides neither the tractor nor the shop" {
  field = each(Level.all).field()
  maze = first_track(field)
  scene = measure(page(maze, "", "", "", drawing.tracks(maze), word_parts: ""))
  radius = sign_radius_in(field)
  shapes = scene.pictures[0] + scene.pictures[1]
  for lane in field.cells().flat_map(cell => possible_lanes(field, cell)) {
    // A sign stands in the middle half of its lane.
    for point in lane.points[4..13] {
      expect scene.meadow.holds(around([point]).grown(radius).transformed(scene.fit))
      expect shapes.all(shape => shape.distance_to(point) > radius + 1.0)
    }
  }
}
