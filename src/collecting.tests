// Plays the word game on finished pages, by their shapes alone. It shares no code with the signs.
import graph { Graph }
import ./measuring { Bounds, measure, outline }
import ./tracing {
  Spot, Stroke, attribute, careless_roads, content, elements, legal_roads, spot, strokes, width,
}

// A sign in the page's units, which are tenths of a millimeter. `markup` is its line of the file.
pub data DrawnSign { markup: Text, letter: Char, center: Spot, radius: F64 }

fn read_signs(svg: Str) -> List<DrawnSign> {
  svg.lines().filter(line => line.contains("><circle ")).map(line => {
    [[disc, _]] = measuring.pictures(line) else panic("a sign is a disc and a letter")
    [letter] = content(elements(line, "text")[0]).char_list() else panic("a sign has one letter")
    DrawnSign {
      markup: line,
      letter,
      center: disc.low.mix(disc.high, 0.5),
      radius: (disc.high.x - disc.low.x) / 2.0,
    }
  })
}

// The signs that show one of the word's letters, in an order that doesn't depend on the file's.
pub fn signs_showing(svg: Str, word: Str) -> List<DrawnSign> {
  read_signs(svg)
    .filter(sign => word.char_list().has(sign.letter))
    .sorted_by(sign => sign.markup[..])
}

// A sign in the maze's own units. `lane` is the position of its lane among the page's lanes.
data Disc { center: Spot, radius: F64, letter: Char, lane: Int }

fn discs_on_lanes(svg: Str) -> List<Disc> {
  (lanes, fit) = (strokes(svg, "lanes"), measure(svg).fit)
  read_signs(svg).map(sign => {
    center = (sign.center - fit.shift) * (1.0 / fit.scale)
    lane =
      lanes.find_where(lane => lane.distance_to(center) < 0.5) else panic("a sign is off its lane")
    Disc { center, radius: sign.radius / fit.scale, letter: sign.letter, lane }
  })
}

fn scenery_shapes(svg: Str) -> List<Bounds> { measure(svg).pictures.flat_map(picture => picture) }

// Whether a disc on this lane would keep clear of all else. `others` are the other signs.
fn is_clear(svg: Str, disc: Disc, others: [Disc], lanes: [Stroke], shapes: [Bounds]) -> Bool {
  (edges, walls) = (width(svg, "edges") / 2.0, width(svg, "walls") / 2.0)
  (lanes[..disc.lane] + lanes[disc.lane + 1..]).all(
    lane => lane.distance_to(disc.center) > disc.radius + edges
  )
    and strokes(svg, "walls").all(wall => wall.distance_to(disc.center) > disc.radius + walls)
    and shapes.all(shape => shape.distance_to(disc.center) > disc.radius)
    and others.all(other => (other.center - disc.center).length() > disc.radius + other.radius)
}

// Follows every route at once, with the signs that it holds so far. They all have to end with the
// same ones, which it returns.
fn signs_collected(word: Str, lanes: [Stroke], discs: [Disc]) -> List<Disc> {
  legal = legal_roads(lanes)
  leads_to_shop = legal.reversed().reached([1])
  var seen = Set<(Int, List<Int>)>(), waiting: List<(Int, List<Int>)> = [(0, [])]
  var endings = List<List<Int>>()
  while waiting.pop() is some((node, before)) {
    var held = copy before
    if discs.find_where(disc => disc.lane == node % lanes.size) is some(at) { held.push_unique(at) }

    // Stopping at the first wrong letter keeps a bad page from making the search huge.
    expect word.starts_with(held.map(at => "{discs[at].letter}").join(""))
    if seen.has((node, held)) { continue }
    seen.add((node, held))
    if node == 1 { endings.push(held) }
    for next in legal.successors(node) {
      if leads_to_shop[Int(next)] { waiting.push((Int(next), copy held)) }
    }
  }

  [held] = endings else panic("routes collect different signs")
  held.map(at => discs[at])
}

fn expect_shortcuts_miss_one(letters: [Disc], lanes: [Stroke]) {
  careless = careless_roads(lanes)
  var ways: List<List<Int>> = [[0]]
  for left in reverse 0..lanes_between(careless, 0, 1) {
    ways = ways.flat_map(way => {
      careless.successors(way[way.size - 1])
        .filter(next => lanes_between(careless, Int(next), 1) == left)
        .map(next => way + [Int(next)])
    })
  }

  expect ways.size > 0
  expect ways.all(way => letters.any(disc => way.all(node => node % lanes.size != disc.lane)))
}

fn lanes_between(careless: Graph, from: Int, to: Int) -> Int {
  if from == to { return 0 }
  (careless.shortest_path(from, node => node == to) else panic("the lanes are connected")).size - 1
}

// The first two lanes are the driveways.
fn expect_signs_stand_clear(svg: Str, discs: [Disc]) {
  (lanes, shapes) = (strokes(svg, "lanes"), scenery_shapes(svg))
  for at, disc in discs {
    expect disc.lane >= 2 and discs[..at].all(other => other.lane != disc.lane)
    expect is_clear(svg, disc, discs[..at], lanes, shapes)
  }
}

fn expect_in_second_half_of_key(key_svg: Str, disc: Disc) {
  key = strokes(key_svg, "key")
  nearby = key.find_where(piece => piece.distance_to(disc.center) < 10.0)
  expect nearby is some(at) and 2 * at >= key.size
}

// Even with a little to spare, no sign would fit on any empty lane that no route takes.
fn expect_no_room_for_another_decoy(svg: Str, discs: [Disc]) {
  (lanes, shapes) = (strokes(svg, "lanes"), scenery_shapes(svg))
  legal = legal_roads(lanes)
  (is_reached, leads_to_shop) = (legal.reached([0]), legal.reversed().reached([1]))
  for lane in 2..lanes.size {
    is_taken = [lane, lane + lanes.size].any(node => is_reached[node] and leads_to_shop[node])
    if is_taken or discs.any(disc => disc.lane == lane) { continue }
    for center in lanes[lane].points {
      extra = Disc { ..discs[0], center, radius: discs[0].radius + 5.0, lane }
      expect not is_clear(svg, extra, discs, lanes, shapes)
    }
  }
}

// How many signs show a letter that isn't in the word.
pub fn count_decoys(svg: Str, word: Str) -> Int {
  read_signs(svg).size - signs_showing(svg, word).size
}

fn expect_enough_decoys(svg: Str, discs: [Disc], word: Str, asked: Int?) {
  count = count_decoys(svg, word)
  if asked is not none {
    expect count == asked
  } else if count != word.size {
    expect count < word.size
    expect_no_room_for_another_decoy(svg, discs)
  }
}

// They differ only in their letters, and in the opening tags that place them.
fn expect_signs_look_alike(svg: Str) {
  looks = read_signs(svg).map(sign => content(sign.markup).replace(">{sign.letter}<", "><"))
  expect looks.all(look => look == looks[0])
}

// The key's page ends with the same signs, so they're over its line. They keep off its arrows.
fn expect_key_shows_signs(svg: Str, key_svg: Str) {
  expect read_signs(key_svg) == read_signs(svg) and measure(key_svg) == measure(svg)
  expect not (key_svg.cut_text("><circle ").1 else "").contains(" id=")
  numbers = attribute(key_svg, "arrows", "d").words().filter(word => not word[0].is_letter())
  corners = numbers.chunks(2).map(pair => spot(pair[0], pair[1]))
  expect discs_on_lanes(svg)
    .all(disc => corners.all(corner => (corner - disc.center).length() > disc.radius))
}

// What's written in each box under the meadow, from left to right.
fn box_contents(svg: Str) -> List<Text> {
  after_prompt = svg.cut_text("secret word?").1 else panic("the boxes have a line over them")
  row = after_prompt.cut_text("<g ").0
  texts = elements(row, "text")
  boxes = elements(row, "rect").map(element => outline(element))
  boxes.sorted_by(box => box.low.x).map(box => {
    texts.filter(text => box.holds(outline(text))).map(text => content(text)).join("")
  })
}

// Tries each sign that could be read next. Each is a letter, and how far along the page it is.
fn can_read(word: Str, unread: [(Char, F64)]) -> Bool {
  if word.is_empty() { return true }
  for at, (letter, millimeters) in unread {
    // The file's numbers are in hundredths of a millimeter, so this is under 5.
    is_next = unread.all(other => millimeters - other.1 < 4.995)
    if is_next
        and Char(word[0]) == letter
        and can_read(word[1..], unread[..at] + unread[at + 1..]) {
      return true
    }
  }

  false
}

// Whether the word's own signs can be read as the word, down the page or across it.
fn page_spells(svg: Str, word: Str) -> Bool {
  signs = signs_showing(svg, word)
  can_read(word, signs.map(sign => (sign.letter, sign.center.y / 10.0)))
    or can_read(word, signs.map(sign => (sign.letter, sign.center.x / 10.0)))
}

// `decoys` is the number that was asked for, if any.
pub fn expect_word_game(svg: Str, key_svg: Str, word: Str, decoys: Int? = none) {
  (lanes, discs) = (strokes(svg, "lanes"), discs_on_lanes(svg))
  expect_signs_look_alike(svg)
  expect_signs_stand_clear(svg, discs)
  expect_key_shows_signs(svg, key_svg)

  letters = signs_collected(word, lanes, discs)
  expect letters.map(disc => disc.letter) == word.char_list()
  expect_shortcuts_miss_one(letters, lanes)
  expect_in_second_half_of_key(key_svg, letters[word.size - 1])

  expect discs.all(disc => letters.has(disc) or not word.char_list().has(disc.letter))
  expect_enough_decoys(svg, discs, word, decoys)

  expect box_contents(svg) == List.filled(word.size, "")
  expect box_contents(key_svg) == word.char_list().map(letter => "{letter}")
  expect not svg.upper_ascii().contains(word)
  expect not page_spells(svg, word) or Set.of(word.char_list()).size == 1
}
