// Measures what a page's scenery covers, from its SVG. It shares no code with the drawing.
import vectors { vec2 }
import ./tracing { Spot, Stroke, attribute_in, content, elements, number, spot }

pub data Bounds { low: Spot, high: Spot }

pub fn around(spots: [Spot]) -> Bounds {
  var bounds = Bounds { low: spots[0], high: spots[0] }
  for point in spots {
    bounds = Bounds { low: bounds.low.min(point), high: bounds.high.max(point) }
  }

  bounds
}

pub fn Bounds.grown(self, margin: F64) -> Bounds {
  Bounds { low: @low - vec2(margin, margin), high: @high + vec2(margin, margin) }
}

pub fn Bounds.holds(self, other: Bounds) -> Bool {
  around([@low, @high, other.low, other.high]) == self
}

pub fn Bounds.overlaps(self, other: Bounds) -> Bool {
  @low.x < other.high.x
    and other.low.x < @high.x
    and @low.y < other.high.y
    and other.low.y < @high.y
}

pub fn Bounds.distance_to(self, point: Spot) -> F64 {
  (point.max(@low).min(@high) - point).length()
}

pub fn Bounds.comes_within(self, gap: F64, lane: Stroke) -> Bool {
  lane.points.any(point => @distance_to(point) < gap)
}

// Scales a group's shapes, and then shifts them.
pub data Transform { shift: Spot, scale: F64 }

fn transform_of(group: Str) -> Transform {
  value = attribute_in(group, "transform") else panic("the group has no place")
  words = value.replace("(", " ").replace(")", " ")
  match words.words().list() {
    ["translate", x, y] => Transform { shift: spot(x, y), scale: 1.0 }
    ["translate", x, y, "scale", factor] => Transform { shift: spot(x, y), scale: number(factor) }
    else => panic("a transform that can't be measured")
  }
}

pub fn Bounds.transformed(self, transform: Transform) -> Bounds {
  around([@low, @high].map(corner => corner * transform.scale + transform.shift))
}

// SVG takes a missing coordinate as 0.
fn pair(tag: Str, x: Str, y: Str) -> Spot {
  spot(attribute_in(tag, x) else "0", attribute_in(tag, y) else "0")
}

// A path's ends and control points. Its curves stay between them.
fn corners(path: Str) -> List<Spot> {
  var points = List<Spot>(), pen = vec2(0.0, 0.0), command = "", numbers = List<F64>()
  for word in path.words() {
    if word[0].is_letter() {
      command = word
      continue
    }

    numbers.push(number(word))
    pen = match (command[..], numbers[..]) {
      ("H", [x]) => vec2(x, pen.y)
      ("V", [y]) => vec2(pen.x, y)
      ("v", [y]) => pen + vec2(0.0, y)
      ("M" | "L" | "Q", [x, y]) => vec2(x, y)
      ("l", [x, y]) => pen + vec2(x, y)
      ("M" | "L" | "Q" | "l", [_]) => continue
      else => panic("a path that can't be measured")
    }

    points.push(pen)
    numbers.clear()
  }

  points
}

// Bold capitals in the page's fonts average less than this, as a share of the font's size.
const letter_size = 0.85

pub fn outline(element: Str) -> Bounds {
  corner = pair(element, "x", "y")
  center = around([pair(element, "cx", "cy")])
  match element.cut(' ').0 {
    "rect" => around([corner, corner + pair(element, "width", "height")])
    "circle" => center.grown(pair(element, "r", "r").x)
    "ellipse" => center.grown(pair(element, "rx", "ry").max_abs_component())  // It may be rotated.
    "path" => around(corners(attribute_in(element, "d") else panic("a path has data")))
    "text" => {
      size = letter_size * number(attribute_in(element, "font-size") else panic("text has a size"))
      half_width = size * F64(content(element).size) / 2.0
      around([corner - vec2(half_width, size), corner + vec2(half_width, 0.0)])
    }
    else => panic("a shape that can't be measured")
  }
}

// The bounds of each shape in one picture, such as the tractor with its word START.
pub type Picture = List<Bounds>

pub data Scene {
  paper: Bounds,
  meadow: Bounds,
  fit: Transform,           // from the maze's units to the paper's
  pictures: List<Picture>,  // in the maze's units: the tractor, the shop and then the props
}

pub fn measure(svg: Str) -> Scene {
  rectangles = elements(svg, "rect")
  (_, some(maze)) = svg.cut_text("<g") else panic("the maze is a group")
  Scene {
    paper: outline(rectangles[0]),
    meadow: outline(rectangles[1]),
    fit: transform_of(maze),
    pictures: pictures(maze),
  }
}

// Measures each outermost group, as far as the end of any group that encloses them.
pub fn pictures(svg: Str) -> List<Picture> {
  var found = List<Picture>(), groups = List<Str>()
  for element in svg.split('<') {
    if element.starts_with("g ") {
      if groups.is_empty() { found.push([]) }
      groups.push(element)
    } else if element.starts_with("/g>") {
      if groups.pop() is none { break }
    } else if groups.size > 0 and not element.starts_with("/") {
      pen = (groups + [element]).filter_map(tag => attribute_in(tag, "stroke-width")).last()
        else "0"
      place = transform_of(groups[0])
      found[found.size - 1].push(outline(element).grown(number(pen) / 2.0).transformed(place))
    }
  }

  found
}

test "a picture is measured with its strokes, where it's placed" {
  scene = measure("""
    <svg><rect width="90" height="90"/><rect x="5" y="6" width="10" height="20"/>
    <g transform="translate(1 2) scale(2)"><path d="M 0 0 L 99 99"/>
    <g transform="translate(100 0)"><g stroke-width="4"><circle cy="5" r="3"/></g>
    <path d="M 1 2 H 8 l 1 -5"/></g></g>
    <g transform="translate(0 0)"><circle r="1"/></g></svg>
    """)
  expect scene.meadow == around([vec2(5.0, 6.0), vec2(15.0, 26.0)])
  expect scene.meadow.transformed(scene.fit) == around([vec2(11.0, 14.0), vec2(31.0, 54.0)])
  expect scene.pictures == [
    [around([vec2(95.0, 0.0), vec2(105.0, 10.0)]), around([vec2(101.0, -3.0), vec2(109.0, 2.0)])],
  ]
}
