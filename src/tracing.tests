// Reads a picture as a child with a pencil would: by the shapes in the SVG, with no knowledge of
// cells, tiles or poses. It shares no code with the drawing.
import graph { Graph }
import vectors { Vec2, vec2 }

pub type Spot = Vec2<F64>

// A line or an arc, as points along it, with the direction of travel at each end.
pub data Stroke { points: List<Spot>, first_direction: Spot, last_direction: Spot }

pub fn Stroke.first(self) -> Spot { @points[0] }

pub fn Stroke.last(self) -> Spot { @points[@points.size - 1] }

pub fn Stroke.backward(self) -> Stroke {
  Stroke {
    points: @points.reversed(),
    first_direction: -@last_direction,
    last_direction: -@first_direction,
  }
}

// The file's numbers are rounded to a tenth.
pub fn is_same_spot(a: Spot, b: Spot) -> Bool { (a - b).length() < 0.3 }

// Whether a pencil can run on from this stroke into the next, with no gap and no corner.
pub fn Stroke.flows_into(self, next: Stroke) -> Bool {
  is_same_spot(@last(), next.first()) and @last_direction.dot(next.first_direction) > 0.9999
}

// Each lane as it's drawn, and then each lane backward.
pub fn both_ways(lanes: [Stroke]) -> List<Stroke> { lanes + lanes.map(lane => lane.backward()) }

// The nodes are `both_ways(lanes)`. On a page, the drive is from node 0 to node 1.
fn roads(lanes: [Stroke], can_follow: fn(Stroke, Stroke) -> Bool) -> Graph {
  ways = both_ways(lanes)
  Graph.filled_by(ways.size, (edit edges, from) => {
    for to, next in ways {
      if can_follow(ways[from], next) { edges.add(to) }
    }
  })
}

pub fn legal_roads(lanes: [Stroke]) -> Graph { roads(lanes, (lane, next) => lane.flows_into(next)) }

// For a driver who will take a sharp corner.
pub fn careless_roads(lanes: [Stroke]) -> Graph {
  roads(lanes, (lane, next) => is_same_spot(lane.last(), next.first()))
}

pub fn Stroke.distance_to(self, spot: Spot) -> F64 {
  var nearest = F64.infinity()
  for at in 1..@points.size {
    step = @points[at] - @points[at - 1]
    offset = spot - @points[at - 1]
    along = (offset.dot(step) / step.length_squared()).clamp(0.0, 1.0)
    nearest = min(nearest, (offset - step * along).length())
  }

  nearest
}

pub fn Stroke.shares_an_end_with(self, other: Stroke) -> Bool {
  [@first(), @last()].any(
    end => is_same_spot(end, other.first()) or is_same_spot(end, other.last())
  )
}

fn Stroke.length(self) -> F64 { (@points[1] - @points[0]).length() * F64(steps) }

pub fn Stroke.comes_within(self, gap: F64, other: Stroke) -> Bool {
  is_in_reach = (@first() - other.first()).length() < @length() + gap + other.length()
  is_in_reach and @points.any(point => other.distance_to(point) < gap)
}

// Two things with less grass than this between them look as if they touch.
pub const least_grass = 8.0

// The elements of one kind, such as "rect". Each runs from just after its < to the next one.
pub fn elements(svg: Str, kind: Str) -> List<Text> {
  svg.split('<').filter(element => element.starts_with("{kind} ")).map(element => "{element}")
}

// What follows an element's opening tag, such as the words of a text.
pub fn content(element: Str) -> Text { element.cut('>').1 else panic("a tag ends") }

// Looks no further than the end of the element's opening tag.
pub fn attribute_in(element: Str, name: Str) -> Text? {
  (try element.cut('>').0.cut_text(" {name}=\"").1).cut('"').0
}

pub fn attribute(svg: Str, id: Str, name: Str) -> Text {
  element = svg.cut_text(" id=\"{id}\"").1 else panic("no element has that id")
  attribute_in(element, name) else panic("no such attribute")
}

pub fn number(word: Str) -> F64 { word.to_float() else panic("not a number") }

pub fn width(svg: Str, id: Str) -> F64 { number(attribute(svg, id, "stroke-width")) }

pub fn strokes(svg: Str, id: Str) -> List<Stroke> {
  path = attribute(svg, id, "d")
  path.split('M').filter(part => not part.is_blank()).map(part => match part.words().list() {
    [x, y, "L", end_x, end_y] => line(spot(x, y), spot(end_x, end_y))
    [x, y, "A", radius, _, "0", "0", sweep, end_x, end_y] => {
      arc(spot(x, y), spot(end_x, end_y), number(radius), if sweep == "1" { 1.0 } else { -1.0 })
    }
    else => panic("not a line or an arc")
  })
}

pub fn spot(x: Str, y: Str) -> Spot { vec2(number(x), number(y)) }

const steps = 16

fn line(from: Spot, to: Spot) -> Stroke {
  direction = (to - from).normalize_or_zero()
  points = List.filled_by(steps + 1, step => from.mix(to, F64(step) / F64(steps)))
  Stroke { points, first_direction: direction, last_direction: direction }
}

// Finds the center as the SVG standard does. `sense` is 1 if the angle grows along the arc.
fn arc(from: Spot, to: Spot, radius: F64, sense: F64) -> Stroke {
  half_angle = ((to - from).length() / 2.0 / radius).asin()
  chord = (to - from).normalize_or_zero()
  center = from.mix(to, 0.5) + vec2(-chord.y, chord.x) * (sense * radius * half_angle.cos())
  Stroke {
    points: List.filled_by(steps + 1, step => {
      center + rotated(from - center, sense * 2.0 * half_angle * F64(step) / F64(steps))
    }),
    first_direction: rotated(chord, -sense * half_angle),
    last_direction: rotated(chord, sense * half_angle),
  }
}

fn rotated(vector: Spot, angle: F64) -> Spot { vector.rotate(vec2(angle.cos(), angle.sin())) }
