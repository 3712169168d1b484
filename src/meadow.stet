// Where the maze and its signs go on the page, whose units are tenths of a millimeter.
import vectors { vec2 }
import ./curves { Point }
import ./maze { Field }
import ./room
import ./signs { Site }

// The patch of grass that the maze is drawn on. It's shorter when a word's boxes go under it.
pub const meadow_corner = vec2(100.0, 370.0)
pub const full_meadow = vec2(1900.0, 2220.0)
pub const short_meadow = vec2(1900.0, 2030.0)

// How far the grass reaches beyond the centers of the outermost cells, in the maze's own units.
const margin_before = vec2(100.0, 150.0)
const margin_after = vec2(100.0, 100.0)

// Takes the maze's own units to the page's.
pub type Fit { origin: Point, scale: F64 }

// Centers the field in the meadow, as large as it will go.
pub fn fit(field: Field, meadow_size: Point) -> Fit {
  size = margin_before + curves.extent(field) + margin_after
  scale = min(meadow_size.x / size.x, meadow_size.y / size.y)
  Fit { origin: meadow_corner + (meadow_size - size * scale) * 0.5 + margin_before * scale, scale }
}

pub fn Fit.transform(self) -> Text {
  "translate({curves.coordinates(@origin)}) scale({@scale.to_fixed(4)})"
}

// A sign is the same size on the page at every level: just large enough for a W, inside its rim.
pub const sign_radius = 25.0

// The same radius, in the units of a maze on this field.
pub fn sign_radius_in(field: Field) -> F64 { sign_radius / fit(field, short_meadow).scale }

pub fn sign_center(field: Field, site: Site) -> Point {
  Fit { origin, scale } = fit(field, short_meadow)
  origin + room.center(site) * scale
}
