// The steps that bend clay, each run backward for one point in a piece's own coordinates. A block's
// cross-section is the square from -1 to 1, and a log's is the disc inside it. Every warp spreads
// equal volumes over equal volumes, so no color swells at another's cost.
import math { pi, tau }
import vectors { vec3 }
import ./space { Axis, Vector }

pub type Warp =
  | rounded
  | squared
  | rolled(radius_in_sheets: F64)
  | twisted(radians: F64)
  | quarter_turned(Axis)

// Where the clay at `point` was before the warp.
pub fn Warp.undo(self, point: Vector) -> Vector {
  match self {
    :rounded => disc_to_square(point)
    :squared => square_to_disc(point)
    :rolled(radius) => unroll(point, radius)
    :twisted(radians) => untwist(point, radians)
    :quarter_turned(axis) => {
      (right, up) = axis.right_and_up()
      up.replaced(right.replaced(point, -up.of(point)), right.of(point))
    }
  }
}

// How fast each coordinate from before the warp changes as the point moves along each axis.
pub fn Warp.rates(self, point: Vector) -> [Vector; 3] {
  along_each_axis(direction => {
    nudge = direction.scale(1e-7)
    (@undo(point + nudge) - @undo(point - nudge)).scale(1.0 / 2e-7)
  })
}

// A roll's rates, leaving out its taper and the slant of its spiral. Other warps have neither.
pub fn Warp.rates_of_bending(self, point: Vector) -> [Vector; 3]? {
  :rolled(radius) = self else return none
  along_each_axis(direction => unrolling_rates(point, radius, direction))
}

fn along_each_axis(rate: fn(Vector) -> Vector) -> [Vector; 3] {
  [rate(Axis.width.direction()), rate(Axis.height.direction()), rate(Axis.length.direction())]
}

// Multiplying the rates of bending by this puts a roll's taper back.
pub fn Warp.taper(self, point: Vector) -> Vector {
  :rolled(radius) = self else return vec3(1.0, 1.0, 1.0)
  winding = winding_at(point, radius)
  vec3(1.0, max(winding.thinning() / winding.thinning_by_bending(radius), 1.0), 1.0)
}

// Shirley and Chiu's concentric map, which takes each square around the center to a circle.
pub fn square_to_disc(point: Vector) -> Vector {
  if point.x == 0.0 and point.y == 0.0 { return point }
  if point.x.abs() > point.y.abs() {
    angle = pi / 4.0 * point.y / point.x
    vec3(point.x * angle.cos(), point.x * angle.sin(), point.z)
  } else {
    angle = pi / 4.0 * point.x / point.y
    vec3(point.y * angle.sin(), point.y * angle.cos(), point.z)
  }
}

fn disc_to_square(point: Vector) -> Vector {
  if point.x == 0.0 and point.y == 0.0 { return point }
  radius = point.xy().length()
  if point.x.abs() > point.y.abs() {
    x = radius.copysign(point.x)
    vec3(x, x * (point.y / point.x).atan() * 4.0 / pi, point.z)
  } else {
    y = radius.copysign(point.y)
    vec3(y * (point.x / point.y).atan() * 4.0 / pi, y, point.z)
  }
}

// The front end was held still, and the back end was turned clockwise as seen from the front.
fn untwist(point: Vector, radians: F64) -> Vector {
  angle = radians * (point.z + 1.0) / 2.0
  (cos, sin) = (angle.cos(), angle.sin())
  vec3(point.x * cos - point.y * sin, point.x * sin + point.y * cos, point.z)
}

// Where a point lies in a roll. Distances are from the core, in thicknesses of the sheet. The sheet
// winds outward by one thickness in each turn, and is feathered where it meets the core and the
// rim, so that the log is solid and round.
data Winding {
  distance: F64,
  turns: F64,  // how far the sheet has wound to get here
  inner: F64,  // the distances of the sheet's two faces
  outer: F64,
}

fn winding_at(point: Vector, radius: F64) -> Winding {
  // The sheet has no thickness left at the very rim.
  distance = min(point.xy().length(), 1.0 - 1e-9) * radius

  // The sheet's outer end lies at the bottom, as it does after rolling on a bench.
  part_turn = (point.y.atan2(point.x) / tau + 0.25 + radius).floor_mod(1.0)
  turns = part_turn + ((distance - part_turn).floor() + 1.0)
  Winding { distance, turns, inner: max(turns - 1.0, 0.0), outer: min(turns, radius) }
}

// The sheet was rolled from its left edge, with its top face inside.
fn unroll(point: Vector, radius: F64) -> Vector {
  Winding { distance, turns, inner, outer } = winding_at(point, radius)
  along = (swept_area(turns, radius) - swept_area(turns - 1.0, radius)) / (radius * radius)
  depth = (distance * distance - inner * inner) / (outer * outer - inner * inner)
  vec3(2.0 * along - 1.0, 1.0 - 2.0 * depth, point.z)
}

// How many times thinner the clay is than it was in the sheet.
fn Winding.thinning(self) -> F64 { 2.0 * @distance / (@outer * @outer - @inner * @inner) }

// Bending thins the outer side of a sheet and shortens its inner side, and a sheet that's thicker
// than the log's radius is squeezed to fit. The feathered ends and the core go further, and taper
// to nothing in every roll, so that's left out.
fn Winding.thinning_by_bending(self, radius: F64) -> F64 {
  fullest = min(radius, 1.0)
  bending = if @turns < fullest { 1.0 } else { max(2.0 * @distance / (@inner + @outer), 0.5) }
  bending / fullest
}

fn unrolling_rates(point: Vector, radius: F64, direction: Vector) -> Vector {
  thinning = winding_at(point, radius).thinning_by_bending(radius)
  outward = point.xy().normalize_or_zero()
  vec3(
    outward.cross(direction.xy()) * 2.0 / (pi * radius * thinning),
    outward.dot(direction.xy()) * -2.0 * radius * thinning,
    direction.z,
  )
}

// The area, over pi, that's swept by a line from the core to a spiral that stops growing at the
// rim.
fn swept_area(turns: F64, radius: F64) -> F64 {
  growing = turns.clamp(0.0, radius)
  growing * growing * growing / 3.0 + radius * radius * max(turns - radius, 0.0)
}
