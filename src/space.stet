// Points, directions and the three axes of a piece as it lies on the bench.
import vectors { Vec3, vec3 }

// x runs from left to right, y from bottom to top, and z from front to back.
pub type Vector = Vec3<F64>

pub type Axis = width | height | length

pub fn Axis.of(self, vector: Vector) -> F64 {
  match self {
    :width => vector.x
    :height => vector.y
    :length => vector.z
  }
}

pub fn Axis.replaced(self, vector: Vector, value: F64) -> Vector {
  match self {
    :width => vec3(value, vector.y, vector.z)
    :height => vec3(vector.x, value, vector.z)
    :length => vec3(vector.x, vector.y, value)
  }
}

pub fn Axis.direction(self) -> Vector { @replaced(Vec3.zero(), 1.0) }

// The axes that run to the right and upward for someone who looks along this one. She looks along
// the length from the front, along the width from the right, and along the height from above.
pub fn Axis.right_and_up(self) -> (Axis, Axis) {
  match self {
    :width => (:length, :height)
    :height => (:width, :length)
    :length => (:width, :height)
  }
}

// A distance to a tenth of a millimeter, or to two significant digits if it's below 1.
pub fn millimeters_text(distance: F64) -> Text {
  distance.round_to(places_to_show(distance)).without_exponent()
}

// Rounds down instead, so that what's just below a limit doesn't seem to meet it.
pub fn millimeters_text_rounded_down(distance: F64) -> Text {
  scale = F64(10).powi(places_to_show(distance))
  millimeters_text((distance * scale * (1.0 + 1e-7)).floor() / scale)
}

// Rounds up to a tenth, so that this much is enough. A float's last digits don't count.
pub fn millimeters_text_rounded_up(distance: F64) -> Text {
  millimeters_text((distance * 10.0 * (1.0 - 1e-14)).ceil() / 10.0)
}

fn places_to_show(distance: F64) -> Int {
  if 0.0 < distance < 1.0 { (1.0 - distance.log10().floor()).to_int_clamped(1, 15) } else { 1 }
}

test millimeters_text_rounded_down {
  0.199           => "0.19"
  0.299_999_999_9 => "0.3"
  1.96            => "1.9"
}

test millimeters_text_rounded_up {
  0.012       => "0.1"
  0.1 + 0.2   => "0.3"
  130.000_001 => "130.1"
  1e9         => "1000000000"
}

test millimeters_text {
  120.0   => "120"
  33.3333 => "33.3"
  0.15625 => "0.16"
  0.00123 => "0.0012"
  0.0     => "0"
}

// The corners of a box whose middle is at the origin.
pub fn corners(size: Vector) -> List<Vector> {
  List.filled_by(
    8,
    i => (vec3(F64(i % 2), F64(i / 2 % 2), F64(i / 4)) - vec3(0.5, 0.5, 0.5)).times(size),
  )
}
