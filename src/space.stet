// Points, directions and the three axes of a piece as it lies on the bench.
import vectors { Vec3, vec3 }

// x runs from left to right, y from bottom to top, and z from front to back.
pub type Vector = Vec3<F64>

pub type Axis = width | height | length

pub fn Axis.of(self, vector: Vector) -> F64 {
  match self {
    :width => vector.x
    :height => vector.y
    :length => vector.z
  }
}

pub fn Axis.replaced(self, vector: Vector, value: F64) -> Vector {
  match self {
    :width => vec3(value, vector.y, vector.z)
    :height => vec3(vector.x, value, vector.z)
    :length => vec3(vector.x, vector.y, value)
  }
}

pub fn Axis.direction(self) -> Vector { @replaced(Vec3.zero(), 1.0) }

// The axes that run to the right and upward for someone who looks along this one. She looks along
// the length from the front, along the width from the right, and along the height from above.
pub fn Axis.right_and_up(self) -> (Axis, Axis) {
  match self {
    :width => (:length, :height)
    :height => (:width, :length)
    :length => (:width, :height)
  }
}

// The corners of a box whose middle is at the origin.
pub fn corners(size: Vector) -> List<Vector> {
  List.filled_by(
    8,
    i => (vec3(F64(i % 2), F64(i / 2 % 2), F64(i / 4)) - vec3(0.5, 0.5, 0.5)).times(size),
  )
}
