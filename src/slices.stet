// Draws what a flat cut through a piece would show.
import vectors { Vec2, Vec3, vec2, vec3 }
import ./clay { Clay, FormId, Shape }
import ./picture { Light, Picture, Resolution, Window }
import ./space { Axis, Vector }

// A plane crosses the axis at a fraction of its extent. From there, its top leans away from the
// viewer by `tilt` degrees, and its right side swings away by `swing` degrees.
pub data Plane { axis: Axis, fraction: F64, tilt: F64 = 0.0, swing: F64 = 0.0 }
  where 0.0 <= fraction <= 1.0

// A plane's own origin and directions, in millimeters from the middle of a piece.
data Frame { origin: Vector, right: Vector, up: Vector }

fn Plane.frame(self, size: Vector) -> Frame {
  (right_axis, up_axis) = @axis.right_and_up()
  right = lean(right_axis.direction(), right_axis.direction().cross(up_axis.direction()), @swing)
  up = lean(up_axis.direction(), right.cross(up_axis.direction()), @tilt)
  Frame { origin: @axis.direction().times(size).scale(@fraction - 0.5), right, up }
}

fn lean(direction: Vector, toward: Vector, degrees: F64) -> Vector {
  direction.scale(degrees.to_radians().cos()) + toward.scale(degrees.to_radians().sin())
}

// The part of the plane that's inside the piece's box, in millimeters.
pub fn Plane.window(self, size: Vector) -> Window {
  frame = @frame(size)
  normal = frame.right.cross(frame.up)
  var crossings = List<Vec2<F64>>()
  for axis in Axis.all {
    if axis.of(normal) == 0.0 { continue }
    for corner in space.corners(size) {
      // The plane meets the line of the box's edge this far along it.
      from = corner - frame.origin
      along = -from.dot(normal) / axis.of(normal)
      if (axis.of(corner) + along).abs() <= axis.of(size) / 2.0 * (1.0 + 1e-9) {
        crossing = from + axis.direction().scale(along)
        crossings.push(vec2(crossing.dot(frame.right), crossing.dot(frame.up)))
      }
    }
  }

  Window.around(crossings)
}

// A plane may lie along a seam, where rounding would pick either side. So a slice shows the clay
// this far behind it, in the piece's own coordinates, as the face left by a real cut would.
const depth_shown = 1e-7

pub fn draw(
  clay: Clay,
  form: FormId,
  plane: Plane,
  shades: [Light],
  resolution: Resolution,
) -> Picture {
  shape = clay.shape(form)
  frame = plane.frame(shape.size)
  backdrop = picture.light_of(picture.backdrop)
  away = frame.right.cross(frame.up).times(shape.size).normalize_or_zero()
  picture.paint(plane.window(shape.size), resolution, at => {
    place = frame.origin + frame.right.scale(at.x) + frame.up.scale(at.y)
    point = place.over(shape.size).scale(2.0)
    if not shape.outline.contains(point) { return backdrop }
    behind = point + away.scale(depth_shown)
    shades[clay.trace(form, if shape.outline.contains(behind) { behind } else { point }).color]
  })
}
