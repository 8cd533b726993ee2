// Draws the outside of a step's pieces, as seen from the front, a little to the right and above.
import vectors { Vec2, vec2, vec3 }
import ./clay { Clay, FormId, Shape }
import ./picture { Light, Picture, Resolution, Window }
import ./space { Axis, Vector }

// The camera's directions. Its rays are parallel, so sizes can be compared across the picture.
const ahead: Vector = vec3(-0.5, -0.42, 1.0).normalize_or_zero()
const right: Vector = vec3(0.0, 1.0, 0.0).cross(ahead).normalize_or_zero()
const up: Vector = ahead.cross(right)

const toward_lamp: Vector = vec3(-0.1, 0.55, -0.83).normalize_or_zero()

data Placed { form: FormId, shape: Shape, middle: Vector }

// Where a ray enters a piece. The point is in the piece's own coordinates.
data Hit { distance: F64, point: Vector, normal: Vector }

// The pieces are set out in a row along `axis`, far enough apart to show the faces between them.
pub fn draw(
  clay: Clay,
  forms: [FormId],
  axis: Axis,
  shades: [Light],
  resolution: Resolution,
) -> Picture {
  row = set_out(clay, forms, axis)
  backdrop = picture.light_of(picture.backdrop)
  picture.paint(window_for(row), resolution, at => {
    eye = right.scale(at.x) + up.scale(at.y)
    (form, hit) = nearest_hit(row, eye) else return backdrop
    shades[clay.trace(form, hit.point).color].scale(brightness(hit.normal))
  })
}

fn set_out(clay: Clay, forms: [FormId], axis: Axis) -> List<Placed> {
  var row = List<Placed>(), start = 0.0
  for form in forms {
    shape = clay.shape(form)
    depth = axis.of(shape.size)
    row.push(Placed { form, shape, middle: axis.direction().scale(start + depth / 2.0) })
    start += depth + 0.6 * axis.replaced(shape.size, 0.0).max_abs_component()
  }

  row
}

fn window_for(row: [Placed]) -> Window {
  corners =
    row.flat_map(placed => space.corners(placed.shape.size).map(corner => corner + placed.middle))
  Window.around(corners.map(corner => vec2(corner.dot(right), corner.dot(up))))
}

fn brightness(normal: Vector) -> F64 { min(0.52 + 0.58 * max(normal.dot(toward_lamp), 0.0), 1.0) }

fn nearest_hit(row: [Placed], eye: Vector) -> (FormId, Hit)? {
  var nearest: (FormId, Hit)? = none
  for placed in row {
    hit = enter(placed.shape, eye - placed.middle) else continue
    if nearest is some((_, nearer)) and nearer.distance <= hit.distance { continue }
    nearest = (placed.form, hit)
  }

  nearest
}

// The camera can see only a block's front, top and right, and a log's front and side.
fn enter(shape: Shape, eye: Vector) -> Hit? {
  start = eye.over(shape.size).scale(2.0)
  heading = ahead.over(shape.size).scale(2.0)
  front = flat_face(start, heading, :length, -1.0)
  candidates = match shape.outline {
    :block => (flat_face(start, heading, :height, 1.0), flat_face(start, heading, :width, 1.0))
    :log => (front, try curved_side(start, heading))
  }

  // The ray is inside once it has passed all of those surfaces, if it ever is.
  hit = later(front, later(candidates.0, candidates.1))
  if shape.outline.contains(hit.point) { hit } else { none }
}

fn later(a: Hit, b: Hit) -> Hit {
  if a.distance >= b.distance { a } else { b }
}

fn flat_face(start: Vector, heading: Vector, axis: Axis, side: F64) -> Hit {
  distance = (side - axis.of(start)) / axis.of(heading)
  point = axis.replaced(start + heading.scale(distance), side)
  Hit { distance, point, normal: axis.direction().scale(side) }
}

fn curved_side(start: Vector, heading: Vector) -> Hit? {
  closest = -start.xy().dot(heading.xy()) / heading.xy().length_squared()
  clearance = 1.0 - (start.xy() + heading.xy().scale(closest)).length_squared()
  if clearance < 0.0 { return none }
  distance = closest - (clearance / heading.xy().length_squared()).sqrt()
  point = start + heading.scale(distance)
  normal = vec3(point.x, point.y, 0.0).normalize_or_zero()
  Hit { distance, point: vec3(normal.x, normal.y, point.z), normal }
}
