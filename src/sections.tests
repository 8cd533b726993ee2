// A model of where a slice's pixels lie in a piece, in millimeters from the piece's middle. It's
// written from README.md's words, and shares no geometry with the program.
import vectors { Vec2, Vec3, vec2, vec3 }
import ./specks { Way }

type Place = Vec3<F64>

// The directions for someone who looks at a slice.
pub data Gaze { right: Place, up: Place, away: Place }

pub fn Gaze.new(way: Way, tilt: F64, swing: F64) -> Gaze {
  (x, y, z) = (vec3(1.0, 0.0, 0.0), vec3(0.0, 1.0, 0.0), vec3(0.0, 0.0, 1.0))
  var gaze = match way {
    :length => Gaze { right: x, up: y, away: z }
    :width => Gaze { right: z, up: y, away: -x }
    :height => Gaze { right: x, up: z, away: -y }
  }

  (gaze.right, gaze.away) = turned(gaze.right, gaze.away, swing)
  (gaze.up, gaze.away) = turned(gaze.up, gaze.away, tilt)
  gaze
}

// Turns both directions, the first toward the second.
fn turned(first: Place, second: Place, degrees: F64) -> (Place, Place) {
  (cos, sin) = (degrees.to_radians().cos(), degrees.to_radians().sin())
  (first.scale(cos) + second.scale(sin), second.scale(cos) - first.scale(sin))
}

pub fn unit(way: Way) -> Place {
  vec3(
    if way == :width { 1.0 } else { 0.0 },
    if way == :height { 1.0 } else { 0.0 },
    if way == :length { 1.0 } else { 0.0 },
  )
}

// The rectangle that a picture shows. Its span is to the right and down from its corner.
pub data Section { gaze: Gaze, top_left: Place, span: Vec2<F64> }

// Trims a huge sheet of paper through `center` at each of the piece's faces.
pub fn Section.new(size: Place, gaze: Gaze, center: Place) -> Section {
  (right, up) = (gaze.right.scale(size.length()), gaze.up.scale(size.length()))
  var paper: List<Place> = [
    center + right + up,
    center - right + up,
    center - right - up,
    center + right - up,
  ]
  for way in Way.all {
    for side in [-1.0, 1.0] {
      paper = trimmed(paper, unit(way).scale(side), size.dot(unit(way)) / 2.0 + 1e-10)
    }
  }

  (left, far_right) = extremes(paper.map(corner => (corner - center).dot(gaze.right)))
  (bottom, top) = extremes(paper.map(corner => (corner - center).dot(gaze.up)))
  Section {
    gaze,
    top_left: center + gaze.right.scale(left) + gaze.up.scale(top),
    span: vec2(far_right - left, top - bottom),
  }
}

fn trimmed(corners: [Place], outward: Place, limit: F64) -> List<Place> {
  var kept = List<Place>()
  for at, from in corners {
    to = corners[(at + 1) % corners.size]
    (from_beyond, to_beyond) = (from.dot(outward) - limit, to.dot(outward) - limit)
    if from_beyond <= 0.0 { kept.push(from) }
    if (from_beyond <= 0.0) != (to_beyond <= 0.0) {
      kept.push(from.mix(to, from_beyond / (from_beyond - to_beyond)))
    }
  }

  kept
}

fn extremes(values: [F64]) -> (F64, F64) {
  var low = values[0], high = values[0]
  for value in values { (low, high) = (min(low, value), max(high, value)) }
  (low, high)
}

// The place that's these shares of the way across and down the picture.
pub fn Section.place_at(self, shares: Vec2<F64>) -> Place {
  @top_left + @gaze.right.scale(shares.x * @span.x) - @gaze.up.scale(shares.y * @span.y)
}

pub fn Section.shares_of(self, place: Place) -> Vec2<F64> {
  vec2((place - @top_left).dot(@gaze.right), (@top_left - place).dot(@gaze.up)).over(@span)
}
