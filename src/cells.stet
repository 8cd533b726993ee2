// Follows the box of unbroken clay around a point back through the steps, to learn how thin it has
// been pressed.
import vectors { vec3 }
import ./space { Axis, Vector }
import ./warps { Warp }

// The clay between two opposite faces of a cell, in millimeters of the finished piece. A layer may
// be several plies of one color. The normal points from the first face to the second, and the point
// is `depth` past the first.
pub data Ply {
  thickness: F64,
  normal: Vector,
  depth: F64,
  taper: F64,            // how many times thinner than `thickness` it is here, at the end of a roll
  exact_normal: Vector,  // `normal` takes a roll's spiral for a circle, and this doesn't
}

pub fn Ply.distance_to_face(self) -> F64 { min(@depth, @thickness - @depth) }

// Normals are parallel if the square of the sine between them is below this. It allows only for
// rounding. Any looser, and the crest of a curve could pass for flat.
const parallel_sine_squared = 1e-12

// An overlap that keeps this share of the thinner ply is just that ply, give or take rounding.
const whole_ply_share = 0.999

// The clay between one face of each ply, if they're parallel and neither lies within the other.
fn Ply.overlap(self, other: Ply) -> Ply? {
  if not @exact_normal.cross(other.exact_normal).length_squared() < parallel_sine_squared {
    return none
  }

  is_same_way = @normal.dot(other.normal) > 0.0
  other_depth = if is_same_way { other.depth } else { other.thickness - other.depth }
  depth = min(@depth, other_depth)
  thickness = depth + min(@thickness - @depth, other.thickness - other_depth)
  if thickness >= whole_ply_share * min(@thickness, other.thickness) { return none }
  Ply { ..self, thickness, depth }
}

pub fn thinnest_overlap(plies: [Ply]) -> Ply? {
  var overlaps = List<Ply>()
  for at, ply in plies {
    overlaps.append(plies[..at].filter_map(other => ply.overlap(other)))
  }

  overlaps.min_by(overlap => overlap.thickness)
}

// How closely a roll is followed. A ply takes something from each of these, and they agree in clay
// that was never rolled.
type Detail =
  | bent     // just the bending of its sheet, which gives a ply its thickness and its normal
  | tapered  // the taper of its ends and its core too
  | exact    // the slant of its spiral too

// There's a gradient for each coordinate of some earlier piece, which says how that changes with
// each millimeter moved in the finished piece.
type Gradients = [Vector; 3]

// The corners are in the coordinates of that earlier piece. In a log, they're those that the cell
// would have if the log were knocked square.
pub type Cell { low: Vector, high: Vector, by_detail: [Gradients; 3] }

fn Cell.gradient(self, detail: Detail, axis: Axis) -> Vector { @by_detail[Int(detail)][Int(axis)] }

pub fn Cell.whole_piece(size: Vector) -> Cell {
  var gradients = [Vector.zero(); 3]
  for axis in Axis.all {
    gradients[Int(axis)] = axis.direction().scale(2.0 / axis.of(size))
  }

  Cell { low: vec3(-1.0, -1.0, -1.0), high: vec3(1.0, 1.0, 1.0), by_detail: [gradients; 3] }
}

// Goes back through a join or a cut, which `earlier` undoes for one axis. What falls outside the
// earlier piece is beyond a seam.
pub fn Cell.remap(edit self, axis: Axis, earlier: fn(F64) -> F64) {
  @low = axis.replaced(@low, max(earlier(axis.of(@low)), -1.0))
  @high = axis.replaced(@high, min(earlier(axis.of(@high)), 1.0))
  rate = earlier(1.0) - earlier(0.0)
  for edit gradients in @by_detail { gradients[Int(axis)] = gradients[Int(axis)].scale(rate) }
}

// Goes back through a warp at `point`. A cell has plies only in a block, so this returns them as
// it goes from a block into a log.
pub fn Cell.undo(edit self, warp: Warp, point: Vector) -> List<Ply> {
  var finished = List<Ply>()
  match warp {
    :quarter_turned(_) => {
      (a, b) = (warp.undo(@low), warp.undo(@high))
      (@low, @high) = (a.min(b), a.max(b))
    }
    :squared => finished = @plies(point)
    :rounded => {}

    // A box that's wound up is no longer a box, so only its ends are kept.
    :rolled(_) | :twisted(_) => {
      (@low, @high) = (vec3(-1.0, -1.0, @low.z), vec3(1.0, 1.0, @high.z))
    }
  }

  rates = rates_by_detail(warp, point)
  for detail, edit gradients in @by_detail { gradients = chained(gradients, rates[detail]) }
  finished
}

// The warp's rates along each axis, for each Detail in its order.
fn rates_by_detail(warp: Warp, point: Vector) -> [[Vector; 3]; 3] {
  exact = warp.rates(point)
  bent = warp.rates_of_bending(point) else return [exact; 3]
  taper = warp.taper(point)
  [bent, [bent[0].times(taper), bent[1].times(taper), bent[2].times(taper)], exact]
}

// The gradients from before a warp, given those from after it and the warp's rates along each axis.
fn chained(gradients: Gradients, rates: [Vector; 3]) -> Gradients {
  var before = [Vector.zero(); 3]
  for later in Axis.all {
    for earlier in Axis.all {
      before[Int(earlier)] += gradients[Int(later)].scale(earlier.of(rates[Int(later)]))
    }
  }

  before
}

// A gradient has no direction at the exact core of a roll, or once it has overflowed after a
// thousand foldings. Neither makes a ply.
pub fn Cell.plies(self, point: Vector) -> List<Ply> {
  Axis.all.filter_map(axis => {
    gradient = @gradient(:bent, axis)
    normal = try gradient.normalize()
    rate = gradient.dot(normal)
    Ply {
      thickness: axis.of(@high - @low) / rate,
      normal,
      depth: axis.of(point - @low) / rate,
      taper: max(@gradient(:tapered, axis).dot(normal) / rate, 1.0),
      exact_normal: @gradient(:exact, axis).normalize() else normal,
    }
  })
}
