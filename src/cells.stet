// Follows the box of unbroken clay around a point back through the steps, to learn how thin it has
// been pressed.
import vectors { vec3 }
import ./space { Axis, Vector }
import ./warps { Warp }

// The clay between two opposite faces of a cell, in millimeters of the finished piece. A layer may
// be several plies of one color. The normal points from the first face to the second, and the point
// is `depth` past the first.
pub data Ply {
  thickness: F64,
  normal: Vector,
  depth: F64,
  taper: F64,            // how many times thinner than `thickness` it is here, at the end of a roll
  exact_normal: Vector,  // `normal` takes a roll's spiral for a circle, and this doesn't
}

pub fn Ply.distance_to_face(self) -> F64 { min(@depth, @thickness - @depth) }

// The clay between one face of each ply, if they're parallel and neither lies within the other.
fn Ply.overlap(self, other: Ply) -> Ply? {
  // This allows only for rounding. Any looser, and the crest of a curve could pass for flat.
  if not @exact_normal.cross(other.exact_normal).length_squared() < 1e-12 { return none }

  is_same_way = @normal.dot(other.normal) > 0.0
  other_depth = if is_same_way { other.depth } else { other.thickness - other.depth }
  depth = min(@depth, other_depth)
  thickness = depth + min(@thickness - @depth, other.thickness - other_depth)
  if thickness >= 0.999 * min(@thickness, other.thickness) { return none }
  Ply { ..self, thickness, depth }
}

pub fn thinnest_overlap(plies: [Ply]) -> Ply? {
  var overlaps = List<Ply>()
  for at, ply in plies {
    overlaps.append(plies[..at].filter_map(other => ply.overlap(other)))
  }

  overlaps.min_by(overlap => overlap.thickness)
}

// The corners are in the coordinates of some earlier piece. There's a gradient for each of those
// coordinates, which says how it changes with each millimeter moved in the finished piece. In a
// log, the corners are those that the cell would have if the log were knocked square.
pub type Cell {
  low: Vector,
  high: Vector,
  gradients: [Vector; 3],
  tapered_gradients: [Vector; 3],  // the same, with the taper of every roll left in
  exact_gradients: [Vector; 3],    // the same, with the slant of its spiral too
}

const lowest: Vector = vec3(-1.0, -1.0, -1.0)
const highest: Vector = vec3(1.0, 1.0, 1.0)

pub fn Cell.whole_piece(size: Vector) -> Cell {
  var gradients = [lowest; 3]
  for axis in Axis.all {
    gradients[Int(axis)] = axis.direction().scale(2.0 / axis.of(size))
  }

  Cell {
    low: lowest,
    high: highest,
    gradients,
    tapered_gradients: gradients,
    exact_gradients: gradients,
  }
}

// Goes back through a join or a cut, which `earlier` undoes for one axis. What falls outside the
// earlier piece is beyond a seam.
pub fn Cell.remap(edit self, axis: Axis, earlier: fn(F64) -> F64) {
  @low = axis.replaced(@low, max(earlier(axis.of(@low)), -1.0))
  @high = axis.replaced(@high, min(earlier(axis.of(@high)), 1.0))
  rate = earlier(1.0) - earlier(0.0)
  @gradients[Int(axis)] = @gradients[Int(axis)].scale(rate)
  @tapered_gradients[Int(axis)] = @tapered_gradients[Int(axis)].scale(rate)
  @exact_gradients[Int(axis)] = @exact_gradients[Int(axis)].scale(rate)
}

// Goes back through a warp at `point`. A cell has plies only in a block, so this returns them as
// it goes from a block into a log.
pub fn Cell.undo(edit self, warp: Warp, point: Vector) -> List<Ply> {
  var finished = List<Ply>()
  match warp {
    :quarter_turned(_) => {
      (a, b) = (warp.undo(@low), warp.undo(@high))
      (@low, @high) = (a.min(b), a.max(b))
    }
    :squared => finished = @plies(point)
    :rounded => {}

    // A box that's wound up is no longer a box, so only its ends are kept.
    :rolled(_) | :twisted(_) => {
      (@low, @high) = (vec3(-1.0, -1.0, @low.z), vec3(1.0, 1.0, @high.z))
    }
  }

  exact_rates = warp.rates(point)
  rates = warp.rates_of_bending(point) else exact_rates
  @gradients = chained(@gradients, rates, vec3(1.0, 1.0, 1.0))
  @tapered_gradients = chained(@tapered_gradients, rates, warp.taper(point))
  @exact_gradients = chained(@exact_gradients, exact_rates, vec3(1.0, 1.0, 1.0))
  finished
}

// The gradients from before a warp, given those from after it and the warp's rates along each axis.
fn chained(gradients: [Vector; 3], rates: [Vector; 3], taper: Vector) -> [Vector; 3] {
  var before = [Vector.zero(); 3]
  for later in Axis.all {
    for earlier in Axis.all {
      before[Int(earlier)] += gradients[Int(later)].scale(
        earlier.of(rates[Int(later)].times(taper))
      )
    }
  }

  before
}

// A gradient has no direction at the exact core of a roll, or once it has overflowed after a
// thousand foldings. Neither makes a ply.
pub fn Cell.plies(self, point: Vector) -> List<Ply> {
  Axis.all.filter_map(axis => {
    gradient = @gradients[Int(axis)]
    normal = try gradient.normalize()
    rate = gradient.dot(normal)
    Ply {
      thickness: axis.of(@high - @low) / rate,
      normal,
      depth: axis.of(point - @low) / rate,
      taper: max(@tapered_gradients[Int(axis)].dot(normal) / rate, 1.0),
      exact_normal: @exact_gradients[Int(axis)].normalize() else normal,
    }
  })
}
