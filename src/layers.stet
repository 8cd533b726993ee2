// Finds the first step at which a layer is too thin to see. A layer is a run of one color.
import math { tau }
import parallel
import ./cells { Ply }
import ./clay { Clay, FormId }
import ./sampling
import ./session { Outcome }
import ./space { Vector }
import ./steps { is_workable }
import ./weights { ColorId }

const samples_per_piece = 4096

// A layer at one point of a piece. Its thickness is in millimeters.
pub data ThinLayer { form: FormId, point: Vector, color: ColorId, thickness: F64 }

// `step` counts from 0, and `layer` is the thinnest that was sampled there.
pub data Warning { step: Size, layer: ThinLayer, limit: F64 }

pub fn first_warning(clay: Clay, outcomes: [Outcome], limit: F64) -> Warning? {
  require is_workable(limit)

  // The step that's named has the layer that's named.
  claim if result is some(warning) {
    warning.step < outcomes.size and any layer in thin_layers(clay, outcomes[warning.step], limit) {
      identical(layer, warning.layer)
    }
  }

  // That layer is in one of the step's pieces, and it's below the limit that was asked for.
  claim if result is some(warning) {
    outcomes[warning.step].pieces.any(piece => piece.form == warning.layer.form)
      and warning.layer.thickness < limit
      and warning.limit == limit
  }

  // It's what one of that step's samples found.
  claim if result is some(warning) {
    any index in 0..4096 {
      identical(sample(clay, warning.layer.form, index, limit), warning.layer)
    }
  }

  // No step before it has a thin layer at any sample, and with no warning, no step has.
  claim every step in 0..(result?.step else outcomes.size) {
    every piece in outcomes[step].pieces {
      every index in 0..4096 { sample(clay, piece.form, index, limit) is none }
    }
  }

  // However layers are measured, a piece that's thinner than the limit never goes by unwarned.
  claim every step in 0..(result?.step else outcomes.size) {
    every piece in outcomes[step].pieces { not has_thin_side(clay.size(piece.form), limit) }
  }

  for step, outcome in outcomes {
    thinnest = thin_layers(clay, outcome, limit).min_by(layer => layer.thickness)
    if thinnest is some(layer) { return Warning { step, layer, limit } }
  }

  none
}

spec fn has_side(size: Vector, side: F64) -> Bool {
  size.x == side or size.y == side or size.z == side
}

spec fn has_thin_side(size: Vector, limit: F64) -> Bool {
  size.x < 0.99999 * limit or size.y < 0.99999 * limit or size.z < 0.99999 * limit
}

// The samples of a step's pieces that lie in a layer thinner than the limit.
fn thin_layers(clay: Clay, outcome: Outcome, limit: F64) -> List<ThinLayer> {
  require is_workable(limit)
  claim every layer in result {
    layer.thickness < limit and outcome.pieces.any(piece => piece.form == layer.form)
  }

  claim every layer in result {
    any index in 0..4096 { identical(sample(clay, layer.form, index, limit), layer) }
  }

  claim if result.is_empty() {
    every piece in outcome.pieces {
      not has_thin_side(clay.size(piece.form), limit)
        and every index in 0..4096 { sample(clay, piece.form, index, limit) is none }
    }
  }

  var found = List<ThinLayer>()
  for piece in outcome.pieces {
    samples = parallel.filled_by(samples_per_piece, index => sample(clay, piece.form, index, limit))
    found.append(samples.filter_map(layer => layer))
  }

  found
}

// The layer at one of a piece's samples, if it's thinner than the limit.
fn sample(clay: Clay, form: FormId, index: Size, limit: F64) -> ThinLayer? {
  require is_workable(limit)
  claim if result is some(layer) { layer.form == form and layer.thickness < limit }
  claim if has_thin_side(clay.size(form), limit) { result is not none }

  spec place = sampling.point(clay.shape(form).outline, index)
  claim if thickness_at(clay, form, place, limit) < 0.99999 * limit { result is not none }

  // The thickness isn't made up. It's what was measured at this sample, or a side of the piece.
  claim if result is some(layer) {
    identical(layer.point, place)
      and (layer.thickness == thickness_at(clay, form, place, limit)
        or has_side(clay.size(form), layer.thickness))
  }

  shape = clay.shape(form)
  point = sampling.point(shape.outline, index)

  // No layer is thicker than the piece that it's in.
  var thickness = thickness_at(clay, form, point, limit)
  for side in [shape.size.x, shape.size.y, shape.size.z] {
    if side < thickness { thickness = side }
  }

  // This keeps the proof's reasoning about sides apart from its reasoning about rounding.
  prove if has_thin_side(shape.size, limit) { thickness < 0.99999 * limit }
  if not is_below(thickness, limit) { return none }
  ThinLayer { form, point, color: clay.trace(form, point).color, thickness }
}

// A layer that's exactly at the limit isn't below it, whichever way the arithmetic has rounded.
fn is_below(thickness: F64, limit: F64) -> Bool {
  claim if is_workable(limit) and thickness < 0.99999 * limit { result }

  thickness < limit * (1.0 - 1e-6)
}

// The thickness of the layer at a point, or the limit if it isn't below that.
//
// The plies say which ways across a layer are worth measuring. Measuring every way would find
// short runs of color at the corners of even the boldest pattern. A thick ply counts too near one
// of its faces, since a knife may have left no more of it than that.
fn thickness_at(clay: Clay, form: FormId, point: Vector, limit: F64) -> F64 {
  require is_workable(limit)
  claim result <= limit

  plies = clay.plies_at(form, point)
  var suspects = plies.filter(ply => ply.distance_to_face() < limit)
  while suspects.min_by(ply => ply.thickness) is some(found) {
    ply = copy found
    color = clay.trace(form, point).color
    measured = Probe { clay, form, color, ply, limit }.measure(point, plies)
    if measured is some(thickness) and is_below(thickness, limit) { return thickness }
    suspects.retain(other => other.normal.dot(ply.normal).abs() < 0.99)
  }

  limit
}

// Measures a color across a ply. The plies beside it may be the same color, and if it's
// curved, its own thickness is only an estimate.
data Probe { clay: read Clay, form: FormId, color: ColorId, ply: Ply, limit: F64 }

// A straight line through one color, which goes this many millimeters each way from the point.
data Run { point: Vector, ahead: F64, behind: F64 }

fn Run.length(self) -> F64 { @ahead + @behind }

// Returns the layer's thickness, or none if it can't be told from this point.
fn Probe.measure(self, point: Vector, plies: [Ply]) -> F64? {
  run = @run_through(point)
  if run.length() >= @limit { return none }
  if not plies.any(other => @is_feathered(other)) and @is_even(run) { return run.length() }
  @measure_skin(point, plies) else @measure_uneven(run, plies)
}

// A ply doesn't account for the cuts and seams that came after a twist. So a skin may be no ply
// by itself, but the overlap of one from before the twist and one from after.
fn Probe.measure_skin(self, point: Vector, plies: [Ply]) -> F64? {
  probe = Probe { ..self, ply: try cells.thinnest_overlap(plies) }
  run = probe.run_through(point)

  // Two faces may also be parallel at the corner of a bold patch, which is thicker close by.
  if probe.longer_run_beside(run, 2.0 * run.length()) is not none { return none }
  thickness = try probe.measure_uneven(run, plies)
  if is_below(thickness, @limit) { thickness } else { none }
}

// A run that curves or tapers is a thin layer only if its ply is thin.
fn Probe.measure_uneven(self, start: Run, plies: [Ply]) -> F64? {
  if not is_below(@ply.thickness, @limit) { return none }
  if plies.any(other => @is_cut_off(start, other)) { return none }
  var run = start
  while run.length() < @limit { run = @longer_run_beside(run, run.length() / 8.0) else break }

  @thickness(run)
}

// Whether the other ply lies along this one, and a roll has tapered it to under half. Such an end
// can be pressed so flat that it passes for even.
fn Probe.is_feathered(self, other: Ply) -> Bool {
  other.taper > 2.0 and other.exact_normal.dot(@ply.normal).abs() >= 0.99
}

// Faces that part by less than this for each millimeter along them are parallel.
const slightest_slant = 1e-4

// Whether the run lies between parallel faces, so that it's no corner and no feathered edge.
fn Probe.is_even(self, run: Run) -> Bool {
  // Any closer, and the crest of a curve could pass for flat.
  shift = 4.0 * run.length()
  for eighth in 0..8 {
    other = @run_beside(run, eighth, shift) else return false
    if (other.length() - run.length()).abs() >= slightest_slant * shift { return false }
  }

  true
}

fn Probe.thickness(self, run: Run) -> F64 { max(@ply.thickness, run.length() * @ply.taper) }

// Whether the run comes to a face of a much thicker ply that lies at a slant to this one. That's
// where the layer ends, at the surface, a cut or a seam, and it may be feathered there.
fn Probe.is_cut_off(self, run: Run, other: Ply) -> Bool {
  thickness = @thickness(run)
  is_parallel = other.normal.cross(@ply.normal).length() < slightest_slant
  if is_parallel or other.thickness < 2.0 * thickness { return false }

  // The margin allows for a face that curves.
  margin = thickness / 10.0
  [run.ahead + margin, -run.behind - margin].any(end => {
    not 0.0 < other.depth + end * other.normal.dot(@ply.normal) < other.thickness
  })
}

// A layer's two faces lie alongside each other. So if a run lengthens by more than this for each
// millimeter that it's moved sideways, it has only clipped a corner or grazed a curve.
const steepest_taper = 0.1

fn Probe.longer_run_beside(self, run: Run, shift: F64) -> Run? {
  for eighth in 0..8 {
    other = @run_beside(run, eighth, shift) else continue
    if other.length() > run.length() + steepest_taper * shift { return other }
  }

  none
}

// The run that's `shift` millimeters away on one of eight bearings, if the color goes that far.
fn Probe.run_beside(self, run: Run, eighth: Int, shift: F64) -> Run? {
  middle = @moved(run.point, @ply.normal, (run.ahead - run.behind) / 2.0)
  across = @ply.normal.unit_perpendicular() else panic("a ply's normal has a direction")
  along = across.cross(@ply.normal)
  bearing = tau * F64(eighth) / 8.0
  beside = @moved(middle, across.scale(bearing.cos()) + along.scale(bearing.sin()), shift)
  if @has_color_at(beside) { @run_through(beside) } else { none }
}

fn Probe.run_through(self, point: Vector) -> Run {
  Run { point, ahead: @reach(point, @ply.normal), behind: @reach(point, -@ply.normal) }
}

// How far the color goes in one direction, up to the limit. The strides begin shorter than the
// ply is thick, so that they don't jump over a neighbor like it.
fn Probe.reach(self, point: Vector, direction: Vector) -> F64 {
  var inside = 0.0, stride = max(min(@ply.thickness, @limit) / 4.0, @limit / 1e4)
  while inside < @limit {
    if not @has_color_at(@moved(point, direction, inside + stride)) {
      for _ in 0..32 {
        stride /= 2.0
        if @has_color_at(@moved(point, direction, inside + stride)) { inside += stride }
      }

      return inside
    }

    inside += stride
    stride = min(stride * 1.3, @limit / 8.0)
  }

  @limit
}

fn Probe.moved(self, point: Vector, direction: Vector, millimeters: F64) -> Vector {
  point + direction.over(@clay.size(@form)).scale(2.0 * millimeters)
}

fn Probe.has_color_at(self, point: Vector) -> Bool {
  @clay.shape(@form).outline.contains(point) and @clay.trace(@form, point).color == @color
}
