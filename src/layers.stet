// Finds the first step at which a layer is too thin to see, by sampling each step's pieces.
// thinness.stet says what counts as a layer, and measures it.
import parallel
import ./clay { Clay, FormId }
import ./sampling
import ./session { Outcome }
import ./sizes { is_workable }
import ./space { Vector }
import ./thinness { is_below, thickness_at }
import ./weights { ColorId }

const samples_per_piece = 4096

// A layer at one point of a piece. Its thickness is in millimeters.
pub data ThinLayer { form: FormId, point: Vector, color: ColorId, thickness: F64 }

// `step` counts from 0, and `layer` is the thinnest that was sampled there.
pub data Warning { step: Size, layer: ThinLayer, limit: F64 }

pub fn first_warning(clay: Clay, outcomes: [Outcome], limit: F64) -> Warning? {
  require is_workable(limit)

  // The step that's named has the layer that's named.
  claim if result is some(warning) {
    warning.step < outcomes.size and any layer in thin_layers(clay, outcomes[warning.step], limit) {
      identical(layer, warning.layer)
    }
  }

  // That layer is in one of the step's pieces, and it's below the limit that was asked for.
  claim if result is some(warning) {
    outcomes[warning.step].pieces.any(piece => piece.form == warning.layer.form)
      and warning.layer.thickness < limit
      and warning.limit == limit
  }

  // It's what one of that step's samples found.
  claim if result is some(warning) {
    any index in 0..4096 {
      identical(sample(clay, warning.layer.form, index, limit), warning.layer)
    }
  }

  // No step before it has a thin layer at any sample, and with no warning, no step has.
  claim every step in 0..(result?.step else outcomes.size) {
    every piece in outcomes[step].pieces {
      every index in 0..4096 { sample(clay, piece.form, index, limit) is none }
    }
  }

  // However layers are measured, a piece that's thinner than the limit never goes by unwarned.
  claim every step in 0..(result?.step else outcomes.size) {
    every piece in outcomes[step].pieces { not has_thin_side(clay.size(piece.form), limit) }
  }

  for step, outcome in outcomes {
    thinnest = thin_layers(clay, outcome, limit).min_by(layer => layer.thickness)
    if thinnest is some(layer) { return Warning { step, layer, limit } }
  }

  none
}

spec fn has_side(size: Vector, side: F64) -> Bool {
  size.x == side or size.y == side or size.z == side
}

// The claims ask nothing about a thickness within 0.001% of the limit, where rounding decides.
spec fn has_thin_side(size: Vector, limit: F64) -> Bool {
  size.x < 0.99999 * limit or size.y < 0.99999 * limit or size.z < 0.99999 * limit
}

// The samples of a step's pieces that lie in a layer thinner than the limit.
fn thin_layers(clay: Clay, outcome: Outcome, limit: F64) -> List<ThinLayer> {
  require is_workable(limit)
  claim every layer in result {
    layer.thickness < limit and outcome.pieces.any(piece => piece.form == layer.form)
  }

  claim every layer in result {
    any index in 0..4096 { identical(sample(clay, layer.form, index, limit), layer) }
  }

  claim if result.is_empty() {
    every piece in outcome.pieces {
      not has_thin_side(clay.size(piece.form), limit)
        and every index in 0..4096 { sample(clay, piece.form, index, limit) is none }
    }
  }

  var found = List<ThinLayer>()
  for piece in outcome.pieces {
    samples = parallel.filled_by(samples_per_piece, index => sample(clay, piece.form, index, limit))
    found.append(samples.filter_map(layer => layer))
  }

  found
}

// The layer at one of a piece's samples, if it's thinner than the limit.
fn sample(clay: Clay, form: FormId, index: Size, limit: F64) -> ThinLayer? {
  require is_workable(limit)
  claim if result is some(layer) { layer.form == form and layer.thickness < limit }
  claim if has_thin_side(clay.size(form), limit) { result is not none }

  spec place = sampling.point(clay.shape(form).outline, index)
  claim if thickness_at(clay, form, place, limit) < 0.99999 * limit { result is not none }

  // The thickness isn't made up. It's what was measured at this sample, or a side of the piece.
  claim if result is some(layer) {
    identical(layer.point, place)
      and (layer.thickness == thickness_at(clay, form, place, limit)
        or has_side(clay.size(form), layer.thickness))
  }

  shape = clay.shape(form)
  point = sampling.point(shape.outline, index)

  // No layer is thicker than the piece that it's in.
  var thickness = thickness_at(clay, form, point, limit)
  for side in [shape.size.x, shape.size.y, shape.size.z] {
    if side < thickness { thickness = side }
  }

  // This keeps the proof's reasoning about sides apart from its reasoning about rounding.
  prove if has_thin_side(shape.size, limit) { thickness < 0.99999 * limit }
  if not is_below(thickness, limit) { return none }
  ThinLayer { form, point, color: clay.trace(form, point).color, thickness }
}
