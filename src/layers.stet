// Finds the first step at which a layer is too thin to see. A layer is a run of one color.
import parallel
import ./cells { Sheet }
import ./clay { Clay, FormId }
import ./sampling
import ./session { Outcome }
import ./space { Vector }
import ./weights { ColorId }

const samples_per_piece = 4096

// A layer at one point of a piece. Its thickness is in millimeters.
pub data ThinLayer { form: FormId, point: Vector, color: ColorId, thickness: F64 }

// `step` counts from 0, and `layer` is the thinnest that was sampled there.
pub data Warning { step: Size, layer: ThinLayer, limit: F64 }

pub fn first_warning(clay: Clay, outcomes: [Outcome], limit: F64) -> Warning? {
  // The step that's named has the layer that's named.
  claim if result is some(warning) {
    warning.step < outcomes.size and any layer in thin_layers(clay, outcomes[warning.step], limit) {
      identical(layer, warning.layer)
    }
  }

  // No step before it has a thin layer, and with no warning, no step has.
  claim every step in 0..(result?.step else outcomes.size) {
    thin_layers(clay, outcomes[step], limit).is_empty()
  }

  for step, outcome in outcomes {
    thinnest = thin_layers(clay, outcome, limit).min_by(layer => layer.thickness)
    if thinnest is some(layer) { return Warning { step, layer, limit } }
  }

  none
}

// The samples of a step's pieces that lie in a layer thinner than the limit.
fn thin_layers(clay: Clay, outcome: Outcome, limit: F64) -> List<ThinLayer> {
  var found = List<ThinLayer>()
  for piece in outcome.pieces {
    outline = clay.shape(piece.form).outline
    samples = parallel.filled_by(samples_per_piece, index => {
      thin_layer_at(clay, piece.form, sampling.point(outline, index), limit)
    })

    found.append(samples.filter_map(sample => sample))
  }

  found
}

// A layer that's exactly at the limit isn't below it, whichever way the arithmetic has rounded.
fn is_below(thickness: F64, limit: F64) -> Bool { thickness < limit * (1.0 - 1e-6) }

// The sheets say which ways across a layer are worth measuring. Measuring every way would find
// short runs of color at the corners of even the boldest pattern.
fn thin_layer_at(clay: Clay, form: FormId, point: Vector, limit: F64) -> ThinLayer? {
  var suspects = clay.sheets_at(form, point).filter(sheet => is_below(sheet.thickness, limit))
  while suspects.min_by(sheet => sheet.thickness) is some(found) {
    sheet = copy found
    color = clay.trace(form, point).color
    probe = Probe { clay, form, point, color, sheet, limit }
    thickness = max(sheet.thickness, probe.reach(1.0) + probe.reach(-1.0))
    if is_below(thickness, limit) { return ThinLayer { form, point, color, thickness } }
    suspects.retain(other => other.normal.dot(sheet.normal).abs() < 0.99)
  }

  none
}

// Measures a point's color across a thin sheet, since the sheets beside it may be the same color.
data Probe {
  clay: read Clay,
  form: FormId,
  point: Vector,
  color: ColorId,
  sheet: Sheet,
  limit: F64,
}

// How far the color goes to one side, up to the limit. The strides begin shorter than the sheet is
// thick, so that they don't jump over a neighbor like it.
fn Probe.reach(self, side: F64) -> F64 {
  var inside = 0.0, stride = max(@sheet.thickness / 4.0, @limit / 1e4)
  while inside < @limit {
    if not @has_color_at(side * (inside + stride)) {
      for _ in 0..24 {
        stride /= 2.0
        if @has_color_at(side * (inside + stride)) { inside += stride }
      }

      return inside
    }

    inside += stride
    stride = min(stride * 1.3, @limit / 8.0)
  }

  @limit
}

fn Probe.has_color_at(self, millimeters: F64) -> Bool {
  shape = @clay.shape(@form)
  point = @point + @sheet.normal.over(shape.size).scale(2.0 * millimeters)
  shape.outline.contains(point) and @clay.trace(@form, point).color == @color
}
