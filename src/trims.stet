// Trims a piece to size: cuts the same amount off both ends, or presses it if it's close enough.
import vectors { vec3 }
import ./bench { Piece }
import ./clay { Clay, FormId, Shape, Span }
import ./distances { millimeters_text, millimeters_text_rounded_down }
import ./scales
import ./sizes { is_workable, rounding_allowance }
import ./space { Axis, Vector }
import ./steps { Mistake, Step }

// A trim by width leaves the length as it was, and a block's trim by length leaves the width.
pub spec fn keeps_other_side(trimmed: Shape, earlier: Shape, trimmed_by: Axis) -> Bool {
  match trimmed_by {
    :width => identical(trimmed.size.z, earlier.size.z)
    :length => earlier.outline == :log or identical(trimmed.size.x, earlier.size.x)
    :height => true
  }
}

// Returns the trimmed piece, and then its scrap if it has one.
pub fn trim(edit clay: Clay, piece: Piece, axis: Axis, size: F64, step: Step) -> List<Piece> {
  claim if succeeds {
    result.size > 0 and clay.is_trimmed(result[0].form, piece.form, axis, size)
  }

  claim if succeeds {
    keeps_other_side(clay.shape(result[0].form), (old clay).shape(piece.form), axis)
  }

  // This is the one place where a trim knocks a log square.
  form = clay.ready_to_cut(piece.form, axis)
  shape = clay.shape(form)
  if not needs_knife(step, axis, size, axis.of(shape.size)) {
    pressed = clay.resize(form, pressed_size(shape, axis, size))
    return [Piece { form: pressed, weights: piece.weights }]
  }

  // The piece and its scrap are weighed as the two parts of a cut.
  scrap = ends(edit clay, form, axis, size)
  kept = middle(edit clay, form, axis, size)
  scales.weigh_parts(clay, piece.weights, [kept, scrap], clay.has_same_mix(form, axis))
}

type Fit = short | close | long

// Clay gives a little, so a piece that's within 1% of the size is close enough.
fn fit_of(extent: F64, size: F64) -> Fit {
  give = size / 100.0 + rounding_allowance(size)
  if extent < size - give { :short } else if extent > size + give { :long } else { :close }
}

// The piece measures `extent` along the axis. The step has to name a scrap just when clay comes
// off.
fn needs_knife(step: Step, axis: Axis, size: F64, extent: F64) -> Bool {
  claim if succeeds { result == (step.outputs.size > 1) }

  // These leave a margin for rounding on each side of 1%.
  claim if is_workable(size) and 0.0 <= extent <= 1e6 {
    (if extent < 0.98999 * size { fails })
      and (if 0.990001 * size <= extent <= 1.009999 * size { succeeds == (step.outputs.size <= 1) })
      and (if extent > 1.01001 * size { succeeds == (step.outputs.size > 1) })
  }

  name = step.inputs[0]
  message = match (fit_of(extent, size), step.outputs.get(1)) {
    (:long, some(_)) => return true
    (:close, none) => return false
    (:long, none) =>
      "{millimeters_text(extent - size)} mm comes off {name}, so name the scrap after \"into\""
    (:close, some(scrap)) =>
      "{name} is already within 1% of {size} mm, so no clay comes off to become {scrap}"
    (:short, _) => "the {axis.name} of {name} is only {millimeters_text_rounded_down(extent)} mm, which is more than 1% short of {size}"
  }

  fail Mistake { line: step.line, message }
}

// The size of a piece that's brought to this extent without a knife. Where its height alone can
// give, it does, so that a plate which already fits its mold one way still fits.
fn pressed_size(shape: Shape, axis: Axis, extent: F64) -> Vector {
  if axis == :height or shape.outline == :log { return shape.drawn_to(extent, axis) }

  height = shape.size.y * (axis.of(shape.size) / extent)
  axis.replaced(vec3(shape.size.x, height, shape.size.z), extent)
}

// What's left when the same amount comes off both ends, so that it measures `kept` along the axis.
fn middle(edit clay: Clay, form: FormId, axis: Axis, kept: F64) -> FormId {
  reach = kept / axis.of(clay.size(form))
  clay.cut_out(form, axis, Span { low: -reach, high: reach }, kept)
}

// The two ends that come off that middle, joined in their order.
fn ends(edit clay: Clay, form: FormId, axis: Axis, kept: F64) -> FormId {
  size = clay.size(form)
  removed = axis.of(size) - kept
  share = removed / 2.0 / axis.of(size)
  near = clay.portion(form, axis, 0.0, share)
  far = clay.portion(form, axis, 1.0 - share, 1.0)

  // The scrap's size is known better than adding up its ends has left it.
  joined = clay.rejoin(near, far, axis)
  clay.resize(joined, axis.replaced(size, removed))
}
