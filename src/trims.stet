// Decides whether a trim takes clay off its piece, only presses it to size, or is a mistake.
import ./space { Axis, millimeters_text, millimeters_text_rounded_down }
import ./steps { Mistake, Step, is_workable, slack }

type Fit = short | close | long

// Clay gives a little, so a piece that's within 1% of the size is close enough.
fn fit_of(extent: F64, size: F64) -> Fit {
  give = size / 100.0 + slack(size)
  if extent < size - give { :short } else if extent > size + give { :long } else { :close }
}

// The piece measures `extent` along the axis. The step has to name a scrap just when clay comes
// off.
pub fn needs_knife(step: Step, axis: Axis, size: F64, extent: F64) -> Bool {
  claim if succeeds { result == (step.outputs.size > 1) }

  // These leave a margin for rounding on each side of 1%.
  claim if is_workable(size) and 0.0 <= extent <= 1e6 {
    (if extent < 0.98999 * size { fails })
      and (if 0.990001 * size <= extent <= 1.009999 * size { succeeds == (step.outputs.size <= 1) })
      and (if extent > 1.01001 * size { succeeds == (step.outputs.size > 1) })
  }

  name = step.inputs[0]
  message = match (fit_of(extent, size), step.outputs.get(1)) {
    (:long, some(_)) => return true
    (:close, none) => return false
    (:long, none) =>
      "{millimeters_text(extent - size)} mm comes off {name}, so name the scrap after \"into\""
    (:close, some(scrap)) =>
      "{name} is already within 1% of {size} mm, so no clay comes off to become {scrap}"
    (:short, _) => "the {axis.name} of {name} is only {millimeters_text_rounded_down(extent)} mm, which is more than 1% short of {size}"
  }

  fail Mistake { line: step.line, message }
}
