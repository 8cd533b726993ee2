// Decides whether a piece can be trimmed to a size.
import ./space { Axis, millimeters_text, millimeters_text_rounded_down }
import ./steps { Mistake, Step }

// The piece measures `extent` along the axis. The step has to name a scrap for what comes off.
pub fn check(step: Step, axis: Axis, size: F64, extent: F64) {
  name = step.inputs[0]
  if extent <= size {
    message = "the {axis.name} of {name} is only {millimeters_text_rounded_down(extent)} mm"
    fail Mistake { line: step.line, message }
  }

  if step.outputs.size == 1 {
    message =
      "{millimeters_text(extent - size)} mm comes off {name}, so name the scrap after \"into\""
    fail Mistake { line: step.line, message }
  }
}
