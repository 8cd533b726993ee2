// Puts a session into words.
import vectors { vec3 }
import ./bench { Piece }
import ./clay { Shape }
import ./distances { millimeters_text, millimeters_text_rounded_down }
import ./layers { Warning }
import ./session { Session }

pub fn text(session: Session, warning: Warning?) -> Text {
  var report = ""
  for index in 0..session.outcomes.size {
    report.add("{step_title(session, index)}\n")
    for line in step_notes(session, index) { report.add("  {line}\n") }
  }

  if not session.looks.is_empty() { report.add("\n") }
  for index in 0..session.looks.size { report.add("{slice_title(session, index)}\n") }

  report.add("\nLeft on the bench:\n")
  for name in session.studio.bench.pieces.keys().sorted() {
    report.add("  {describe(session, name, session.studio.bench.pieces[name])}\n")
  }

  if warning is some(thin) {
    report.add("\n{warning_lines(session, thin).join("\n  ")}\n")
  }

  report
}

pub fn warning_lines(session: Session, warning: Warning) -> List<Text> {
  outcome = session.outcomes[warning.step]
  layer = warning.layer
  at = outcome.pieces.find_where(piece => piece.form == layer.form)
    else panic("the step made the layer's piece")
  thickness = millimeters_text_rounded_down(layer.thickness)
  place = (layer.point + vec3(1.0, 1.0, 1.0)).times(session.studio.clay.size(layer.form)).scale(0.5)
  [
    "Warning: step {warning.step + 1} (line {outcome.step.line}) is the first with a layer thinner than {warning.limit} mm.",
    "In {outcome.step.outputs[at]}, {session.palette[layer.color].name} is down to {thickness} mm.",
    "That's {millimeters_text(place.x)} mm from the left, {millimeters_text(place.z)} from the front and {millimeters_text(place.y)} from the bottom.",
  ]
}

pub fn step_title(session: Session, index: Size) -> Text {
  "Step {index + 1}: {session.outcomes[index].step.text}"
}

// The lines under a step's title.
pub fn step_notes(session: Session, index: Size) -> List<Text> {
  outcome = session.outcomes[index]
  var lines = List<Text>()
  if outcome.slicing is some(slicing) {
    length = millimeters_text(slicing.length())
    lines.push(
      "{slicing.columns} x {slicing.rows} slices, from {length} mm of {outcome.step.inputs[0]}"
    )
  }

  for at, piece in outcome.pieces {
    lines.push(describe(session, outcome.step.outputs[at], piece))
  }

  lines
}

fn describe(session: Session, name: Str, piece: Piece) -> Text {
  var by_color = List<Text>()
  for id, color in session.palette {
    grams = piece.weights.grams(id)
    if grams > 0 { by_color.push("{grams} g {color.name}") }
  }

  weight = if by_color.is_empty() { "0 g" } else { by_color.join(" + ") }
  "{name}: {shape_text(session.studio.clay.shape(piece.form))}, {weight}"
}

pub fn slice_title(session: Session, index: Size) -> Text {
  look = session.looks[index]
  plane = look.plane
  distance = plane.fraction * plane.axis.of(session.studio.clay.size(look.form))
  var words = "Slice {index + 1}: {look.name} after step {look.after_step}, by {plane.axis.name} at {millimeters_text(distance)} mm"
  if plane.tilt != 0.0 { words.add(", tilt {plane.tilt}") }
  if plane.swing != 0.0 { words.add(", swing {plane.swing}") }
  words
}

fn shape_text(shape: Shape) -> Text {
  width = millimeters_text(shape.size.x)
  length = millimeters_text(shape.size.z)
  match shape.outline {
    :block => "block {width} x {length} x {millimeters_text(shape.size.y)} mm"
    :log => "log {width} mm across and {length} long"
  }
}
