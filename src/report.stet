// Puts a session into words.
import ./bench { Piece }
import ./clay { Shape }
import ./session { Look, Session }
import ./space { millimeters_text }

pub fn text(session: Session) -> Text {
  var report = ""
  for index, outcome in session.outcomes {
    report.add("Step {index + 1}: {outcome.step.text}\n")
    for at, name in outcome.step.outputs {
      report.add("  {describe(session, name, outcome.pieces[at])}\n")
    }
  }

  if not session.looks.is_empty() { report.add("\n") }
  for index, look in session.looks {
    report.add("Slice {index + 1}: {describe_look(session, look)}\n")
  }

  report.add("\nLeft on the bench:\n")
  for name in session.studio.bench.pieces.keys().sorted() {
    report.add("  {describe(session, name, session.studio.bench.pieces[name])}\n")
  }

  report
}

pub fn describe(session: Session, name: Str, piece: Piece) -> Text {
  var by_color = List<Text>()
  for id, color in session.palette {
    grams = piece.weights.grams(id)
    if grams > 0 { by_color.push("{grams} g {color.name}") }
  }

  weight = if by_color.is_empty() { "0 g" } else { by_color.join(" + ") }
  "{name}: {shape_text(session.studio.clay.shape(piece.form))}, {weight}"
}

pub fn describe_look(session: Session, look: Look) -> Text {
  plane = look.plane
  distance = plane.fraction * plane.axis.of(session.studio.clay.size(look.form))
  var words = "{look.name} by {plane.axis.name} at {millimeters_text(distance)} mm"
  if plane.tilt != 0.0 { words.add(", tilt {plane.tilt}") }
  if plane.swing != 0.0 { words.add(", swing {plane.swing}") }
  words
}

fn shape_text(shape: Shape) -> Text {
  width = millimeters_text(shape.size.x)
  length = millimeters_text(shape.size.z)
  match shape.outline {
    :block => "block {width} x {length} x {millimeters_text(shape.size.y)} mm"
    :log => "log {width} mm across and {length} long"
  }
}
