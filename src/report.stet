// Puts a session into words.
import ./bench { Piece }
import ./clay { Shape }
import ./session { Session }
import ./space { millimeters_text }

pub fn text(session: Session) -> Text {
  var report = ""
  for index in 0..session.outcomes.size {
    report.add("{step_title(session, index)}\n")
    for line in pieces_made(session, index) { report.add("  {line}\n") }
  }

  if not session.looks.is_empty() { report.add("\n") }
  for index in 0..session.looks.size { report.add("{slice_title(session, index)}\n") }

  report.add("\nLeft on the bench:\n")
  for name in session.studio.bench.pieces.keys().sorted() {
    report.add("  {describe(session, name, session.studio.bench.pieces[name])}\n")
  }

  report
}

pub fn step_title(session: Session, index: Size) -> Text {
  "Step {index + 1}: {session.outcomes[index].step.text}"
}

pub fn pieces_made(session: Session, index: Size) -> List<Text> {
  outcome = session.outcomes[index]
  List.filled_by(
    outcome.pieces.size,
    at => describe(session, outcome.step.outputs[at], outcome.pieces[at]),
  )
}

fn describe(session: Session, name: Str, piece: Piece) -> Text {
  var by_color = List<Text>()
  for id, color in session.palette {
    grams = piece.weights.grams(id)
    if grams > 0 { by_color.push("{grams} g {color.name}") }
  }

  weight = if by_color.is_empty() { "0 g" } else { by_color.join(" + ") }
  "{name}: {shape_text(session.studio.clay.shape(piece.form))}, {weight}"
}

pub fn slice_title(session: Session, index: Size) -> Text {
  look = session.looks[index]
  plane = look.plane
  distance = plane.fraction * plane.axis.of(session.studio.clay.size(look.form))
  var words = "Slice {index + 1}: {look.name} after step {look.after_step}, by {plane.axis.name} at {millimeters_text(distance)} mm"
  if plane.tilt != 0.0 { words.add(", tilt {plane.tilt}") }
  if plane.swing != 0.0 { words.add(", swing {plane.swing}") }
  words
}

fn shape_text(shape: Shape) -> Text {
  width = millimeters_text(shape.size.x)
  length = millimeters_text(shape.size.z)
  match shape.outline {
    :block => "block {width} x {length} x {millimeters_text(shape.size.y)} mm"
    :log => "log {width} mm across and {length} long"
  }
}
