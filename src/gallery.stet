// Names, draws and captions the pictures of a session.
import ./card { Card }
import ./layers { Warning }
import ./picture { Light, Resolution }
import ./report
import ./session { Session }
import ./slices { Plane }
import ./space { Axis }
import ./steps { Action }
import ./views

// An SVG has captions, and a PPM has just the pixels.
pub type Format = svg | ppm

// What a picture shows. Steps and slices are each counted from 0.
pub type Subject = step(Size) | slice(Size)

// Lists each picture's file name and subject. The steps' come first, and then the slices'.
pub fn catalog(session: Session, format: Format) -> List<(Text, Subject)> {
  (steps, looks) = (session.outcomes.size, session.looks.size)
  List.filled_by(steps, at => (file_name("step", at, steps, format), Subject.step(at)))
    + List.filled_by(looks, at => (file_name("slice", at, looks, format), Subject.slice(at)))
}

// The bytes of a picture's file.
pub fn draw(
  session: Session,
  warning: Warning?,
  subject: Subject,
  format: Format,
  resolution: Resolution,
) -> List<u8> {
  card = match subject {
    :step(index) => step_card(session, warning, index, resolution)
    :slice(index) => slice_card(session, index, resolution)
  }

  match format {
    :svg => card.svg().into_bytes()
    :ppm => card.picture.ppm()
  }
}

fn step_card(session: Session, warning: Warning?, index: Size, resolution: Resolution) -> Card {
  outcome = session.outcomes[index]
  clay = session.studio.clay
  forms = outcome.pieces.map(piece => piece.form)
  axis = if outcome.step.action is :cut(along, _) | :trim(along, _) { along } else { Axis.width }
  var card = Card {
    title: report.step_title(session, index),
    notes: report.step_notes(session, index),
    picture: views.draw(clay, forms, axis, shades(session), resolution),
  }

  if second_view(outcome.step.action) is some((plane, caption)) {
    slice = slices.draw(clay, forms[0], plane, shades(session), (2 * resolution).ceil_div(3))
    card.picture = card.picture.beside(slice, resolution / 15)
    card.notes.push("The outside, and {caption}")
  }

  if warning is some(thin) and thin.step == index {
    card.warnings = report.warning_lines(session, thin)
  }

  card
}

// A plain skin can hide all that a step did. A slab hides nothing, and a cut shows its own faces.
fn second_view(action: Action) -> (Plane, Text)? {
  match action {
    :join(_) | :work(_) =>
      (Plane { axis: :length, fraction: 0.5 }, "a slice halfway along the length")
    :tile(_) => (Plane { axis: :height, fraction: 1.0 }, "the sheet from straight above")
    :slab(_, _, _) | :cut(_, _) | :trim(_, _) => none
  }
}

fn slice_card(session: Session, index: Size, resolution: Resolution) -> Card {
  look = session.looks[index]
  Card {
    title: report.slice_title(session, index),
    notes: [],
    picture: slices.draw(session.studio.clay, look.form, look.plane, shades(session), resolution),
    millimeters_wide: look.plane.window(session.studio.clay.size(look.form)).size().x,
  }
}

fn shades(session: Session) -> List<Light> {
  session.palette.map(color => picture.light_of(color.shade))
}

// The numbers have one width, so that the files sort in order.
fn file_name(kind: Str, index: Size, count: Size, format: Format) -> Text {
  "{kind}-{(index + 1).zero_pad(max("{count}".size, 2))}.{format.name}"
}

test file_name {
  "step", 0, 9, :svg    => "step-01.svg"
  "slice", 8, 100, :ppm => "slice-009.ppm"
}
