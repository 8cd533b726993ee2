// Names and draws the pictures of a session.
import ./picture { Light, Resolution }
import ./session { Session }
import ./slices
import ./space { Axis }
import ./views

// Passes each picture's file name and bytes to `save`.
pub fn each_file<E>(session: Session, resolution: Resolution, save: fn(Str, [u8]) fails E) {
  shades = session.palette.map(color => picture.light_of(color.shade))
  for index, outcome in session.outcomes {
    forms = outcome.pieces.map(piece => piece.form)
    axis = if outcome.step.action is :cut(along, _) { along } else { Axis.width }
    drawn = views.draw(session.studio.clay, forms, axis, shades, resolution)
    save(file_name("step", index, session.outcomes.size), drawn.ppm())
  }

  for index, look in session.looks {
    drawn = slices.draw(session.studio.clay, look.form, look.plane, shades, resolution)
    save(file_name("slice", index, session.looks.size), drawn.ppm())
  }
}

// The numbers have one width, so that the files sort in order.
fn file_name(kind: Str, index: Size, count: Size) -> Text {
  "{kind}-{(index + 1).zero_pad(max("{count}".size, 2))}.ppm"
}
