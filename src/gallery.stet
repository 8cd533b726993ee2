// Names and draws the pictures of a session.
import ./picture { Light, Resolution }
import ./session { Session }
import ./slices

// Passes each picture's file name and bytes to `save`.
pub fn each_file<E>(session: Session, resolution: Resolution, save: fn(Str, [u8]) fails E) {
  shades = session.palette.map(color => picture.light_of(color.shade))
  for index, look in session.looks {
    drawn = slices.draw(session.studio.clay, look.form, look.plane, shades, resolution)
    save(file_name("slice", index, session.looks.size), drawn.ppm())
  }
}

// The numbers have one width, so that the files sort in order.
fn file_name(kind: Str, index: Size, count: Size) -> Text {
  "{kind}-{(index + 1).zero_pad(max("{count}".size, 2))}.ppm"
}
