// The shape of every piece that has been on the bench, and how it came from earlier ones.
//
// No picture of a piece's inside is kept. `trace` runs the steps backward for one point instead, so
// a pattern stays sharp however often it's worked. Points are in a piece's own coordinates, which
// run from -1 to 1 between each pair of opposite faces. Flattening and stretching therefore change
// a piece's size and leave its points alone.
import vectors { vec3 }
import ./space { Axis, Vector, volume }
import ./weights { ColorId }

pub type FormId = index of Clay.forms

pub type Clay { forms: List<Form> = [] }

// Sizes are in millimeters.
type Form { size: Vector, source: Source }

type Source =
  | lump(ColorId)
  | resized(FormId)
  | joined(Axis, List<Part>)
  | cut_from(FormId, Axis, Span)

// A stretch of one axis of a piece, in that piece's coordinates.
data Span { low: F64, high: F64 }
data Part { form: FormId, span: Span }

// Where a point's clay started.
pub data Origin { lump: FormId, color: ColorId, point: Vector }

pub fn Clay.new() -> Clay { Clay {} }

pub fn Clay.size(self, form: FormId) -> Vector { @forms[form].size }

fn Clay.add(edit self, take form: Form) -> FormId {
  @forms.push(form)
  FormId.at(@forms, @forms.size - 1)
}

pub fn Clay.slab(edit self, color: ColorId, size: Vector) -> FormId {
  @add(Form { size, source: :lump(color) })
}

// Puts the parts in a row along the axis. Each is pressed to fit the first one's face.
pub fn Clay.join(edit self, parts: [FormId], axis: Axis) -> FormId {
  require not parts.is_empty()

  first_size = @size(parts[0])
  face_area = volume(axis.replaced(first_size, 1.0))
  depths = parts.map(part => volume(@size(part)) / face_area)
  total_depth = depths.sum()

  var placed = List<Part>(), low = -1.0
  for at, form in parts {
    high = low + 2.0 * depths[at] / total_depth
    placed.push(Part { form, span: Span { low, high } })
    low = high
  }

  @add(Form { size: axis.replaced(first_size, total_depth), source: :joined(axis, placed) })
}

// Cuts off the first `fraction` of the axis. Returns that part and the rest.
pub fn Clay.cut(edit self, form: FormId, axis: Axis, fraction: F64) -> (FormId, FormId) {
  knife = 2.0 * fraction - 1.0
  near = @portion(form, axis, Span { low: -1.0, high: knife })
  far = @portion(form, axis, Span { low: knife, high: 1.0 })
  (near, far)
}

fn Clay.portion(edit self, form: FormId, axis: Axis, span: Span) -> FormId {
  whole = @size(form)
  size = axis.replaced(whole, axis.of(whole) * span.half_extent())
  @add(Form { size, source: :cut_from(form, axis, span) })
}

// The directions in which flattened clay may spread.
pub type Spread = both_ways | keeping_width | keeping_length

pub fn Clay.flatten(edit self, form: FormId, height: F64, spread: Spread) -> FormId {
  size = @size(form)
  growth = size.y / height
  @resize(form, match spread {
    :both_ways => vec3(size.x * growth.sqrt(), height, size.z * growth.sqrt())
    :keeping_width => vec3(size.x, height, size.z * growth)
    :keeping_length => vec3(size.x * growth, height, size.z)
  })
}

pub fn Clay.stretch(edit self, form: FormId, length: F64) -> FormId {
  size = @size(form)
  shrink = (size.z / length).sqrt()
  @resize(form, vec3(size.x * shrink, size.y * shrink, length))
}

fn Clay.resize(edit self, form: FormId, size: Vector) -> FormId {
  @add(Form { size, source: :resized(form) })
}

// Runs the steps backward from a point of a piece to the lump where its clay started.
pub fn Clay.trace(self, piece: FormId, start: Vector) -> Origin {
  var form = piece, point = start
  loop {
    match @forms[form].source {
      :lump(color) => return Origin { lump: form, color, point }
      :resized(before) => form = before
      :joined(axis, parts) => {
        part = part_at(parts, axis.of(point))
        form = part.form
        point = axis.replaced(point, part.span.inward(axis.of(point)))
      }
      :cut_from(whole, axis, span) => {
        form = whole
        point = axis.replaced(point, span.outward(axis.of(point)))
      }
    }
  }
}

// The last part also takes whatever rounding has left beyond its end.
fn part_at(parts: [Part], position: F64) -> Part {
  parts[parts[..parts.size - 1].partition_point(part => part.span.high <= position)]
}

fn Span.middle(self) -> F64 { (@low + @high) / 2.0 }
fn Span.half_extent(self) -> F64 { (@high - @low) / 2.0 }

// Halving and stacking doubles a coordinate, so 53 rounds of it would shift every bit out of a
// float, and well-kneaded clay would all trace to one lump. This factor refills the low bits, and
// keeps rounding from pushing a point out of its part.
const just_under_one = 0.999_999_999_997

// From a position in the whole piece to one in the span's own coordinates.
fn Span.inward(self, position: F64) -> F64 {
  (position - @middle()) / @half_extent() * just_under_one
}

// From the span's own coordinates to a position in the whole piece.
fn Span.outward(self, position: F64) -> F64 { @middle() + position * @half_extent() }
