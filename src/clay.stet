// The shape of every piece that has been on the bench, and how it came from earlier ones.
//
// No picture of a piece's inside is kept. `trace` runs the steps backward for one point instead, so
// a pattern stays sharp however often it's worked. Points are in a piece's own coordinates, which
// run from -1 to 1 between each pair of opposite faces. Flattening and stretching therefore change
// a piece's size and leave its points alone.
import math { pi }
import vectors { vec3 }
import ./cells { Cell, Ply }
import ./evenness { Evenness }
import ./space { Axis, Vector }
import ./warps { Warp }
import ./weights { ColorId }

pub type FormId = index of Clay.forms

pub type Clay { forms: List<Form> = [] }
  claim every method { @keeps_forms_of(old self) }

// Every form that the earlier clay had still has its id, its shape and its source.
pub spec fn Clay.keeps_forms_of(self, earlier: Clay) -> Bool {
  earlier.forms.size <= @forms.size
    and every at in 0..earlier.forms.size { identical(@forms[at], earlier.forms[at]) }
}

// The form measures just this size along the axis. It was made from the earlier one, which may have
// been knocked square, by pressing it or by cutting as much from one end as from the other. None of
// those moves the point at the middle.
pub spec fn Clay.is_trimmed(self, form: FormId, earlier: FormId, axis: Axis, size: F64) -> Bool {
  if Int(form) >= @forms.size or not identical(axis.of(@size(form)), size) { return false }
  before = match @forms[form].source {
    :resized(whole) => whole
    :cut_from(whole, along, span) if along == axis and identical(span.low, -span.high) => whole
    else => return false
  }

  if before == earlier { return true }
  Int(before) < @forms.size and @forms[before].source is :warped(log, :squared) and log == earlier
}

// A log is round, lies along the length, and has its diameter as its width and its height.
pub type Outline = block | log

// A point on the surface is inside, even if rounding has moved it a little.
pub fn Outline.contains(self, point: Vector) -> Bool {
  reach = match self {
    :block => point.max_abs_component()
    :log => max(point.xy().length(), point.z.abs())
  }

  reach <= 1.0 + 1e-12
}

// Sizes are in millimeters.
pub data Shape { outline: Outline, size: Vector }

pub fn Shape.volume(self) -> F64 {
  box = @size.x * @size.y * @size.z
  match @outline {
    :block => box
    :log => box * pi / 4.0
  }
}

// The shape with the same volume and length whose width equals its height.
fn Shape.evened(self, outline: Outline) -> Shape {
  side = (@volume() / Shape { outline, size: vec3(1.0, 1.0, @size.z) }.volume()).sqrt()
  Shape { outline, size: vec3(side, side, @size.z) }
}

// Its size once it's brought to this extent along the axis, with both other sides giving evenly.
pub fn Shape.drawn_to(self, extent: F64, axis: Axis) -> Vector {
  shrink = (axis.of(@size) / extent).sqrt()
  axis.replaced(@size.scale(shrink), extent)
}

type Form { shape: Shape, source: Source, evenness: Evenness }

type Source =
  | lump(ColorId)
  | resized(FormId)
  | warped(FormId, Warp)
  | joined(Axis, List<Part>, is_rejoined: Bool)  // true if `rejoin` made it
  | cut_from(FormId, Axis, Span)

// A stretch of one axis of a piece, in that piece's coordinates.
pub data Span { low: F64, high: F64 }
data Part { form: FormId, span: Span }

// Where a point's clay started.
pub data Origin { lump: FormId, color: ColorId, point: Vector }

pub fn Clay.new() -> Clay { Clay {} }

pub fn Clay.shape(self, form: FormId) -> Shape { @forms[form].shape }
pub fn Clay.size(self, form: FormId) -> Vector { @shape(form).size }

// Whether every cross-section along the axis is known to have the same mix of colors.
pub fn Clay.has_same_mix(self, form: FormId, axis: Axis) -> Bool {
  @forms[form].evenness.has_same_mix(axis)
}

fn Clay.add(edit self, shape: Shape, take source: Source) -> FormId {
  evenness = match source {
    :lump(_) => Evenness.of_slab()
    :resized(before) => @forms[before].evenness
    :warped(before, warp) => @forms[before].evenness.after_warp(warp)
    :joined(axis, parts, false) =>
      Evenness.of_row(parts.map(part => @forms[part.form].evenness), axis)
    :joined(_, parts, true) => @forms[parts[0].form].evenness
    :cut_from(whole, axis, _) => @forms[whole].evenness.after_cut(axis)
  }

  @forms.push(Form { shape, source, evenness })
  FormId.at(@forms, @forms.size - 1)
}

pub fn Clay.slab(edit self, color: ColorId, size: Vector) -> FormId {
  @add(Shape { outline: :block, size }, :lump(color))
}

// Puts the pieces in a row along the axis. Each is pressed to fit the first one's face.
pub fn Clay.join(edit self, pieces: [FormId], axis: Axis) -> FormId {
  require not pieces.is_empty()

  stays_round = axis == :length and pieces.all(piece => @shape(piece).outline == :log)
  var parts = List<FormId>()
  for piece in pieces {
    parts.push(if stays_round { piece } else { @as_block(piece) })
  }

  (shape, placed) = @row_of(parts, axis)
  @add(shape, :joined(axis, placed, is_rejoined: false))
}

// Joins two parts that were cut from one piece along the axis. A join forgets that a mix is even,
// but these have the same one wherever their piece did.
pub fn Clay.rejoin(edit self, near: FormId, far: FormId, axis: Axis) -> FormId {
  require @whole_of(near, axis) is some(whole) and @whole_of(far, axis) == whole

  (shape, placed) = @row_of([near, far], axis)
  @add(shape, :joined(axis, placed, is_rejoined: true))
}

// The piece that a part was cut from, if that was along the axis.
fn Clay.whole_of(self, part: FormId, axis: Axis) -> FormId? {
  if @forms[part].source is :cut_from(whole, along, _) and along == axis { whole } else { none }
}

// The shape of a row of these parts, and where each lies in it.
fn Clay.row_of(self, parts: [FormId], axis: Axis) -> (Shape, List<Part>) {
  first = @shape(parts[0])
  depths = parts.map(part => axis.of(first.size) * @shape(part).volume() / first.volume())
  total_depth = depths.sum()

  var placed = List<Part>(), low = -1.0
  for at, form in parts {
    high = low + 2.0 * depths[at] / total_depth
    placed.push(Part { form, span: Span { low, high } })
    low = high
  }

  (Shape { ..first, size: axis.replaced(first.size, total_depth) }, placed)
}

// The piece as the knife meets it. A log is cut in the round only if that shortens it.
pub fn Clay.ready_to_cut(edit self, piece: FormId, axis: Axis) -> FormId {
  if axis == :length { piece } else { @as_block(piece) }
}

// The part between two cuts, whose places are fractions of the axis.
pub fn Clay.portion(edit self, piece: FormId, axis: Axis, from: F64, to: F64) -> FormId {
  span = Span { low: 2.0 * from - 1.0, high: 2.0 * to - 1.0 }
  @cut_out(piece, axis, span, axis.of(@size(piece)) * (to - from))
}

// The part within the span, which measures `extent` along the axis.
pub fn Clay.cut_out(edit self, piece: FormId, axis: Axis, span: Span, extent: F64) -> FormId {
  require axis == :length or @shape(piece).outline == :block  // `ready_to_cut` sees to this.

  whole = @shape(piece)
  @add(Shape { ..whole, size: axis.replaced(whole.size, extent) }, :cut_from(piece, axis, span))
}

// Gives the piece another size, which has to hold the same clay. Its pattern goes with it.
pub fn Clay.resize(edit self, piece: FormId, size: Vector) -> FormId {
  @add(Shape { ..@shape(piece), size }, :resized(piece))
}

// The directions in which flattened clay may spread.
pub type Spread = both_ways | keeping_width | keeping_length

pub fn Clay.flatten(edit self, piece: FormId, height: F64, spread: Spread) -> FormId {
  block = @as_block(piece)
  size = @size(block)
  footprint = @shape(block).volume() / height
  width = match spread {
    :both_ways => (footprint * size.x / size.z).sqrt()
    :keeping_width => size.x
    :keeping_length => footprint / size.z
  }

  @resize(block, vec3(width, height, footprint / width))
}

pub fn Clay.stretch(edit self, piece: FormId, length: F64) -> FormId {
  @resize(piece, @shape(piece).drawn_to(length, :length))
}

pub fn Clay.square(edit self, piece: FormId) -> FormId {
  shape = @shape(piece)
  @add(shape.evened(:block), match shape.outline {
    :block => :resized(piece)
    :log => :warped(piece, :squared)
  })
}

pub fn Clay.round(edit self, piece: FormId) -> FormId {
  shape = @shape(piece)
  if shape.outline == :log { piece } else { @add(shape.evened(:log), :warped(piece, :rounded)) }
}

// A log is knocked square before any step that needs flat sides.
pub fn Clay.as_block(edit self, piece: FormId) -> FormId {
  if @shape(piece).outline == :block { piece } else { @square(piece) }
}

pub fn Clay.roll_up(edit self, piece: FormId) -> FormId {
  sheet = @as_block(piece)
  log = @shape(sheet).evened(:log)
  @add(log, :warped(sheet, :rolled(log.size.x / 2.0 / @size(sheet).y)))
}

// A block is twisted as a log, and then paddled back to the shape that it had.
pub fn Clay.twist(edit self, piece: FormId, degrees: F64) -> FormId {
  shape = @shape(piece)
  log = @round(piece)
  twisted = @add(@shape(log), :warped(log, :twisted(degrees.to_radians())))
  if shape.outline == :log { twisted } else { @add(shape, :warped(twisted, :squared)) }
}

pub type Quarters = Int where 0 <= it < 4

// Turns the piece clockwise, for someone who looks along the axis.
pub fn Clay.turn(edit self, piece: FormId, axis: Axis, quarters: Quarters) -> FormId {
  keeps_its_length = axis == :length or quarters % 2 == 0
  var form = if keeps_its_length { piece } else { @as_block(piece) }
  (right, up) = axis.right_and_up()
  for _ in 0..quarters {
    shape = @shape(form)
    size = up.replaced(right.replaced(shape.size, up.of(shape.size)), right.of(shape.size))
    form = @add(Shape { ..shape, size }, :warped(form, :quarter_turned(axis)))
  }

  form
}

// Runs the steps backward from a point of a piece to the lump where its clay started.
pub fn Clay.trace(self, piece: FormId, start: Vector) -> Origin {
  var form = piece, point = start
  loop {
    match @forms[form].source {
      :lump(color) => return Origin { lump: form, color, point }
      :resized(before) => form = before
      :warped(before, warp) => {
        form = before
        point = warp.undo(point)
      }
      :joined(axis, parts, _) => {
        part = part_at(parts, axis.of(point))
        form = part.form
        point = axis.replaced(point, part.span.inward(axis.of(point)))
      }
      :cut_from(whole, axis, span) => {
        form = whole
        point = axis.replaced(point, span.clear_of_knives(span.outward(axis.of(point))))
      }
    }
  }
}

// Runs the steps backward as `trace` does, and lists the plies that the point lies in.
pub fn Clay.plies_at(self, piece: FormId, start: Vector) -> List<Ply> {
  var form = piece, point = start, cell = Cell.whole_piece(@size(piece)), plies = List<Ply>()
  loop {
    match @forms[form].source {
      :lump(_) => return plies + cell.plies(point)
      :resized(before) => form = before
      :warped(before, warp) => {
        plies.append(cell.undo(warp, point))
        form = before
        point = warp.undo(point)
      }
      :joined(axis, parts, _) => {
        part = part_at(parts, axis.of(point))
        cell.remap(axis, position => part.span.inward(position))
        form = part.form
        point = axis.replaced(point, part.span.inward(axis.of(point)))
      }
      :cut_from(whole, axis, span) => {
        cell.remap(axis, position => span.outward(position))
        form = whole
        point = axis.replaced(point, span.clear_of_knives(span.outward(axis.of(point))))
      }
    }
  }
}

// The last part also takes whatever rounding has left beyond its end.
fn part_at(parts: [Part], position: F64) -> Part {
  parts[parts[..parts.size - 1].partition_point(part => part.span.high <= position)]
}

fn Span.middle(self) -> F64 { (@low + @high) / 2.0 }
fn Span.half_extent(self) -> F64 { (@high - @low) / 2.0 }

// Halving and stacking doubles a coordinate, so 53 rounds of it would shift every bit out of a
// float, and well-kneaded clay would all trace to one lump. This factor refills the low bits, and
// keeps rounding from pushing a point out of its part.
const just_under_one = 0.999_999_999_997

// From a position in the whole piece to one in the span's own coordinates.
fn Span.inward(self, position: F64) -> F64 {
  (position - @middle()) / @half_extent() * just_under_one
}

// A knife may run along a seam, so a cut face is traced from this far inside its own part. It's
// more than rounding moves a point, and less than half of the thinnest part, which spans 2e-8.
const knife_clearance = 5e-9

// From the span's own coordinates to a position in the whole piece.
fn Span.outward(self, position: F64) -> F64 { @middle() + position * @half_extent() }

fn Span.clear_of_knives(self, position: F64) -> F64 {
  position.clamp(@low + knife_clearance, @high - knife_clearance)
}
