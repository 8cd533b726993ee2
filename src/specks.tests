// A model that carries one speck of clay forward through a recipe, in millimeters. It's written
// from README.md's words, and shares no geometry with the program, which has to trace the speck
// back.
import math { pi }

// Both lists go width, height, length. The speck is measured from the piece's middle.
pub data Model {
  is_log: Bool,
  size: [F64; 3],
  speck: [F64; 3],
  thinnest_part: F64 = 1.0,
  widest_part: F64 = 1.0,
}

pub type Way = width | height | length
pub type Amount = Int where 1 <= it <= 9

pub type Keeping = neither | width | length

// Another piece for a join, which is rounded first if it's a log. Its sides are in centimeters.
pub data Other { is_log: Bool, sides: (Amount, Amount, Amount) }
pub type Others = List<Other> where 1 <= it.size <= 3

// Nine of each is enough for odd and even columns and rows, at the edges and between them. If
// there's a number of tenths, the slices take that much of the length and leave a rest.
pub data Sheet { columns: Amount, rows: Amount, tenths: Amount?, pattern: Pattern }
pub type Pattern = plain | mirrored | woven | staggered

pub type Move =
  | add_slab(Way, thickness: Amount, goes_first: Bool)
  | join(Way, Others, place_in_row: Amount)
  | cut_once(Way, tenths: Amount)
  | cut_evenly(Way, knives: Amount)
  | cut_twice(Way, first: Amount, second: Amount)
  | trim(Way, tenths: Amount)
  | trim_a_hair(Way, Amount)
  | tile(Sheet)
  | flatten(Amount, Keeping)
  | stretch(Amount)
  | roll
  | twist(Amount)
  | turn(Way, quarters: Amount)
  | flip
  | square
  | round

pub type Moves = List<Move> where it.size <= 7

fn Model.volume(self) -> F64 {
  @size[0] * @size[1] * @size[2] * if @is_log { pi / 4.0 } else { 1.0 }
}

// Whether every side so far is within NOTES.md's limits, give or take rounding.
pub fn Model.is_allowed(self) -> Bool {
  [@size[0], @size[1], @size[2], @thinnest_part, @widest_part].all(
    side => 0.000_999_999_9 < side < 100_000.01
  )
}

// Notes a side of a piece that the speck may not be in.
fn Model.note_part(edit self, side: F64) {
  (@thinnest_part, @widest_part) = (min(@thinnest_part, side), max(@widest_part, side))
}

fn Model.press(edit self, size: [F64; 3]) {
  for i in 0..3 { @speck[i] *= size[i] / @size[i] }
  @size = size
}

fn Model.become(edit self, is_log: Bool, x: F64, y: F64) {
  area = @volume() / @size[2]
  side = if is_log { (4.0 * area / pi).sqrt() } else { area.sqrt() }
  self = Model {
    ..self,
    is_log,
    size: [side, side, @size[2]],
    speck: [x * side / 2.0, y * side / 2.0, @speck[2]],
  }
}

// Each frame around the middle becomes a ring, along which the clay is evenly spaced.
fn Model.round(edit self) {
  if @is_log { return }
  (x, y) = (2.0 * @speck[0] / @size[0], 2.0 * @speck[1] / @size[1])
  ring = max(x.abs(), y.abs())
  walked = if x == ring {
    y
  } else if y == ring {
    2.0 * ring - x
  } else if x == -ring {
    4.0 * ring - y
  } else {
    6.0 * ring + x
  }

  angle = 2.0 * pi * walked / (8.0 * ring)
  @become(true, ring * angle.cos(), ring * angle.sin())
}

fn Model.knock_square(edit self) {
  if not @is_log { return }
  ring = 2.0 * @speck[0].hypot(@speck[1]) / @size[0]
  eighths = (@speck[1].atan2(@speck[0]) * 4.0 / pi + 1.0).floor_mod(8.0)
  side = (eighths / 2.0).floor()
  var x = ring, y = ring * (eighths - 2.0 * side - 1.0)
  for _ in 0..side.to_int_clamped(0, 3) { (x, y) = (-y, x) }
  @become(false, x, y)
}

// Lays the sheet into the log a sliver at a time, from its outer end underneath, until the speck's
// sliver is reached.
fn Model.roll(edit self) {
  @knock_square()
  sheet = @size[1]
  radius = (@size[0] * sheet / pi).sqrt()
  sliver = 0.002
  var area_to_lay = (@size[0] / 2.0 - @speck[0]) * sheet, angle = 0.0
  loop {
    (inner, outer) = faces(radius, sheet, angle + sliver / 2.0)
    area = (outer * outer - inner * inner) * sliver / 2.0
    angle += sliver * min(area_to_lay / area, 1.0)
    area_to_lay -= area
    if area_to_lay <= 0.0 { break }
  }

  (inner, outer) = faces(radius, sheet, angle)
  below_top = 0.5 - @speck[1] / sheet
  distance = (inner * inner + below_top * (outer * outer - inner * inner)).sqrt() / radius
  @become(true, -distance * angle.sin(), -distance * angle.cos())
}

// How far the sheet's two faces are from the core, this many radians in from its outer end.
fn faces(radius: F64, sheet: F64, angle: F64) -> (F64, F64) {
  inner = radius - sheet * angle / (2.0 * pi)
  (max(inner, 0.0), min(inner + sheet, radius))
}

fn Model.twist(edit self, degrees: F64) {
  (was_log, size) = (@is_log, @size)
  @round()
  bearing = @speck[0].atan2(@speck[1]) + degrees.to_radians() * (@speck[2] / size[2] + 0.5)
  distance = @speck[0].hypot(@speck[1])
  @speck = [distance * bearing.sin(), distance * bearing.cos(), @speck[2]]
  if not was_log {
    @knock_square()
    @press(size)
  }
}

fn Model.turn(edit self, way: Way, quarters: Int) {
  if way != :length and quarters % 2 == 1 { @knock_square() }
  for _ in 0..quarters { @quarter_turn(way) }
}

fn Model.quarter_turn(edit self, way: Way) {
  [w, h, l] = @size
  [x, y, z] = @speck
  match way {
    :length => (@size, @speck) = ([h, w, l], [y, -x, z])  // The top goes to the right.
    :width => (@size, @speck) = ([w, l, h], [x, -z, y])   // The top goes to the back.
    :height => (@size, @speck) = ([l, h, w], [z, y, -x])  // The back goes to the right.
  }
}

fn Model.flatten(edit self, height: F64, keeping: Keeping) {
  @knock_square()
  [width, was_high, length] = copy @size
  spread = was_high / height
  @press(match keeping {
    :neither => [width * spread.sqrt(), height, length * spread.sqrt()]
    :width => [width, height, length * spread]
    :length => [width * spread, height, length]
  })
}

// Puts this piece at a place in a row of others, and presses them all to fit the first.
fn Model.join(edit self, way: Way, others: [Model], place: Int) {
  i = Int(way)
  var row = copy others
  row.insert(place, self)
  if way != :length or row.any(piece => not piece.is_log) {
    for edit piece in row { piece.knock_square() }
  }

  first = copy row[0]
  face = first.volume() / first.size[i]
  for edit piece in row {
    var size = copy first.size
    size[i] = piece.volume() / face
    piece.press(size)
  }

  depths = row.map(piece => piece.size[i])
  self = row[place]
  @speck[i] += (depths[..place].sum() - depths[place + 1..].sum()) / 2.0
  @size[i] = depths.sum()
}

// Keeps the part that has the speck, and returns the start of the recipe's line. The knives are at
// these shares of the way across.
fn Model.cut(edit self, way: Way, knives: [F64], number: Int) -> Text {
  i = Int(way)
  edges = ([0.0] + knives + [1.0]).map(share => (share - 0.5) * @size[i])
  for at in 1..edges.size {
    @thinnest_part = min(@thinnest_part, edges[at] - edges[at - 1])
  }

  kept = edges.count(edge => edge <= @speck[i]) - 1
  (low, high) = (edges[kept], edges[kept + 1])
  (@size[i], @speck[i]) = (high - low, @speck[i] - (low + high) / 2.0)
  names =
    List.filled_by(knives.size + 1, at => if at == kept { "it" } else { "scrap{number}-{at}" })
  "cut it into {names.join(" ")} by {way.name}"
}

// The speck has to be in the middle that's kept. Returns the recipe's line.
fn Model.trim(edit self, way: Way, size: F64, scrap: Str) -> Text {
  i = Int(way)
  line = "trim it to {size} by {way.name}"
  over = @size[i] - size
  if over > 0.01 * size {
    @note_part(over)
    @size[i] = size
    return "{line} into {scrap}"
  }

  var pressed = copy @size
  if way == :height or @is_log {
    for edit side in pressed { side *= (@size[i] / size).sqrt() }
  } else {
    pressed[Int(Way.height)] *= @size[i] / size
  }

  pressed[i] = size
  @press(pressed)
  line
}

pub fn Pattern.word(self) -> Text {
  if self == :plain { "" } else { @name }
}

// Keeps the sheet or the rest, whichever has the speck, and returns the recipe's line.
fn Model.tile(edit self, sheet: Sheet, scrap: Str) -> Text {
  Sheet { columns, rows, tenths, pattern } = sheet
  var squared = copy self
  squared.knock_square()
  [width, height, length] = copy squared.size
  taken = length * F64(tenths else 10) / 10.0
  thickness = taken / F64(columns * rows)
  line = "tile it {columns} x {rows}{if tenths is none { "" } else { " thick {thickness}" }} {pattern.word()} into"
  sheet_size = [F64(columns) * width, thickness, F64(rows) * height]
  for side in sheet_size { @note_part(side) }
  if tenths is not none {
    for side in [@size[0], @size[1], length - taken] { @note_part(side) }
  }

  from_front = @speck[2] + length / 2.0
  if from_front > taken {
    (@size[2], @speck[2]) = (length - taken, @speck[2] - taken / 2.0)
    return "{line} {scrap} it"
  }

  @knock_square()
  number = (from_front / thickness).floor().to_int(0, columns * rows - 1) else panic("it's outside")
  (column, row) = (number % columns + 1, number / columns + 1)

  // These are from the middle of the slice, as it lies face up.
  var right = @speck[0], back = @speck[1], up = (F64(number) + 0.5) * thickness - from_front
  if pattern == :mirrored and column % 2 == 0 { (right, up) = (-right, -up) }
  if pattern == :mirrored and row % 2 == 0 { (back, up) = (-back, -up) }
  if pattern == :woven and (column + row) % 2 == 1 { (right, back) = (back, -right) }

  @size = sheet_size
  var from_left = (F64(column) - 0.5) * width + right
  if pattern == :staggered and row % 2 == 0 {
    from_left = (from_left + width / 2.0).floor_mod(@size[0])
  }

  @speck = [from_left - @size[0] / 2.0, up, (F64(row) - 0.5) * height + back - @size[2] / 2.0]
  if tenths is none { "{line} it" } else { "{line} it {scrap}" }
}

pub fn Model.face_knife(edit self, way: Way) {
  if way != :length { @knock_square() }
}

// Makes the move, and returns the recipe's line for it.
pub fn Model.make(edit self, move: Move, number: Int) -> Text {
  match move {
    :add_slab(way, thickness, goes_first) => {
      @knock_square()
      var slab = copy @size
      slab[Int(way)] = F64(thickness)
      @size[Int(way)] += F64(thickness)
      @speck[Int(way)] += F64(thickness) * if goes_first { 0.5 } else { -0.5 }
      names = if goes_first { "new it" } else { "it new" }
      "slab new blue {slab[0]} x {slab[2]} x {slab[1]}\njoin {names} as it by {way.name}"
    }
    :join(way, others, place_in_row) => {
      var lines = "", names = List<Text>(), pieces = List<Model>()
      for at, other in others {
        size = [10.0 * F64(other.sides.0), 10.0 * F64(other.sides.1), 10.0 * F64(other.sides.2)]
        var piece = Model { is_log: false, size, speck: [1.0; 3] }
        lines.add("slab new{at} blue {size[0]} x {size[2]} x {size[1]}\n")
        if other.is_log {
          piece.round()
          lines.add("round new{at}\n")
        }

        names.push("new{at}")
        pieces.push(piece)
      }

      place = place_in_row % (others.size + 1)
      names.insert(place, "it")
      @join(way, pieces, place)
      "{lines}join {names.join(" ")} as it by {way.name}"
    }
    :cut_once(way, tenths) => {
      @face_knife(way)
      "{@cut(way, [F64(tenths) / 10.0], number)} at {tenths * 10}%"
    }
    :cut_evenly(way, knives) => {
      @face_knife(way)
      @cut(way, List.filled_by(knives, at => F64(at + 1) / F64(knives + 1)), number)
    }
    :cut_twice(way, first, second) => {
      @face_knife(way)
      extent = @size[Int(way)]
      knives = [F64(first) / 20.0, F64(second + 10) / 20.0]
      "{@cut(way, knives, number)} at {knives[0] * extent} {knives[1] * extent}"
    }
    :trim(way, tenths) => {
      @face_knife(way)
      room = @size[Int(way)] - 2.0 * @speck[Int(way)].abs()
      @trim(way, @size[Int(way)] - room * F64(tenths) / 10.0, "scrap{number}")
    }
    :trim_a_hair(way, amount) => {
      @face_knife(way)
      @trim(way, @size[Int(way)] / (1.0 + 0.0024 * F64(amount - 5)), "scrap{number}")
    }
    :tile(sheet) => {
      if sheet.pattern != :woven { return @tile(sheet, "scrap{number}") }
      squaring = @make(:square, number)
      if @is_allowed() { "{squaring}\n{@tile(sheet, "scrap{number}")}" } else { squaring }
    }
    :flatten(height, keeping) => {
      @flatten(F64(height), keeping)
      "flatten it to {height}{if keeping == :neither { "" } else { " keeping {keeping.name}" }}"
    }
    :stretch(tens) => {
      length = 10.0 * F64(tens)
      shrink = (@size[2] / length).sqrt()
      @press([@size[0] * shrink, @size[1] * shrink, length])
      "stretch it to {length}"
    }
    :roll => {
      @roll()
      "roll it"
    }
    :twist(amount) => {
      @twist(F64(amount * 100 - 450))
      "twist it {amount * 100 - 450}"
    }
    :turn(way, quarters) => {
      @turn(way, quarters)
      "turn it {90 * quarters} about {way.name}"
    }
    :flip => {
      @speck = [-@speck[0], -@speck[1], @speck[2]]
      "flip it"
    }
    :square => {
      @knock_square()
      @become(false, 2.0 * @speck[0] / @size[0], 2.0 * @speck[1] / @size[1])
      "square it"
    }
    :round => {
      @round()
      "round it"
    }
  }
}
