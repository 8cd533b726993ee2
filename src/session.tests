// A model that carries one speck of clay forward through a recipe, in millimeters. It's written
// from README.md's words, and shares no geometry with the program, which has to trace the speck
// back.
import math { pi }
import vectors { vec3 }
import ./recipe

// Both lists go width, height, length. The speck is measured from the piece's middle.
data Model { is_log: Bool, size: [F64; 3], speck: [F64; 3] }

type Way = width | height | length
type Amount = Int where 1 <= it <= 9

type Move =
  | add_slab(Way, thickness: Amount, goes_first: Bool)
  | trim(Way, tenths: Amount)
  | flatten(Amount)
  | stretch(Amount)
  | roll
  | twist(Amount)
  | turn(Way)
  | square
  | round

type Moves = List<Move> where it.size <= 7

fn Model.volume(self) -> F64 {
  @size[0] * @size[1] * @size[2] * if @is_log { pi / 4.0 } else { 1.0 }
}

fn Model.press(edit self, size: [F64; 3]) {
  for i in 0..3 { @speck[i] *= size[i] / @size[i] }
  @size = size
}

fn Model.become(edit self, is_log: Bool, x: F64, y: F64) {
  area = @volume() / @size[2]
  side = if is_log { (4.0 * area / pi).sqrt() } else { area.sqrt() }
  self = Model {
    is_log,
    size: [side, side, @size[2]],
    speck: [x * side / 2.0, y * side / 2.0, @speck[2]],
  }
}

// Each frame around the middle becomes a ring, along which the clay is evenly spaced.
fn Model.round(edit self) {
  if @is_log { return }
  (x, y) = (2.0 * @speck[0] / @size[0], 2.0 * @speck[1] / @size[1])
  ring = max(x.abs(), y.abs())
  walked = if x == ring {
    y
  } else if y == ring {
    2.0 * ring - x
  } else if x == -ring {
    4.0 * ring - y
  } else {
    6.0 * ring + x
  }

  angle = 2.0 * pi * walked / (8.0 * ring)
  @become(true, ring * angle.cos(), ring * angle.sin())
}

fn Model.knock_square(edit self) {
  if not @is_log { return }
  ring = 2.0 * @speck[0].hypot(@speck[1]) / @size[0]
  eighths = (@speck[1].atan2(@speck[0]) * 4.0 / pi + 1.0).floor_mod(8.0)
  side = (eighths / 2.0).floor()
  var x = ring, y = ring * (eighths - 2.0 * side - 1.0)
  for _ in 0..side.to_int_clamped(0, 3) { (x, y) = (-y, x) }
  @become(false, x, y)
}

// Lays the sheet into the log a sliver at a time, from its outer end underneath, until the speck's
// sliver is reached.
fn Model.roll(edit self) {
  @knock_square()
  sheet = @size[1]
  radius = (@size[0] * sheet / pi).sqrt()
  sliver = 0.002
  var area_to_lay = (@size[0] / 2.0 - @speck[0]) * sheet, angle = 0.0
  loop {
    (inner, outer) = faces(radius, sheet, angle + sliver / 2.0)
    area = (outer * outer - inner * inner) * sliver / 2.0
    angle += sliver * min(area_to_lay / area, 1.0)
    area_to_lay -= area
    if area_to_lay <= 0.0 { break }
  }

  (inner, outer) = faces(radius, sheet, angle)
  below_top = 0.5 - @speck[1] / sheet
  distance = (inner * inner + below_top * (outer * outer - inner * inner)).sqrt() / radius
  @become(true, -distance * angle.sin(), -distance * angle.cos())
}

// How far the sheet's two faces are from the core, this many radians in from its outer end.
fn faces(radius: F64, sheet: F64, angle: F64) -> (F64, F64) {
  inner = radius - sheet * angle / (2.0 * pi)
  (max(inner, 0.0), min(inner + sheet, radius))
}

fn Model.twist(edit self, degrees: F64) {
  (was_log, size) = (@is_log, @size)
  @round()
  bearing = @speck[0].atan2(@speck[1]) + degrees.to_radians() * (@speck[2] / size[2] + 0.5)
  distance = @speck[0].hypot(@speck[1])
  @speck = [distance * bearing.sin(), distance * bearing.cos(), @speck[2]]
  if not was_log {
    @knock_square()
    @press(size)
  }
}

fn Model.turn(edit self, way: Way) {
  if way != :length { @knock_square() }
  [w, h, l] = @size
  [x, y, z] = @speck
  match way {
    :length => (@size, @speck) = ([h, w, l], [y, -x, z])  // The top goes to the right.
    :width => (@size, @speck) = ([w, l, h], [x, -z, y])   // The top goes to the back.
    :height => (@size, @speck) = ([l, h, w], [z, y, -x])  // The back goes to the right.
  }
}

// Makes the move, and returns the recipe's line for it.
fn Model.make(edit self, move: Move, number: Int) -> Text {
  match move {
    :add_slab(way, thickness, goes_first) => {
      @knock_square()
      var slab = copy @size
      slab[Int(way)] = F64(thickness)
      @size[Int(way)] += F64(thickness)
      @speck[Int(way)] += F64(thickness) * if goes_first { 0.5 } else { -0.5 }
      names = if goes_first { "new it" } else { "it new" }
      "slab new blue {slab[0]} x {slab[2]} x {slab[1]}\njoin {names} as it by {way.name}"
    }
    :trim(way, tenths) => {
      if way != :length { @knock_square() }
      i = Int(way)
      knife = (F64(tenths) / 10.0 - 0.5) * @size[i]
      is_first = @speck[i] < knife
      (low, high) = if is_first { (-@size[i] / 2.0, knife) } else { (knife, @size[i] / 2.0) }
      (@size[i], @speck[i]) = (high - low, @speck[i] - (low + high) / 2.0)
      names = if is_first { "it scrap{number}" } else { "scrap{number} it" }
      "cut it into {names} by {way.name} at {tenths * 10}%"
    }
    :flatten(height) => {
      @knock_square()
      @press([@size[0] * @size[1] / F64(height), F64(height), @size[2]])
      "flatten it to {height} keeping length"
    }
    :stretch(tens) => {
      length = 10.0 * F64(tens)
      shrink = (@size[2] / length).sqrt()
      @press([@size[0] * shrink, @size[1] * shrink, length])
      "stretch it to {length}"
    }
    :roll => {
      @roll()
      "roll it"
    }
    :twist(amount) => {
      @twist(F64(amount * 100 - 450))
      "twist it {amount * 100 - 450}"
    }
    :turn(way) => {
      @turn(way)
      "turn it 90 about {way.name}"
    }
    :square => {
      @knock_square()
      @become(false, 2.0 * @speck[0] / @size[0], 2.0 * @speck[1] / @size[1])
      "square it"
    }
    :round => {
      @round()
      "round it"
    }
  }
}

fn expect_round_trip(moves: [Move], place: (Amount, Amount, Amount)) {
  start = vec3(F64(place.0) - 5.13, F64(place.1) - 4.79, F64(place.2) - 5.07).scale(0.2)
  speck = [start.x * 40.0, start.y * 4.0, start.z * 25.0]
  var model = Model { is_log: false, size: [80.0, 8.0, 50.0], speck }
  var text = "color white white\ncolor blue blue\nslab it white 80 x 50 x 8\n"
  for number, move in moves { text.add("{model.make(move, number)}\n") }

  session = follow(recipe.parse(text))
  piece = session.studio.bench.look_at("it")
  shape = session.studio.clay.shape(piece.form)
  size = vec3(model.size[0], model.size[1], model.size[2])
  expect (shape.outline == :log) == model.is_log
  expect (shape.size - size).length() < 1e-6

  point = vec3(model.speck[0], model.speck[1], model.speck[2]).over(size).scale(2.0)
  origin = session.studio.clay.trace(piece.form, point)
  expect origin.lump == session.outcomes[0].pieces[0].form and origin.color == 0
  expect (origin.point - start).length() < 1e-3

  // Whatever was done, the bench holds as much clay as the slabs did.
  slabs = session.outcomes.filter(outcome => outcome.step.inputs.is_empty())
  supplied = slabs.sum(slab => session.studio.clay.shape(slab.pieces[0].form).volume())
  left = session.studio.bench.pieces.values()
  expect (left.sum(part => session.studio.clay.shape(part.form).volume()) / supplied).is_near(
    1.0,
    1e-9,
  )
}

test "a speck that's carried forward is traced back to where it began" (
  moves: Moves,
  place: (Amount, Amount, Amount),
) {
  expect_round_trip(moves, place)
}

test "so is one that goes through every kind of step" {
  moves: List<Move> = [
    :add_slab(:height, 3, true),
    :flatten(4),
    :roll,
    :twist(9),
    :trim(:length, 4),
    :turn(:width),
    :add_slab(:width, 5, false),
    :twist(2),
    :round,
    :stretch(9),
    :trim(:height, 6),
    :square,
    :turn(:height),
    :turn(:length),
  ]

  expect_round_trip(moves, (each(1, 6), each(2, 9), each(3, 8)))
}
