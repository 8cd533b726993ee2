import vectors { vec3 }
import ./recipe
import ./specks { Amount, Keeping, Model, Move, Moves, Other, Sheet, Way }

fn refused_line(text: Str) -> Int? {
  _ = follow(recipe.parse(text)) catch mistake { return mistake.line }
  none
}

fn expect_round_trip(moves: [Move], place: (Amount, Amount, Amount)) {
  start = vec3(F64(place.0) - 5.13, F64(place.1) - 4.79, F64(place.2) - 5.07).scale(0.2)
  speck = [start.x * 40.0, start.y * 4.0, start.z * 25.0]
  var model = Model { is_log: false, size: [80.0, 8.0, 50.0], speck }
  var text = "color white white\ncolor blue blue\nslab it white 80 x 50 x 8\n"
  for number, move in moves {
    text.add("{model.make(move, number)}\n")
    if not model.is_allowed() {
      expect refused_line(text) == text.count("\n")
      return
    }
  }

  session = follow(recipe.parse(text))
  piece = session.studio.bench.look_at("it")
  shape = session.studio.clay.shape(piece.form)
  size = vec3(model.size[0], model.size[1], model.size[2])
  expect (shape.outline == :log) == model.is_log
  expect (shape.size - size).length() < 1e-6

  point = vec3(model.speck[0], model.speck[1], model.speck[2]).over(size).scale(2.0)
  origin = session.studio.clay.trace(piece.form, point)
  expect origin.lump == session.outcomes[0].pieces[0].form and origin.color == 0
  expect (origin.point - start).length() < 1e-3

  // Whatever was done, the bench holds as much clay as the slabs did.
  slabs = session.outcomes.filter(outcome => outcome.step.inputs.is_empty())
  supplied = slabs.sum(slab => session.studio.clay.shape(slab.pieces[0].form).volume())
  left = session.studio.bench.pieces.values()
  expect (left.sum(part => session.studio.clay.shape(part.form).volume()) / supplied).is_near(
    1.0,
    1e-9,
  )
}

test "a speck that's carried forward is traced back to where it began" (
  moves: Moves,
  place: (Amount, Amount, Amount),
) {
  expect_round_trip(moves, place)
}

test "a speck is traced back through every kind of step" {
  moves: List<Move> = [
    :add_slab(:height, 3, true),
    :flatten(4, :length),
    :roll,
    :twist(9),
    :cut_once(:length, 4),
    :turn(:width, 1),
    :add_slab(:width, 5, false),
    :twist(2),
    :round,
    :stretch(9),
    :trim(:length, 3),
    :trim_a_hair(:width, 1),
    :cut_once(:height, 6),
    :square,
    :turn(:height, 1),
    :turn(:length, 1),
  ]

  expect_round_trip(moves, (each(1, 6), each(2, 9), each(3, 8)))
}

test "a speck in a block or a log is traced back through each join, cut, flattening and turn" {
  log = Other { is_log: true, sides: (2, 3, 4) }
  block = Other { is_log: false, sides: (7, 1, 2) }
  way = each(Way.all)
  move = each(
    Move.join(way, [log, log], 1),
    Move.join(way, [block, log], 2),
    Move.join(way, [log, block, block], 4),
    Move.cut_evenly(way, 4),
    Move.cut_twice(way, 3, 2),
    Move.flatten(3, Keeping.all[Int(way)]),
    Move.turn(way, 2),
    Move.turn(way, 3),
  )

  expect_round_trip([each(Move.flip, Move.roll), move], each((1, 2, 8), (6, 9, 3)))
}

test "a speck in a block or a log is traced back through a trim, with a knife or without" {
  way = each(Way.all)
  move = each(Move.trim(way, 6), Move.trim_a_hair(way, 1), Move.trim_a_hair(way, 9))
  expect_round_trip([each(Move.flip, Move.roll), move], each((1, 2, 8), (6, 9, 3)))
}

test "a speck is traced back from any sheet that's tiled from a block or a log" (
  sheet: Sheet,
  is_log: Bool,
  place: (Amount, Amount, Amount),
) {
  expect_round_trip([if is_log { Move.roll } else { Move.flip }, :tile(sheet)], place)
}

test "a part can be cut down to a micron, and no further" {
  to_a_micron = [Move.cut_evenly(:height, 7)] + List.filled(3, Move.cut_evenly(:height, 9))
  expect_round_trip(to_a_micron, (1, 1, 1))
  expect_round_trip(to_a_micron + [Move.cut_once(:height, 5)], (1, 1, 1))
}

// Has a line for each slab, after the color's, and then one that joins them all.
fn row_of_slabs(count: Size, size: Str, way: Way) -> Text {
  names = List.filled_by(count, at => "s{at}")
  slabs = names.map(name => "slab {name} white {size}\n")
  "color white white\n{slabs.join("")}join {names.join(" ")} as it by {way.name}"
}

test "a stack that's too tall is a mistake, even if it's too heavy to weigh" {
  expect refused_line(row_of_slabs(38_000, "100000 x 100000 x 100000", :height)) == 38_002
}

test "a row of any slabs is refused on its line just when it's over 100 m" {
  (way, count) = (each(Way.all), each(2, 3, 40_000))
  depth = each(0.001, 50_000.0, 100_000.0)
  var size = [100_000.0; 3]
  size[Int(way)] = depth
  expect refused_line(row_of_slabs(count, "{size[0]} x {size[2]} x {size[1]}", way))
    == if F64(count) * depth > 100_000.0 { count + 2 } else { none }
}

fn complaint(text: Str) -> Text {
  _ = follow(recipe.parse("color white white\n{text}")) catch mistake { return mistake.message }
  "none"
}

test "a slice at 66.7 mm isn't told to be inside 66.7 mm" {
  expect complaint("slab it white 9 x 200 x 9\ncut it into a b c\nslice a at 66.7")
    == "the slice has to be inside the length of 66.6 mm"
}

type Hundredths = Int where 10 <= it <= 9999

test "a place that's inside the length which a refusal names is accepted" (length: Hundredths) {
  start = "slab it white 9 x {F64(length) / 100.0} x 9\n{each("slice it", "cut it into a b")} at"
  [named] = complaint("{start} 100").words().filter_map(word => word.to_float())
    else panic("it names one length")
  expect complaint("{start} {named - 0.002}") == "none"
  expect complaint("{start} {named + 0.1}") != "none"
}
