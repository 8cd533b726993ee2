import math { pi }
import vectors { vec3 }
import ./recipe
import ./specks { Amount, Keeping, Model, Move, Moves, Other, Sheet, Way }

fn refused_line(text: Str) -> Int? {
  _ = follow(recipe.parse(text)) catch mistake { return mistake.line }
  none
}

fn expect_round_trip(moves: [Move], place: (Amount, Amount, Amount)) {
  start = vec3(F64(place.0) - 5.13, F64(place.1) - 4.79, F64(place.2) - 5.07).scale(0.2)
  speck = [start.x * 40.0, start.y * 4.0, start.z * 25.0]
  var model = Model { is_log: false, size: [80.0, 8.0, 50.0], speck }
  var text = "color white white\ncolor blue blue\nslab it white 80 x 50 x 8\n"
  for number, move in moves {
    text.add("{model.make(move, number)}\n")
    if not model.is_allowed() {
      expect refused_line(text) == text.count("\n")
      return
    }
  }

  session = follow(recipe.parse(text))
  piece = session.studio.bench.look_at("it")
  shape = session.studio.clay.shape(piece.form)
  size = vec3(model.size[0], model.size[1], model.size[2])
  expect (shape.outline == :log) == model.is_log
  expect (shape.size - size).length() < 1e-6

  point = vec3(model.speck[0], model.speck[1], model.speck[2]).over(size).scale(2.0)
  origin = session.studio.clay.trace(piece.form, point)
  expect origin.lump == session.outcomes[0].pieces[0].form and origin.color == 0
  expect (origin.point - start).length() < 1e-3

  // Whatever was done, the bench holds as much clay as the slabs did.
  slabs = session.outcomes.filter(outcome => outcome.step.inputs.is_empty())
  supplied = slabs.sum(slab => session.studio.clay.shape(slab.pieces[0].form).volume())
  left = session.studio.bench.pieces.values()
  expect (left.sum(part => session.studio.clay.shape(part.form).volume()) / supplied).is_near(
    1.0,
    1e-9,
  )
}

test "a speck that's carried forward is traced back to where it began" (
  moves: Moves,
  place: (Amount, Amount, Amount),
) {
  expect_round_trip(moves, place)
}

test "so is one that goes through every kind of step" {
  moves: List<Move> = [
    :add_slab(:height, 3, true),
    :flatten(4, :length),
    :roll,
    :twist(9),
    :cut_once(:length, 4),
    :turn(:width, 1),
    :add_slab(:width, 5, false),
    :twist(2),
    :round,
    :stretch(9),
    :trim(:length, 3),
    :trim_a_hair(:width, 1),
    :cut_once(:height, 6),
    :square,
    :turn(:height, 1),
    :turn(:length, 1),
  ]

  expect_round_trip(moves, (each(1, 6), each(2, 9), each(3, 8)))
}

test "so is one that's pressed to fit, cut in several and flattened each way, in a block or a log" {
  log = Other { is_log: true, sides: (2, 3, 4) }
  block = Other { is_log: false, sides: (7, 1, 2) }
  way = each(Way.all)
  move = each(
    Move.join(way, [log, log], 1),
    Move.join(way, [block, log], 2),
    Move.join(way, [log, block, block], 4),
    Move.cut_evenly(way, 4),
    Move.cut_twice(way, 3, 2),
    Move.flatten(3, Keeping.all[Int(way)]),
    Move.turn(way, 2),
    Move.turn(way, 3),
  )

  expect_round_trip([each(Move.flip, Move.roll), move], each((1, 2, 8), (6, 9, 3)))
}

test "so is one in a block or a log that's trimmed, with a knife or without" {
  way = each(Way.all)
  move = each(Move.trim(way, 6), Move.trim_a_hair(way, 1), Move.trim_a_hair(way, 9))
  expect_round_trip([each(Move.flip, Move.roll), move], each((1, 2, 8), (6, 9, 3)))
}

test "so is one in any sheet that's tiled from a block or a log" (
  sheet: Sheet,
  is_log: Bool,
  place: (Amount, Amount, Amount),
) {
  expect_round_trip([if is_log { Move.roll } else { Move.flip }, :tile(sheet)], place)
}

test "a part can be cut down to a micron, and no further" {
  to_a_micron = [Move.cut_evenly(:height, 7)] + List.filled(3, Move.cut_evenly(:height, 9))
  expect_round_trip(to_a_micron, (1, 1, 1))
  expect_round_trip(to_a_micron + [Move.cut_once(:height, 5)], (1, 1, 1))
}

// Has the grams of the first two colors in each part that the last step made.
fn last_parts(text: Str) -> List<(Int, Int)> {
  outcomes = follow(recipe.parse("color white white\ncolor blue blue\n{text}")).outcomes
  outcomes[outcomes.size - 1].pieces.map(part => (part.weights.grams(0), part.weights.grams(1)))
}

test "four equal parts of a roll share its odd grams in turn" {
  roll = "slab a white 60 x 40 x 9\nslab b blue 60 x 40 x 9\nstack a b as it\nroll it\n"
  expect last_parts("{roll}cut it into a b c d") == [(11, 10), (10, 11), (10, 10), (10, 10)]
}

test "a twisted log that's split down its length has each color where the twist took it" {
  // Each half weighs 760 g. The top half is white for 0 of 180 degrees at the front, and for as
  // many as the twist at the back, so it's a quarter white after 90 degrees, and half after 180.
  halves = "slab a white 80 x 125 x 40\nslab b blue 80 x 125 x 40\nstack a b as it\nround it\n"
  (degrees, white_on_top) = each((0, 0), (90, 190), (-90, 190), (180, 380), (270, 443))
  [low, high] = last_parts("{halves}twist it {degrees}\nhalve it into a b by height")
    else panic("there are two halves")
  expect (high.0 - white_on_top).abs() <= 1 and (low.1 - white_on_top).abs() <= 1
}

test "each part of a cut gets the grams that the model's specks carry into it" {
  log = Other { is_log: true, sides: (9, 8, 9) }
  moves = each<List<Move>>(
    [:add_slab(:height, 9, false), :roll],
    [:add_slab(:height, 5, true), :twist(6), :turn(:height, 1)],
    [:round, :join(:length, [log], 1), :twist(9)],
    [:join(:width, [log], 1), :flatten(9, :neither), :roll, :turn(:width, 1), :twist(3)],
  )

  way = each(Way.all)
  var text = "", specks_by_part = [0; 3], volume = 0.0
  for index in 0..specks_in_slab {
    var model = Model { is_log: false, size: [200.0, 20.0, 100.0], speck: spread_speck(index) }
    text = "slab it white 200 x 100 x 20\n"
    for number, move in moves { text.add("{model.make(move, number)}\n") }
    model.face_knife(way)
    share = model.speck[Int(way)] / model.size[Int(way)] + 0.5
    specks_by_part[[0.15, 0.6].count(knife => knife <= share)] += 1
    volume = model.size[0] * model.size[1] * model.size[2]
      * if model.is_log { pi / 4.0 } else { 1.0 }
  }

  // The white slab weighs 760 g, and counting specks is good to a hundredth of that.
  for at, (white, blue) in last_parts("{text}cut it into a b c by {way.name} at 15% 60%") {
    expect F64(white).is_near(760.0 * F64(specks_by_part[at]) / F64(specks_in_slab), 7.6)
    expect F64(white + blue).is_near(volume * 0.0019 * [0.15, 0.45, 0.4][at], 3.0)
  }
}

const specks_in_slab = 4000

// Spreads the specks evenly through the white slab.
fn spread_speck(index: Int) -> [F64; 3] {
  travel = vec3(0.819_172_513, 0.671_043_607, 0.549_700_478).scale(F64(index) + 0.5)
  place = travel.map(far => far - far.floor() - 0.5).times(vec3(200.0, 20.0, 100.0))
  [place.x, place.y, place.z]
}

// Has a line for each slab, after the color's, and then one that joins them all.
fn row_of_slabs(count: Size, size: Str, way: Way) -> Text {
  names = List.filled_by(count, at => "s{at}")
  slabs = names.map(name => "slab {name} white {size}\n")
  "color white white\n{slabs.join("")}join {names.join(" ")} as it by {way.name}"
}

test "a stack that's too tall is a mistake, even if it's too heavy to weigh" {
  expect refused_line(row_of_slabs(38_000, "100000 x 100000 x 100000", :height)) == 38_002
}

test "a row of any slabs is refused on its line just when it's over 100 m" {
  (way, count) = (each(Way.all), each(2, 3, 40_000))
  depth = each(0.001, 50_000.0, 100_000.0)
  var size = [100_000.0; 3]
  size[Int(way)] = depth
  expect refused_line(row_of_slabs(count, "{size[0]} x {size[2]} x {size[1]}", way))
    == if F64(count) * depth > 100_000.0 { count + 2 } else { none }
}

fn complaint(text: Str) -> Text {
  _ = follow(recipe.parse("color white white\n{text}")) catch mistake { return mistake.message }
  "none"
}

test "a slice at 66.7 mm isn't told to be inside 66.7 mm" {
  expect complaint("slab it white 9 x 200 x 9\ncut it into a b c\nslice a at 66.7")
    == "the slice has to be inside the length of 66.6 mm"
}

type Hundredths = Int where 10 <= it <= 9999

test "a place that's inside the length which a refusal names is accepted" (length: Hundredths) {
  start = "slab it white 9 x {F64(length) / 100.0} x 9\n{each("slice it", "cut it into a b")} at"
  [named] = complaint("{start} 100").words().filter_map(word => word.to_float())
    else panic("it names one length")
  expect complaint("{start} {named - 0.002}") == "none"
  expect complaint("{start} {named + 0.1}") != "none"
}

test "a piece of one color is cut in two to the nearest gram, however heavy or close to a tie" {
  (size, place, grams) = each(
    ("100000 x 90000 x 100000", "30000", [570_000_000_000, 1_140_000_000_000]),
    ("100 x 70 x 10", "49.99999999%", [66, 67]),
    ("100 x 70 x 10", "50.00000001%", [67, 66]),
  )

  expect last_parts("slab it blue {size}\ncut it into a b at {place}").map(part => part.1) == grams
}

test "a share that's just half a gram over falls as it always has" {
  (place, near) = each((5, 9), (15, 28), (35, 67), (65, 124))
  expect last_parts("slab it white 100 x 70 x 10\ncut it into a b at {place}")
    == [(near, 0), (133 - near, 0)]
}

type Digits = Int where 0 <= it <= 4

test "any block or log of one color is cut in two to the nearest gram" (
  digits: Digits,
  near: Hundredths,
  far: Hundredths,
  is_log: Bool,
) {
  side = 8 * Int(10).pow(digits)
  slab = "slab it blue {side} x {near + far} x {side}\n{if is_log { "round it" } else { "" }}"
  grams = last_parts(slab)[0].1
  share = last_parts("{slab}\ncut it into a b at {near}")[0].1

  // This is exact, and for these sizes a float's rounding is too small to tip anything but a tie.
  expect 2 * (share * (near + far) - grams * near).abs() <= near + far
}

test "a color that weighs nothing takes none of the other's grams" {
  crumb = "slab crumb blue 5 x 10 x 5\njoin it crumb as it by length\n"
  expect last_parts("slab it white 5 x 100 x 5\n{crumb.repeat(10)}halve it into a b")
    == [(5, 0), (0, 0)]
}
