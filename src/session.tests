import vectors { vec3 }
import ./recipe
import ./specks { Amount, Keeping, Model, Move, Moves, Other, Way }

fn refused_line(text: Str) -> Int? {
  _ = follow(recipe.parse(text)) catch mistake { return mistake.line }
  none
}

fn expect_round_trip(moves: [Move], place: (Amount, Amount, Amount)) {
  start = vec3(F64(place.0) - 5.13, F64(place.1) - 4.79, F64(place.2) - 5.07).scale(0.2)
  speck = [start.x * 40.0, start.y * 4.0, start.z * 25.0]
  var model = Model { is_log: false, size: [80.0, 8.0, 50.0], speck }
  var text = "color white white\ncolor blue blue\nslab it white 80 x 50 x 8\n"
  for number, move in moves {
    text.add("{model.make(move, number)}\n")
    if not model.is_allowed() {
      expect refused_line(text) == text.count("\n")
      return
    }
  }

  session = follow(recipe.parse(text))
  piece = session.studio.bench.look_at("it")
  shape = session.studio.clay.shape(piece.form)
  size = vec3(model.size[0], model.size[1], model.size[2])
  expect (shape.outline == :log) == model.is_log
  expect (shape.size - size).length() < 1e-6

  point = vec3(model.speck[0], model.speck[1], model.speck[2]).over(size).scale(2.0)
  origin = session.studio.clay.trace(piece.form, point)
  expect origin.lump == session.outcomes[0].pieces[0].form and origin.color == 0
  expect (origin.point - start).length() < 1e-3

  // Whatever was done, the bench holds as much clay as the slabs did.
  slabs = session.outcomes.filter(outcome => outcome.step.inputs.is_empty())
  supplied = slabs.sum(slab => session.studio.clay.shape(slab.pieces[0].form).volume())
  left = session.studio.bench.pieces.values()
  expect (left.sum(part => session.studio.clay.shape(part.form).volume()) / supplied).is_near(
    1.0,
    1e-9,
  )
}

test "a speck that's carried forward is traced back to where it began" (
  moves: Moves,
  place: (Amount, Amount, Amount),
) {
  expect_round_trip(moves, place)
}

test "so is one that goes through every kind of step" {
  moves: List<Move> = [
    :add_slab(:height, 3, true),
    :flatten(4, :length),
    :roll,
    :twist(9),
    :trim(:length, 4),
    :turn(:width, 1),
    :add_slab(:width, 5, false),
    :twist(2),
    :round,
    :stretch(9),
    :trim(:height, 6),
    :square,
    :turn(:height, 1),
    :turn(:length, 1),
  ]

  expect_round_trip(moves, (each(1, 6), each(2, 9), each(3, 8)))
}

test "so is one that's pressed to fit, cut in several and flattened each way, in a block or a log" {
  log = Other { is_log: true, sides: (2, 3, 4) }
  block = Other { is_log: false, sides: (7, 1, 2) }
  way = each(Way.all)
  move = each(
    Move.join(way, [log, log], 1),
    Move.join(way, [block, log], 2),
    Move.join(way, [log, block, block], 4),
    Move.cut_evenly(way, 4),
    Move.cut_twice(way, 3, 2),
    Move.flatten(3, Keeping.all[Int(way)]),
    Move.turn(way, 2),
    Move.turn(way, 3),
  )

  expect_round_trip([each(Move.flip, Move.roll), move], each((1, 2, 8), (6, 9, 3)))
}

test "a part can be cut down to a micron, and no further" {
  to_a_micron = [Move.cut_evenly(:height, 7)] + List.filled(3, Move.cut_evenly(:height, 9))
  expect_round_trip(to_a_micron, (1, 1, 1))
  expect_round_trip(to_a_micron + [Move.trim(:height, 5)], (1, 1, 1))
}

// Has the grams of the first two colors in each part that the last step made.
fn last_parts(text: Str) -> List<(Int, Int)> {
  outcomes = follow(recipe.parse("color white white\ncolor blue blue\n{text}")).outcomes
  outcomes[outcomes.size - 1].pieces.map(part => (part.weights.grams(0), part.weights.grams(1)))
}

test "four equal parts of a roll share its odd grams in turn" {
  roll = "slab a white 60 x 40 x 9\nslab b blue 60 x 40 x 9\nstack a b as it\nroll it\n"
  expect last_parts("{roll}cut it into a b c d") == [(11, 10), (10, 11), (10, 10), (10, 10)]
}
