import ./recipe
import ./report
import ./session { Session }

const palette = """
  color white #ffffff
  color blue #26407a
  color red #b5512f
  color green #17767a
  color black #2b2926

  """

fn follow(steps: Str) -> Session { session.follow(recipe.parse(palette + steps)) }

// What the report says under the last step, or the mistake in it.
fn last_notes(steps: Str) -> Text {
  followed = follow(steps) catch mistake {
    expect mistake.line == (palette + steps).lines().size
    return mistake.message
  }

  report.step_notes(followed, followed.outcomes.size - 1).join("\n")
}

// Tiles a white cane that's 40 wide, 100 long and 30 high.
fn tiled(words: Str) -> Text {
  last_notes("slab cane white 40 x 100 x 30\ntile cane {words}")
}

test "with no thickness, the whole piece is divided equally" {
  expect tiled("5 x 4 into sheet")
    == "5 x 4 slices, from 100 mm of cane\nsheet: block 200 x 120 x 5 mm, 228 g white"
  expect tiled("1 x 1 into cane")
    == "1 x 1 slices, from 100 mm of cane\ncane: block 40 x 30 x 100 mm, 228 g white"
}

test "a sheet's size isn't tipped by adding up its slices" {
  expect last_notes("slab a red 12.25 x 78.75 x 8.25\ntile a 7 x 9 into b")
    == "7 x 9 slices, from 78.8 mm of a\nb: block 85.8 x 74.3 x 1.3 mm, 15 g red"
}

test "a sheet keeps to the old rules on names and sizes" {
  cane = "slab cane white 2000 x 1 x 30\nslab other red 1 x 1 x 1\n"
  (line, message) = each(
    ("tile can 2 x 2 into a", "there's no piece named can"),
    ("tile cane 2 x 2 into other", "there's already a piece named other"),
    ("tile cane 2 x 2 into a\nroll cane", "cane was used up on line 8"),
    ("tile cane 2 x 2 thick 0.1 into a a", "there's already a piece named a"),
    ("tile cane 51 x 1 into a", "the piece's width would no longer be from 0.001 to 100000 mm"),
    ("tile cane 50 x 21 into a", "the piece's height would no longer be from 0.001 to 100000 mm"),
  )

  expect last_notes(cane + line) == message
}

test tiled {
  "3 x 3 thick 7 into sheet rest"       => "3 x 3 slices, from 63 mm of cane\nsheet: block 120 x 90 x 7 mm, 144 g white\nrest: block 40 x 37 x 30 mm, 84 g white"
  "3 x 3 thick 7 into sheet"            => "37 mm of cane is left, so name the rest after the sheet"
  "3 x 3 thick 11.12 into sheet"        => "the slices need 100.1 mm, and cane is only 100 mm long"
  "2 x 2 thick 25 into sheet rest"      => "no clay is left of cane to become rest"
  "2 x 2 into sheet rest"               => "no clay is left of cane to become rest"
  "1 x 1 thick 99.9995 into sheet rest" => "0.0005 mm of cane is left, but a piece's length has to be from 0.001 to 100000 mm"
  "1 x 1 thick 99.9995 into sheet"      => "0.0005 mm of cane is left, but a piece's length has to be from 0.001 to 100000 mm"
}

type Few = Int where 1 <= it <= 12
type Thousandths = Int where 1 <= it <= 600_000

test "an exact fit leaves no rest, and a micron more or less isn't one" (
  columns: Few,
  rows: Few,
  thickness: Thousandths,
) {
  // Cutting the cane from a longer one leaves some rounding in its length.
  needed = F64(columns * rows * thickness + 1) / 1000.0 - 0.001
  line = "tile cane {columns} x {rows} thick {F64(thickness) / 1000.0} into sheet"
  (extra, names, answer) = each(
    (0.0, "", "slices, from"),
    (0.0, "rest", "no clay is left"),
    (0.001, "", "0.001 mm of cane is left, so name"),
    (0.001, "rest", "rest: block 9 x 0.001 x 9 mm"),
    (-0.000_5, "", "the slices need"),
  )

  if needed + extra < 0.001 { return }
  cane = "slab long red 9 x {needed + extra + 70.7} x 9\ncut long into end cane at 70.7"
  expect last_notes("{cane}\n{line} {names}").contains(answer)
}

// A cane whose pattern changes in every direction. It's 100 long.
const marbled = """
  slab a white 120 x 60 x 9
  slab b blue 120 x 60 x 5
  stack a b as cane
  slab c red 120 x 40 x 14
  join cane c as cane by length
  twist cane 200
  slab d green 120 x 100 x 3
  stack cane d as cane

  """

test "the sheet and the rest weigh what a cut would give, and the rest is that cut's" (
  columns: Few,
  rows: Few,
  is_log: Bool,
) {
  cane = marbled + if is_log { "roll cane\n" } else { "" }
  by_step = follow("{cane}tile cane {columns} x {rows} thick 0.625 into sheet rest").studio
  by_hand = follow("{cane}cut cane into sheet rest at {F64(columns * rows) * 0.625}").studio
  for name in ["sheet", "rest"] {
    (piece, part) = (by_step.bench.look_at(name), by_hand.bench.look_at(name))
    (shape, cut_shape) = (by_step.clay.shape(piece.form), by_hand.clay.shape(part.form))
    expect piece.weights == part.weights
    expect (shape.volume() / cut_shape.volume()).is_near(1.0, 1e-12)
    expect name == "sheet" or shape == cut_shape
  }
}
