import vectors { vec3 }
import ./helpers { follow, last_notes, report_from }
import ./sampling
import ./space { Axis }
import ./specks { Pattern }

// Tiles a white cane that's 40 wide, 100 long and 30 high.
fn tiled(words: Str) -> Text {
  last_notes("slab cane white 40 x 100 x 30\ntile cane {words}")
}

test "tiling with no thickness divides the whole piece equally" {
  expect tiled("5 x 4 into sheet")
    == "5 x 4 slices, from 100 mm of cane\nsheet: block 200 x 120 x 5 mm, 228 g white"
  expect tiled("1 x 1 into cane")
    == "1 x 1 slices, from 100 mm of cane\ncane: block 40 x 30 x 100 mm, 228 g white"
}

test "a sheet's size isn't tipped by adding up its slices" {
  expect last_notes("slab a red 12.25 x 78.75 x 8.25\ntile a 7 x 9 into b")
    == "7 x 9 slices, from 78.8 mm of a\nb: block 85.8 x 74.3 x 1.3 mm, 15 g red"
}

test "tiling refuses a name that's missing, taken or used up, and a sheet beyond the size limits" {
  cane = "slab cane white 2000 x 1 x 30\nslab other red 1 x 1 x 1\n"
  (line, message) = each(
    ("tile can 2 x 2 into a", "there's no piece named can"),
    ("tile cane 2 x 2 into other", "there's already a piece named other"),
    ("tile cane 2 x 2 into a\nroll cane", "cane was used up on line 8"),
    ("tile cane 2 x 2 thick 0.1 into a a", "there's already a piece named a"),
    ("tile cane 51 x 1 into a", "the piece's width would no longer be from 0.001 to 100000 mm"),
    ("tile cane 50 x 21 into a", "the piece's height would no longer be from 0.001 to 100000 mm"),
  )

  expect last_notes(cane + line) == message
}

test tiled {
  "3 x 3 thick 7 into sheet rest"                 => "3 x 3 slices, from 63 mm of cane\nsheet: block 120 x 90 x 7 mm, 144 g white\nrest: block 40 x 37 x 30 mm, 84 g white"
  "3 x 3 thick 7 into sheet"                      => "37 mm of cane is left, so name the rest after the sheet"
  "3 x 3 thick 11.12 into sheet"                  => "the slices need 100.1 mm, and cane is only 100 mm long"
  "2 x 2 thick 25 into sheet rest"                => "no clay is left of cane to become rest"
  "covering 200 x 100 thick 6.5 into sheet rest"  => "the slices need 130 mm, and cane is only 100 mm long"
  "covering 4000.1 x 1 thick 0.5 into sheet rest" => "that takes 101 columns, but there have to be from 1 to 100"
  "covering 1 x 100000 thick 0.5 into sheet rest" => "that takes 3334 rows, but there have to be from 1 to 100"
  "2 x 2 woven into sheet"                        => `woven slices have to be square, so put "square cane" before this line`
  "2 x 2 into sheet rest"                         => "no clay is left of cane to become rest"
  "1 x 1 thick 99.9995 into sheet rest"           => "0.0005 mm of cane is left, but a piece's length has to be from 0.001 to 100000 mm"
  "1 x 1 thick 99.9995 into sheet"                => "0.0005 mm of cane is left, but a piece's length has to be from 0.001 to 100000 mm"
}

type Few = Int where 1 <= it <= 12
type Thousandths = Int where 1 <= it <= 600_000

test "an exact fit leaves no rest, and a micron more or less isn't one" (
  columns: Few,
  rows: Few,
  thickness: Thousandths,
) {
  // Cutting the cane from a longer one leaves some rounding in its length.
  needed = F64(columns * rows * thickness + 1) / 1000.0 - 0.001
  line = "tile cane {columns} x {rows} thick {F64(thickness) / 1000.0} into sheet"
  (extra, names, answer) = each(
    (0.0, "", "slices, from"),
    (0.0, "rest", "no clay is left"),
    (0.001, "", "0.001 mm of cane is left, so name"),
    (0.001, "rest", "rest: block 9 x 0.001 x 9 mm"),
    (-0.000_5, "", "the slices need"),
  )

  if needed + extra < 0.001 { return }
  cane = "slab long red 9 x {needed + extra + 70.7} x 9\ncut long into end cane at 70.7"
  expect last_notes("{cane}\n{line} {names}").contains(answer)
}

// A cane whose pattern changes in every direction. It's 100 long.
const marbled = """
  slab a white 120 x 60 x 9
  slab b blue 120 x 60 x 5
  stack a b as cane
  slab c red 120 x 40 x 14
  join cane c as cane by length
  twist cane 200
  slab d green 120 x 100 x 3
  stack cane d as cane

  """

test "the sheet and the rest weigh what a cut would give, and the rest is that cut's" (
  columns: Few,
  rows: Few,
  is_log: Bool,
) {
  cane = marbled + if is_log { "roll cane\n" } else { "" }
  by_step = follow("{cane}tile cane {columns} x {rows} thick 0.625 into sheet rest").studio
  by_hand = follow("{cane}cut cane into sheet rest at {F64(columns * rows) * 0.625}").studio
  for name in ["sheet", "rest"] {
    (piece, part) = (by_step.bench.look_at(name), by_hand.bench.look_at(name))
    (shape, cut_shape) = (by_step.clay.shape(piece.form), by_hand.clay.shape(part.form))
    expect piece.weights == part.weights
    expect (shape.volume() / cut_shape.volume()).is_near(1.0, 1e-12)
    expect name == "sheet" or shape == cut_shape
  }
}

test "slices that are square but for rounding can be woven" {
  cane = "slab a red 0.3 x 8 x 0.1\nslab b red 0.3 x 8 x 0.2\nstack a b as cane\n"
  expect last_notes("{cane}tile cane 2 x 2 woven into sheet").contains("block 0.6 x 0.6 x 2 mm")
}

// The recipe that does a tile step's work by hand, with slices that are 3 mm thick.
fn tiling_by_hand(columns: Int, rows: Int, pattern: Pattern) -> Text {
  names = List.filled_by(columns * rows, at => "s{at + 1}")
  places = List.filled_by(columns * rows, at => "{3 * (at + 1)}")
  var text = "cut cane into {names.join(" ")} rest at {places.join(" ")}\n"
  for row in 1..=rows {
    var strip = copy names[(row - 1) * columns..row * columns]
    for at, name in strip {
      text.add("turn {name} 90 about width\n")
      if pattern == :mirrored and at % 2 == 1 { text.add("flip {name}\n") }
      if pattern == :mirrored and row % 2 == 0 { text.add("turn {name} 180 about width\n") }
      if pattern == :woven and (at + row) % 2 == 0 { text.add("turn {name} 90 about height\n") }
    }

    if pattern == :staggered and row % 2 == 0 {
      text.add("halve {strip[columns - 1]} into {strip[columns - 1]} overhang by width\n")
      strip.insert(0, "overhang")
    }

    text.add("join {strip.join(" ")} as row{row}\n")
  }

  text + "join {List.filled_by(rows, at => "row{at + 1}").join(" ")} as sheet by length"
}

test "the sheet is, right through, what cutting, turning and joining by hand give" {
  (pattern, (columns, rows)) = (each(Pattern.all), each((2, 3), (5, 4)))
  cane = marbled + each("square cane\n", "roll cane\n")
  line = "tile cane {columns} x {rows} thick 3 {pattern.word()} into sheet rest"
  by_step = follow(cane + line).studio
  by_hand = follow(cane + tiling_by_hand(columns, rows, pattern)).studio
  (sheet, joined) = (by_step.bench.look_at("sheet").form, by_hand.bench.look_at("sheet").form)
  expect (by_step.clay.size(sheet) - by_hand.clay.size(joined)).length() < 1e-9
  for index in 0..2000 {
    point = sampling.point(:block, index)
    (origin, expected) = (by_step.clay.trace(sheet, point), by_hand.clay.trace(joined, point))
    expect origin.lump == expected.lump and (origin.point - expected.point).length() < 1e-6
  }
}

test "every slice is in the sheet once, and none is reflected" {
  (pattern, (columns, rows)) = (each(Pattern.all), each((1, 1), (1, 4), (3, 1), (7, 6), (100, 100)))
  line = "tile cane {columns} x {rows} {pattern.word()} into sheet"
  studio = follow("slab cane red 30 x 500 x 30\n{line}").studio
  sheet = studio.bench.look_at("sheet").form

  // Counts the halves of slices, since staggering parts some of them.
  var halves = List.filled(columns * rows, 0)
  for row in 0..rows {
    for half in 0..2 * columns {
      point = vec3((F64(half) + 0.5) / F64(columns) - 1.0, 0.1, F64(2 * row + 1) / F64(rows) - 1.0)
      start = studio.clay.trace(sheet, point).point
      number = ((start.z + 1.0) / 2.0 * F64(halves.size)).floor().to_int() else panic("it's finite")
      halves[number] += 1

      // Steps along the three axes keep their handedness.
      moves = Axis.all.map(
        axis => studio.clay.trace(sheet, point + axis.direction().scale(1e-3)).point - start
      )
      expect moves[0].cross(moves[1]).dot(moves[2]) > 0.0
    }
  }

  expect halves.all(count => count == 2)
}

test "a log covers by its squared sides, and an exact fit takes no extra column" (
  count: Count,
  side: Thousandths,
  is_exact: Bool,
) {
  width = F64(side + 1) / 1000.0
  reach = F64(count * (side + 1) - if is_exact { 0 } else { side }) / 1000.0
  cane = "slab cane red {width} x 20000 x {width}\n{each("", "round cane")}\n"
  expect last_notes("{cane}tile cane covering {reach} x {width} thick 1 into sheet rest")
    .starts_with("{count} x 1 slices")
  expect last_notes("{cane}tile cane covering {width} x {reach} thick 1 into sheet rest")
    .starts_with("1 x {count} slices")
}

test "a rolled cane makes a mirrored plate, and its rest stays round" {
  steps = """
    slab a white 200 x 125 x 4
    slab b blue 200 x 125 x 4
    stack a b as cane
    roll cane
    tile cane 5 x 4 thick 5 mirrored into plate cane
    slice plate by height at 100%
    """

  expect report_from("tile", steps) == """
    Step 5: tile cane 5 x 4 thick 5 mirrored into plate cane
      5 x 4 slices, from 100 mm of cane
      plate: block 200 x 160 x 5 mm, 152 g white + 152 g blue
      cane: log 45.1 mm across and 25 long, 38 g white + 38 g blue
    """
}

test "mirroring turns over the slices in even columns and rows, and those in both end face up" {
  steps = """
    slab a white 50 x 10 x 40
    slab b blue 50 x 10 x 40
    slab c white 50 x 10 x 40
    slab d red 50 x 10 x 40
    slab e white 50 x 10 x 40
    slab f green 50 x 10 x 40
    slab g white 50 x 10 x 40
    slab h black 50 x 10 x 40
    join a b c d e f g h as cane by length
    tile cane 2 x 2 mirrored into sheet
    halve sheet into under over by height
    halve over into front back
    halve front into left right by width
    """

  expect report_from("tile", steps) == """
    Step 10: tile cane 2 x 2 mirrored into sheet
      2 x 2 slices, from 80 mm of cane
      sheet: block 100 x 80 x 20 mm, 152 g white + 38 g blue + 38 g red + 38 g green + 38 g black
    Step 11: halve sheet into under over by height
      under: block 100 x 80 x 10 mm, 76 g white + 38 g blue + 38 g black
      over: block 100 x 80 x 10 mm, 76 g white + 38 g red + 38 g green
    Step 12: halve over into front back
      front: block 100 x 40 x 10 mm, 38 g white + 38 g red
      back: block 100 x 40 x 10 mm, 38 g white + 38 g green
    Step 13: halve front into left right by width
      left: block 50 x 40 x 10 mm, 38 g white
      right: block 50 x 40 x 10 mm, 38 g red
    """
}

test "mirrored slices meet edge to like edge" {
  steps = """
    slab a white 25 x 40 x 20
    slab b blue 25 x 40 x 20
    slab c red 25 x 40 x 20
    slab d green 25 x 40 x 20
    join a b as low
    join c d as high
    stack low high as cane
    tile cane 2 x 2 mirrored into sheet
    cut sheet into left band right by width at 25% 75%
    cut band into front middle back at 25% 75%
    """

  expect report_from("tile", steps) == """
    Step 8: tile cane 2 x 2 mirrored into sheet
      2 x 2 slices, from 40 mm of cane
      sheet: block 100 x 80 x 10 mm, 38 g white + 38 g blue + 38 g red + 38 g green
    Step 9: cut sheet into left band right by width at 25% 75%
      left: block 25 x 80 x 10 mm, 19 g white + 19 g red
      band: block 50 x 80 x 10 mm, 38 g blue + 38 g green
      right: block 25 x 80 x 10 mm, 19 g white + 19 g red
    Step 10: cut band into front middle back at 25% 75%
      front: block 50 x 20 x 10 mm, 19 g blue
      middle: block 50 x 40 x 10 mm, 38 g green
      back: block 50 x 20 x 10 mm, 19 g blue
    """
}

test "woven slices are turned clockwise" {
  steps = """
    slab a white 100 x 40 x 50
    slab b blue 100 x 40 x 50
    stack a b as cane
    tile cane 2 x 2 thick 10 woven into sheet
    halve sheet into front back
    cut front into first inner outer by width at 100 150
    halve first into near far
    """

  expect report_from("tile", steps) == """
    Step 4: tile cane 2 x 2 thick 10 woven into sheet
      2 x 2 slices, from 40 mm of cane
      sheet: block 200 x 200 x 10 mm, 380 g white + 380 g blue
    Step 5: halve sheet into front back
      front: block 200 x 100 x 10 mm, 190 g white + 190 g blue
      back: block 200 x 100 x 10 mm, 190 g white + 190 g blue
    Step 6: cut front into first inner outer by width at 100 150
      first: block 100 x 100 x 10 mm, 95 g white + 95 g blue
      inner: block 50 x 100 x 10 mm, 95 g white
      outer: block 50 x 100 x 10 mm, 95 g blue
    Step 7: halve first into near far
      near: block 100 x 50 x 10 mm, 95 g white
      far: block 100 x 50 x 10 mm, 95 g blue
    """
}

test "a staggered row's overhang fills its gap" {
  steps = """
    slab a white 50 x 50 x 40
    slab b blue 50 x 50 x 40
    join a b as cane
    tile cane covering 200 x 50 thick 10 staggered into sheet spare
    cut sheet into edge body by width at 50
    halve edge into front back
    """

  expect report_from("tile", steps) == """
    Step 4: tile cane covering 200 x 50 thick 10 staggered into sheet spare
      2 x 2 slices, from 40 mm of cane
      sheet: block 200 x 80 x 10 mm, 152 g white + 152 g blue
      spare: block 100 x 10 x 40 mm, 38 g white + 38 g blue
    Step 5: cut sheet into edge body by width at 50
      edge: block 50 x 80 x 10 mm, 38 g white + 38 g blue
      body: block 150 x 80 x 10 mm, 114 g white + 114 g blue
    Step 6: halve edge into front back
      front: block 50 x 40 x 10 mm, 38 g white
      back: block 50 x 40 x 10 mm, 38 g blue
    """
}

// Cuts a checkered sheet between two of its rows, after these steps. Both parts are half white.
fn expect_even_checks(columns: Int, front_rows: Int, back_rows: Int, steps: Str) {
  bars = [("a", "white"), ("b", "blue"), ("c", "blue"), ("d", "white")]
  slabs = bars.map(((name, color)) => "slab {name} {color} 20 x 20000 x 20\n").join("")
  cane = "{slabs}join a b as low\njoin c d as high\nstack low high as it\n"
  rows = front_rows + back_rows
  knife = 100.0 * F64(front_rows) / F64(rows)
  bench = follow(
    "{cane}tile it {columns} x {rows} into it\n{steps}cut it into front back at {knife}%"
  ).studio.bench
  for (name, part_rows) in [("front", front_rows), ("back", back_rows)] {
    share = 30_400.0 * F64(part_rows) / F64(rows)
    for color in 0..2 {
      expect F64(bench.look_at(name).weights.grams(color)).is_near(share, 0.02 * share)
    }
  }
}

test "a checkered sheet is cut to within 2%, even if its grid would fool a lattice of samples" {
  (columns, rows) = each((60, 17), (20, 17), (40, 34), (26, 47))
  expect_even_checks(columns, rows, 34, each("", "flip it\nflatten it to 2\n"))
}

type HalfCount = Int where 1 <= it <= 50

test "any checkered sheet is cut between its rows to within 2%" (
  columns: Count,
  front_rows: HalfCount,
  back_rows: HalfCount,
) {
  expect_even_checks(columns, front_rows, back_rows, "")
}
