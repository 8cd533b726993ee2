import math { pi }
import random
import vectors { vec3 }
import ./helpers { follow }
import ./specks { Model, Move, Other, Way }

// The step's number, and the thin layer's color and thickness.
fn warning_for(steps: Str, limit: F64) -> Text {
  followed = follow(steps)
  warning = first_warning(followed.studio.clay, followed.outcomes, limit) else return "none"
  layer = warning.layer
  "{warning.step + 1} {followed.palette[layer.color].name} {layer.thickness.to_fixed(2)}"
}

// This takes three steps.
const pair = "slab a white 60 x 60 x 8\nslab b blue 60 x 60 x 4\nstack a b as it\n"

test "the first step below the limit is named, and being at the limit isn't below it" {
  steps = "{pair}flatten it to 3\nflatten it to 1.5\nflatten it to 0.6\nflatten it to 12"
  expect warning_for(steps, 4.1) == "2 blue 4.00"
  expect warning_for(steps, 1.0) == "5 blue 0.50"
  expect warning_for(steps, 0.5) == "6 blue 0.20"
  expect warning_for(steps, 0.2) == "none"
}

test "sheets of one color that touch are one layer" {
  restack = "halve it into a b by width\nstack a b as it\nflatten it to 12 keeping length\n"
  fold = restack.replace("stack", "flip b\nstack")
  expect warning_for(pair + restack, 3.0) == "6 blue 2.00"
  expect warning_for(pair + fold, 3.0) == "none"
  expect warning_for("slab it white 60 x 60 x 12\n" + restack.repeat(5), 1.0) == "none"

  // The two outer whites and the two blues tie for the thinnest.
  expect warning_for(pair + fold + fold, 3.0) is "11 blue 2.00" | "11 white 2.00"
}

test "layers that stand on edge thin when they're squeezed from the side" {
  expect warning_for("{pair}turn it 90\nflatten it to 6 keeping length", 1.0) == "none"
  expect warning_for("{pair}turn it 90\nstretch it to 1500", 1.0) == "5 blue 0.80"
}

test "a cut can leave a thin layer" {
  expect warning_for("{pair}cut it into a b by height at 8.3", 0.5) == "4 blue 0.30"
  expect warning_for("{pair}cut it into a b by height at 8", 0.5) == "none"
}

test "the corners of a checkerboard and the ends of a roll aren't thin layers" {
  board = "turn it 90\nhalve it into a b by height\nflip b\nstack a b as it"
  expect warning_for(pair + board, 1.5) == "none"
  expect warning_for("{pair}flatten it to 3 keeping length\nroll it", 0.5) == "none"
}

test "a tight twist thins the layers at the surface" {
  // Two half-round layers are wound 50 times in 60 mm, so each band is 0.6 mm wide.
  log = "slab a white 20 x 60 x 10\nslab b blue 20 x 60 x 10\nstack a b as it\nround it\n"
  expect warning_for("{log}twist it 360", 1.0) == "none"
  expect warning_for("{log}twist it 18000", 1.0).starts_with("5 ")
  expect warning_for("{log}twist it 18000", 0.1) == "none"
}

type Height = Int where 1 <= it <= 9
type Stack = List<(Bool, Height)> where 1 <= it.size <= 4

// A stack's layers are known exactly, so this model needs no samples.
test "a flattened stack warns just when one of its runs of color is below the limit" (
  stack: Stack,
  shrink: Height,
) {
  var steps = "slab it white 50 x 50 x 9\n", runs: List<(Bool, Int)> = [(false, 9)]
  for (is_blue, height) in stack {
    steps.add("slab new {if is_blue { "blue" } else { "white" }} 50 x 50 x {height}\n")
    steps.add("stack it new as it\n")
    if runs[runs.size - 1].0 == is_blue {
      runs[runs.size - 1].1 += height
    } else {
      runs.push((is_blue, height))
    }
  }

  steps.add("flatten it to {F64(runs.sum(run => run.1)) / F64(shrink)}")
  found = warning_for(steps, 1.0)
  if runs.any(run => run.1 < shrink) {
    expect found.starts_with("{2 * stack.size + 2} ")
  } else {
    expect found == "none"
  }
}

// The thinnest layer below the limit that the last step left, whatever the earlier ones did.
fn thinnest_at_end(steps: Str, limit: F64) -> F64? {
  followed = follow(steps)
  last = followed.outcomes[followed.outcomes.size - 1..]
  first_warning(followed.studio.clay, last, limit)?.layer.thickness
}

// The thinnest layer is known to be from `least` to `most` thick. No limit may find it otherwise.
fn expect_thinnest(steps: Str, least: F64, most: F64) {
  expect thinnest_at_end(steps, least) is none
  for limit in [1.001 * most, 2.0 * most] {
    expect thinnest_at_end(steps, limit) is some(thickness) and least <= thickness <= most
  }
}

const halves = "slab a white 30 x 100 x 15\nslab b blue 30 x 100 x 15\nstack a b as it\n"

// Doubles the number of sheets in a piece that's 30 mm high.
const knead = "halve it into a b by width\nstack a b as it\nflatten it to 30 keeping length\n"

test "bands that are 5 mm wide get no warning at 1.5 mm" {
  expect warning_for("{halves}round it\ntwist it 3600", 1.5) == "none"
}

test "a twist's bands are half of one turn's length thick, or a little less where they lean" {
  degrees = each(1800.0, 3600.0, -36_000.0)
  band = 100.0 * 180.0 / degrees.abs()
  expect_thinnest("{halves}round it\ntwist it {degrees}", 0.9 * band, band)
}

test "bands keep their thickness where they run out at a cut or a seam" {
  steps = each(
    "twist it 3600",
    "round it\ntwist it 3600\nhalve it into a b by width",
    "round it\ntwist it 3600\ncut it into a b at 33\nturn b 180 about height\njoin a b as it by length",
    "slab end blue 30 x 100 x 30\njoin it end as it by length\nround it\ntwist it 7200",
  )

  expect_thinnest(halves + steps, 4.5, 5.0)
}

// Wraps a piece of 30 x 100 x 30 in 5 mm of blue. This takes six steps.
const frame = """
  slab a blue 30 x 100 x 5
  slab b blue 30 x 100 x 5
  stack a it b as it
  slab a blue 5 x 100 x 40
  slab b blue 5 x 100 x 40
  join a it b as it

  """

test "a rounded frame is a ring, however it's twisted and whatever sheets its core is made of" {
  (kneadings, degrees) = each((0, 0), (0, 3600), (4, 0))
  steps =
    "slab it white 30 x 100 x 30\n{knead.repeat(kneadings)}{frame}round it\ntwist it {degrees}"

  // A square of side 40 becomes a circle of the same area, and the frame is an eighth of either.
  ring = 5.0 * (4.0 / pi).sqrt()
  expect_thinnest(steps, 0.99 * ring, 1.01 * ring)
}

test "a thread in the corner of a block is still found once it's rounded and drawn out" {
  steps = """
    slab a blue 3 x 100 x 3
    slab b white 27 x 100 x 3
    join a b as base
    slab c white 30 x 100 x 27
    stack base c as it
    round it
    stretch it to 900
    """

  // It has become a triangle on the rim, which is this deep.
  depth = (4.0 / pi).sqrt()
  expect_thinnest(steps, 0.85 * depth, 1.2 * depth)
}

test "plain clay has no layers, however it's bent" {
  steps = each(
    "round it\ntwist it 36000",
    "twist it 3600",
    "{knead.repeat(4)}round it\ntwist it 500",
    "flatten it to 10 keeping length\nroll it\ntwist it 900\nturn it 90 about height\ntwist it 4000",
  )

  expect thinnest_at_end("slab it white 30 x 100 x 30\n{steps}", 12.0) is none
}

test "a cut across a log can leave a thin disc of color" {
  rod = "slab a white 30 x 30 x 30\nslab b blue 30 x 30 x 30\njoin a b as it by length\n"
  bend = each("round it", "roll it", "twist it 700")
  expect warning_for("{rod}{bend}\ncut it into a b at 30.3", 0.5) == "5 blue 0.30"
  expect warning_for("{rod}{bend}\ncut it into a b at 30.3", 0.3) == "none"
}

test "layers are flat again once their log is knocked square, so a cut can leave a thin one" {
  steps = "{halves}round it\nstretch it to 400\ncut it into a b by height at 7.8"
  expect warning_for(steps, 0.5) == "6 blue 0.30"
  expect warning_for(steps, 0.3) == "none"
}

test "a roll's thinnest band is the outer one after its first turn, whatever sheets it's made of" {
  base = each("slab a white 600 x 100 x 8\n", "slab a white 600 x 100 x 2\n" + thicken.repeat(3))
  steps = "{base}slab b blue 600 x 100 x 8\nstack a b as it\nroll it"

  // The first turn of the sheet reaches 16 mm from the core, and half of that area is white. No
  // sample lies just where that turn ends, and the next one widens to 7.3 mm.
  band = 16.0 * (1.0 - F64(0.5).sqrt())
  expect_thinnest(steps, band, 1.2 * band)
}

test "kneading is warned of when its layers are thin, and not for a feathered end that's level" {
  dough = "slab a white 160 x 60 x 10\nslab b blue 160 x 60 x 10\nstack a b as it\nroll it\n"
  round = "turn it 90 about height\nflatten it to 24 keeping length\nroll it\n"
  expect warning_for("{dough}twist it 270\n{round.repeat(3)}", 0.2).starts_with("13 ")
}

test "a roll's feathered ends don't count, however flat they're pressed" (height: Height) {
  roll = "slab a white 600 x 100 x 8\nslab b blue 600 x 100 x 8\nstack a b as it\nroll it\n"

  // Knocked square, the roll is 98 mm high, and its thinnest band is over 4 mm.
  band = 4.0 * F64(height) / 98.0
  expect thinnest_at_end("{roll}flatten it to {height} keeping length", band / 2.0) is none
}

const thicken = "slab more white 600 x 100 x 2\nstack a more as a\n"

test "a log that's drawn out thinner than the limit is itself the thin layer" {
  steps = "slab it blue 10 x 10 x 10\nround it\nstretch it to {4000.0 / pi}"
  expect warning_for(steps, 1.001).starts_with("3 blue ")

  // It's 1 mm across, and a probe may stop a sixteenth of that from the middle.
  expect_thinnest(steps, 0.98, 1.0)
}

type FewMoves = List<Move> where it.size <= 4

// Makes the moves on a piece named "it", which the steps have left 30 x 100 x 30. The pieces that
// are joined to it are blue.
fn worked(steps: Str, moves: [Move]) -> (Clay, FormId) {
  var model = Model { is_log: false, size: [30.0, 30.0, 100.0], speck: [1.137, 2.319, 3.713] }
  var text = Text(steps)
  for number, move in moves {
    line = model.make(move, number)
    if not model.is_allowed() { break }
    text.add("{line}\n")
  }

  studio = follow(text).studio
  (studio.clay, studio.bench.look_at("it").form)
}

// Whatever seams and bends it has, clay of one color is as thick as its piece's thinnest side.
fn expect_no_layers(moves: [Move]) {
  (clay, form) = worked("slab it blue 30 x 100 x 30\n", moves)
  size = clay.size(form)
  side = min(size.x, min(size.y, size.z))
  for index in 0..200 {
    expect sample(clay, form, index, max(0.95 * side, 0.001)) is none
  }
}

test "a piece of one color is never measured thinner than it is" (moves: FewMoves) {
  expect_no_layers(moves)
}

test "logs and blocks of one color, pressed together, never measure thinner than their piece" {
  log = Other { is_log: true, sides: (2, 3, 4) }
  block = Other { is_log: false, sides: (7, 1, 2) }
  join = Move.join(each(Way.all), [log, each(log, block)], 1)
  expect_no_layers([:roll, join, each(Move.flip, Move.twist(9))])
}

// Estimates how far a line in a random direction goes between changes of color, with no use of
// plies or probes. The surface counts as a change. Through flat layers, that's twice their
// thickness, and through a cube, which is the least, two thirds of it.
fn mean_run(clay: Clay, form: FormId) -> F64 {
  shape = clay.shape(form)
  var hop = shape.size.max_abs_component(), rng = random.new(1)
  loop {
    var changes = 0
    for index in 0..1000 {
      (rise, bearing) = (2.0 * rng.float() - 1.0, 2.0 * pi * rng.float())
      level = (1.0 - rise * rise).sqrt()
      direction = vec3(level * bearing.cos(), rise, level * bearing.sin())
      from = sampling.point(shape.outline, index)
      to = from + direction.over(shape.size).scale(2.0 * hop)
      if not shape.outline.contains(to)
          or clay.trace(form, to).color != clay.trace(form, from).color {
        changes += 1
      }
    }

    if changes < 300 { return hop * 1000.0 / F64(changes) }
    hop /= 2.0
  }
}

test "however stripes are worked, a layer is found wherever the color changes often" (
  moves: FewMoves,
) {
  (clay, form) = worked(halves + knead.repeat(3), moves)
  limit = max(1.6 * mean_run(clay, form), 0.001)
  var index = 0
  while index < samples_per_piece and sample(clay, form, index, limit) is none { index += 1 }
  expect index < samples_per_piece
}

test "a block that's too stubby to wind has its layers squeezed into the log" {
  steps = "slab a white 10 x 100 x 15\nslab b blue 10 x 100 x 15\nstack a b as it\nroll it"

  // The white is the outer half of the log's area.
  ring = (300.0 / pi).sqrt() * (1.0 - F64(0.5).sqrt())
  expect_thinnest(steps, 0.99 * ring, 1.01 * ring)
}

test "trimming a twisted cane's wrapper down to a skin is warned of" {
  steps = "slab it white 30 x 100 x 30\n{frame}twist it 360\ncut it into a b by height at 4.9"
  expect warning_for(steps, 0.2) == "9 blue 0.10"
}

// A white core of 40 x 100 x 40 in 5 mm of blue. This takes eight steps.
const twisted_cane = """
  slab c white 40 x 100 x 40
  slab l blue 5 x 100 x 40
  slab m blue 5 x 100 x 40
  join l c m as a
  slab u blue 50 x 100 x 5
  slab v blue 50 x 100 x 5
  stack u a v as a
  twist a 90

  """

test "a twisted cane's skin is warned of when it becomes too thin while it's round" {
  log = "{twisted_cane}trim a to 40.5 by width into s\ntrim a to 40.5 by height into t\nround a\n"
  expect warning_for("{log}stretch a to 150", 0.2) == "none"
  expect warning_for("{log}stretch a to 400", 0.2) == "12 blue 0.14"
  expect warning_for("{log}stretch a to 400\nsquare a", 0.2) == "12 blue 0.14"
  expect warning_for("{log}stretch a to 10000", 0.2) == "12 blue 0.03"
}

test "a twisted cane's skin is warned of in a roll, but not for its feathered ends" {
  roll = """
    cut a into z a s by height at 30 45.5
    trim a to 20 by width into t
    flatten a to 8 keeping length
    roll a

    """

  expect warning_for(twisted_cane + roll, 0.2) == "none"
  expect warning_for("{twisted_cane}{roll}stretch a to 400", 0.2) == "13 blue 0.13"
}

// Ways to bend a framed cane that leave its wrapper even.
table Bend  | lines: Str {
  twisted   | "twist it 250\n"
  wrung     | "twist it -3600\n"
  rounded   | "round it\n"
  drawn_out | "stretch it to 170\n"
  turned    | "turn it 90\n"
  reversed  | "turn it 180 about height\n"
  doubled   | "halve it into a b\nflip b\njoin b a as it by length\n"
}

// Things to do with a trimmed cane that leave its skin as it is.
table Finish | lines: Str {
  left_bare  | ""
  flipped    | "flip it"
  twisted    | "twist it 100\ntwist it -100"
  covered    | "slab a white 40 x 100 x 5\nslab b white 40 x 100 x 5\nstack a it b as it"
}

type Bends = List<Bend> where it.size <= 3

test "an even skin measures just what the knife left, however its cane was bent" (
  bends: Bends,
  tenths: Height,
  is_on_top: Bool,
  finish: Finish,
) {
  skin = F64(tenths) / 10.0
  trim = if is_on_top {
    "cut it into it scrap by height at {35.0 + skin}"
  } else {
    "cut it into scrap it by height at {5.0 - skin}"
  }

  cane = "slab it white 30 x 100 x 30\n{frame}{bends.map(bend => bend.lines).join("")}"
  expect_thinnest("{cane}stretch it to 100\n{trim}\n{finish.lines}", 0.9999 * skin, 1.0001 * skin)
}

// Things to do with a trimmed cane that curve its skin, or thin it.
table Working | lines: Str {
  rounded     | "round it\n"
  rolled      | "flatten it to 12 keeping length\nroll it\n"
  twisted     | "twist it 130\n"
  drawn_out   | "stretch it to 400\n"
  turned      | "turn it 90\n"
  crosswise   | "turn it 90 about height\n"
  tiled       | "tile it 2 x 1 mirrored into it\nturn it 90 about width\n"
}

type Workings = List<Working> where it.size <= 3

// Other workings can leave a skin much thinner at a few spots than elsewhere.
fn leaves_skin_even(workings: [Working]) -> Bool {
  workings.all(working => working is :rounded | :rolled | :drawn_out)
    and workings.count(working => working == :rolled) <= 1
}

// A frame looks the same after a twist, so the cane that was never bent says what's right.
fn expect_same_skin(bends: [Bend], tenths: Height, workings: [Working]) {
  cane = "slab it white 30 x 100 x 30\n{frame}"
  bending = "twist it 90\n{bends.map(bend => bend.lines).join("")}stretch it to 100\n"
  trim = "cut it into it scrap by height at {35.0 + F64(tenths) / 10.0}\n"
  rest = "{trim}{workings.map(working => working.lines).join("")}round it"
  limit = 1.0
  plain = thinnest_at_end(cane + rest, limit) else limit
  twisted = thinnest_at_end(cane + bending + rest, limit) else limit
  if leaves_skin_even(workings) { expect twisted.is_near(plain, 0.03 * plain) }

  // A sample that's at a seam or a corner doesn't count, and those aren't the same ones after a
  // twist. So an uneven skin has to be found, but not at its very thinnest.
  if plain < limit / 2.0 { expect twisted < limit }
}

test "a skin is found whether or not its cane was twisted, and if it's even it measures the same" (
  bends: Bends,
  tenths: Height,
  workings: Workings,
) {
  expect_same_skin(bends, tenths, workings)
}

test "a twisted skin is found when its thinnest sample is right beside the thick wrapper" {
  expect_same_skin([], 2, [:twisted, :tiled, :twisted])
}

test "a skin is found in the round whichever way it faced when its cane was twisted" {
  rod = "slab a white 30 x 20 x 30\nslab b blue 30 x 10 x 30\njoin a b as it by length\n"
  cane = each(
    "{rod}roll it\nturn it 90 about width\ntwist it 100\ntwist it -100\nflip it",
    "slab a white 30 x 30 x 20\nslab b blue 30 x 30 x 10\nstack a b as it\ntwist it 70\ntwist it -70",
  )

  // The skin is the top 0.1 mm of 20.1, so it becomes that share of the log's diameter.
  ring = 0.1 / 20.1 * (30.0 * 20.1 * 4.0 / pi).sqrt()
  steps = "{cane}\ncut it into it scrap by height at 20.1\nround it"
  expect_thinnest(steps, 0.99 * ring, 1.01 * ring)
}

test "a knife that grazes a rolled or twisted layer leaves no skin, in a block or a log" (
  place: Height,
  is_log: Bool,
) {
  bend = each("twist it 200", "flatten it to 12 keeping length\nroll it\ntwist it 200")
  cut =
    "cut it into it scrap by height at {55 + 4 * place}%\n{if is_log { "round it" } else { "" }}"
  expect warning_for("{halves}{bend}\n{cut}", 0.5) == "none"
}

test "a knife that's parallel to a seam only at the corner of a bold band leaves no skin" {
  cane = "slab a white 40 x 100 x 5\nslab b blue 40 x 100 x 9\nstack a b as it\ntwist it 3600\n"
  expect warning_for("{cane}cut it into a b by height at 59%", 1.0) == "none"
}

test "a slice that just catches a seam leaves a thin layer in the sheet, on whichever face" {
  rod = "slab a white 30 x 10.3 x 30\nslab b blue 30 x 29.7 x 30\njoin a b as it by length\n"
  line = "tile it 2 x 2 {each("", "mirrored", "woven", "staggered")} into it"
  expect warning_for(rod + line, 0.5) == "4 white 0.30"
  expect warning_for(rod + line, 0.3) == "none"
}

// A cane of 12 x 400 x 12 around a thread of 0.6 x 0.6, which is 1/400 of it. This takes 7 steps.
const threaded_cane = """
  slab a white 5.7 x 400 x 0.6
  slab b blue 0.6 x 400 x 0.6
  slab c white 5.7 x 400 x 0.6
  join a b c as m
  slab u white 12 x 400 x 5.7
  slab v white 12 x 400 x 5.7
  stack u m v as it

  """

test "the threads in a sheet of 4 x 19 are warned of when they're drawn out too thin" {
  sheet = "{threaded_cane}tile it 4 x 19 into it\nturn it 90 about width\n"
  expect warning_for("{sheet}stretch it to 21", 0.2) == "none"
  expect warning_for("{sheet}stretch it to 84.2", 0.2) == "10 blue 0.15"
}

test "threads are found in every sheet up to 20 x 20, so no grid falls in step with the samples" {
  (columns, rows) = (each(1..=20), each(1..=20))
  sheet = "{threaded_cane}tile it {columns} x {rows} into it\nturn it 90 about width\n"
  drawn_out = "{sheet}stretch it to {16.0 * 400.0 / F64(columns * rows)}"
  expect thinnest_at_end(drawn_out, 0.2) is some(thickness) and thickness.is_near(0.15, 1e-6)
}
