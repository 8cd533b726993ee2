import vectors { vec3 }
import ./helpers { follow, last_notes, report_from }
import ./sampling

test "a plate is trimmed by width, and then by length" {
  steps = """
    slab a white 250 x 200 x 2
    slab b blue 250 x 200 x 4
    stack a b as plate
    trim plate to 200 by width into sides
    trim plate to 150 into ends
    """

  expect report_from("trim", steps) == """
    Step 4: trim plate to 200 by width into sides
      plate: block 200 x 200 x 6 mm, 152 g white + 304 g blue
      sides: block 50 x 200 x 6 mm, 38 g white + 76 g blue
    Step 5: trim plate to 150 into ends
      plate: block 200 x 150 x 6 mm, 114 g white + 228 g blue
      ends: block 200 x 50 x 6 mm, 38 g white + 76 g blue
    """
}

test "a log that's trimmed by length stays round, and its scrap may take a used-up name" {
  steps = """
    slab a white 240 x 250 x 2
    slab b blue 240 x 250 x 3
    slab c red 240 x 250 x 6
    stack a b c as cane
    roll cane
    twist cane 180
    trim cane to 125 into a
    """

  expect report_from("trim", steps) == """
    Step 7: trim cane to 125 into a
      cane: log 58 mm across and 125 long, 114 g white + 171 g blue + 342 g red
      a: log 58 mm across and 125 long, 114 g white + 171 g blue + 342 g red
    """
}

test "a log that's trimmed by width is knocked square first" {
  steps = """
    slab bar red 40 x 100 x 40
    round bar
    trim bar to 30 by width into scrap
    """

  expect report_from("trim", steps) == """
    Step 3: trim bar to 30 by width into scrap
      bar: block 30 x 100 x 40 mm, 228 g red
      scrap: block 10 x 100 x 40 mm, 76 g red
    """
}

test "a trim's scrap has the two ends in their order" {
  steps = """
    slab a white 100 x 100 x 2
    slab b blue 100 x 100 x 6
    slab c red 100 x 100 x 2
    stack a b c as s
    trim s to 6 by height into skins
    halve skins into under over by height
    """

  expect report_from("trim", steps) == """
    Step 5: trim s to 6 by height into skins
      s: block 100 x 100 x 6 mm, 114 g blue
      skins: block 100 x 100 x 4 mm, 38 g white + 38 g red
    Step 6: halve skins into under over by height
      under: block 100 x 100 x 2 mm, 38 g white
      over: block 100 x 100 x 2 mm, 38 g red
    """
}

test "a piece that's over by more than 1% is cut, and one that's the size is left as it is" {
  steps = """
    slab a white 202.5 x 100 x 40
    trim a to 200 by width into scrap
    trim a to 100
    """

  expect report_from("trim", steps) == """
    Step 2: trim a to 200 by width into scrap
      a: block 200 x 100 x 40 mm, 1520 g white
      scrap: block 2.5 x 100 x 40 mm, 19 g white
    Step 3: trim a to 100
      a: block 200 x 100 x 40 mm, 1520 g white
    """
}

test "a plate that's within 1% of its mold both ways fits it after a trim by each" {
  steps = """
    slab a white 201 x 201 x 6
    trim a to 200 by width
    trim a to 200
    slab b blue 198.1 x 198.1 x 6
    trim b to 200 by width
    trim b to 200
    slab c white 202 x 250 x 40
    trim c to 200 into ends
    trim c to 200 by width
    """

  expect report_from("trim", steps) == """
    Step 2: trim a to 200 by width
      a: block 200 x 201 x 6 mm, 461 g white
    Step 3: trim a to 200
      a: block 200 x 200 x 6.1 mm, 461 g white
    Step 4: slab b blue 198.1 x 198.1 x 6
      b: block 198.1 x 198.1 x 6 mm, 447 g blue
    Step 5: trim b to 200 by width
      b: block 200 x 198.1 x 5.9 mm, 447 g blue
    Step 6: trim b to 200
      b: block 200 x 200 x 5.9 mm, 447 g blue
    Step 7: slab c white 202 x 250 x 40
      c: block 202 x 250 x 40 mm, 3838 g white
    Step 8: trim c to 200 into ends
      c: block 202 x 200 x 40 mm, 3070 g white
      ends: block 202 x 50 x 40 mm, 768 g white
    Step 9: trim c to 200 by width
      c: block 200 x 200 x 40.4 mm, 3070 g white
    """
}

test "with no knife, two sides give by height or in a log by length, but one in a squared log" {
  expect last_notes("slab a white 200 x 100 x 40.4\ntrim a to 40 by height")
    == "a: block 201 x 100.5 x 40 mm, 1535 g white"
  expect last_notes("slab b blue 100 x 202 x 100\nround b\ntrim b to 200")
    == "b: log 113.4 mm across and 200 long, 3838 g blue"
  expect last_notes("slab c white 40.4 x 100 x 40.4\nround c\ntrim c to 40 by width")
    == "c: block 40 x 100 x 40.8 mm, 310 g white"
}

test "a square cane whose height has given has to be squared again before it's woven" {
  cane = "slab a white 40 x 101 x 40\ntrim a to 100\n"
  weave = "tile a 2 x 2 woven into a"
  expect last_notes(cane + weave).starts_with("woven slices have to be square")
  expect last_notes("{cane}square a\n{weave}").starts_with("2 x 2 slices")

  // Nothing gives in a cane that's already the size.
  expect last_notes(cane.replace("101", "100") + weave).starts_with("2 x 2 slices")
}

// Trims a white slab that's 200 wide, 100 long and 10 high, with another piece beside it.
fn trimmed(words: Str) -> Text {
  last_notes("slab other red 1 x 1 x 1\nslab a white 200 x 100 x 10\ntrim {words}")
}

test trimmed {
  "a to 80"             => `20 mm comes off a, so name the scrap after "into"`
  "a to 80 into a"      => "there's already a piece named a"
  "a to 80 into other"  => "there's already a piece named other"
  "b to 80 into ends"   => "there's no piece named b"
  "a to 150 into ends"  => "the length of a is only 100 mm, which is more than 1% short of 150"
  "a to 101.1"          => "the length of a is only 100 mm, which is more than 1% short of 101.1"
  "a to 101"            => "a: block 200 x 101 x 9.9 mm, 380 g white"
  "a to 199 by width"   => "a: block 199 x 100 x 10.1 mm, 380 g white"
  "a to 9.91 by height" => "a: block 200.9 x 100.5 x 9.9 mm, 380 g white"
  "a to 99"             => `1 mm comes off a, so name the scrap after "into"`
  "a to 101 into ends"  => "a is already within 1% of 101 mm, so no clay comes off to become ends"
}

test "a second trim needs its own scrap, and only if clay comes off" {
  slab = "slab a white 200 x 100 x 10\n"
  expect last_notes("{slab}trim a to 150 by width into sides\ntrim a to 80")
    == `20 mm comes off a, so name the scrap after "into"`
  expect last_notes("{slab}trim a to 80 into ends\ntrim a to 200 by width into sides")
    == "a is already within 1% of 200 mm, so no clay comes off to become sides"
}

test "a piece that's 197 mm wide can't be trimmed to 200" {
  expect last_notes("slab a white 197 x 100 x 10\ntrim a to 200 by width")
    == "the width of a is only 197 mm, which is more than 1% short of 200"
}

test "a log that needs no knife stays round by length, and is knocked square by another axis" {
  log = "slab bar red 40 x 100 x 40\nround bar\n"
  expect last_notes("{log}trim bar to 101") == "bar: log 44.9 mm across and 101 long, 304 g red"
  expect last_notes("{log}trim bar to 40.4 by height")
    == "bar: block 39.8 x 99.5 x 40.4 mm, 304 g red"
  expect last_notes("{log}trim bar to 45.1 by width")
    == "the width of bar is only 40 mm, which is more than 1% short of 45.1"
}

type Hundredths = Int where 1 <= it <= 9_000_000

test "a piece that's just 1% over or under needs no knife, but a hair more is too much" (
  hundredths: Hundredths,
) {
  size = F64(hundredths) / 100.0
  hair = 1e-6 * max(size / 100.0, 1.0)
  (percent, extra, answer) = each(
    (101, 0.0, "a: block"),
    (99, 0.0, "a: block"),
    (101, hair, "so name the scrap"),
    (99, -hair, "more than 1% short"),
  )

  // Cutting the piece from a longer one leaves some rounding in its length.
  length = F64(hundredths * percent) / 10_000.0 + extra
  piece = "slab long red 9 x {length + 70.7} x 9\ncut long into end a at 70.7"
  expect last_notes("{piece}\ntrim a to {size}").contains(answer)
}

test "a trim with no knife can't press a piece past the size limits" {
  expect last_notes("slab a red 9 x 101 x 100000\ntrim a to 100")
    == "the piece's height would no longer be from 0.001 to 100000 mm"
  expect last_notes("slab a red 100000 x 9 x 101\ntrim a to 100 by height")
    == "the piece's width would no longer be from 0.001 to 100000 mm"
}

test "only the joined scrap is held to the size limits, and not each end" {
  expect last_notes("slab a red 9 x 0.011 x 9\ntrim a to 0.01 into b")
    == "a: block 9 x 0.01 x 9 mm, 0 g\nb: block 9 x 0.001 x 9 mm, 0 g"
  expect last_notes("slab a red 9 x 0.0109 x 9\ntrim a to 0.01 into b")
    == "the piece's length would no longer be from 0.001 to 100000 mm"
}

// A cane whose pattern changes in every direction.
const marbled = """
  slab a white 120 x 60 x 9
  slab b blue 120 x 60 x 5
  stack a b as it
  slab c red 120 x 40 x 14
  join it c as it by length
  twist it 200

  """

// What the piece named "it" measures along the axis, once it's ready for the knife.
fn extent_after(steps: Str, axis: Axis) -> F64 {
  studio = follow(steps).studio
  var clay = copy studio.clay
  form = clay.ready_to_cut(studio.bench.look_at("it").form, axis)
  axis.of(clay.size(form))
}

type Percent = Int where 1 <= it <= 99

test "the piece and its scrap are, right through, what cutting in three and joining give" (
  axis: Axis,
  is_log: Bool,
  kept: Percent,
) {
  cane = marbled + if is_log { "roll it\n" } else { "" }
  extent = extent_after(cane, axis)
  size = extent * F64(kept) / 100.0
  by_step = follow("{cane}trim it to {size} by {axis.name} into scrap").studio
  places = "{(extent - size) / 2.0} {(extent + size) / 2.0}"
  by_hand = follow(
    "{cane}cut it into near it far by {axis.name} at {places}\njoin near far as scrap by {axis.name}"
  ).studio
  for name in ["it", "scrap"] {
    (form, expected) = (by_step.bench.look_at(name).form, by_hand.bench.look_at(name).form)
    outline = by_step.clay.shape(form).outline
    expect outline == by_hand.clay.shape(expected).outline
    expect (by_step.clay.size(form) - by_hand.clay.size(expected)).length() < 1e-9
    for index in 0..200 {
      point = sampling.point(outline, index)
      (origin, wanted) = (by_step.clay.trace(form, point), by_hand.clay.trace(expected, point))
      expect origin.lump == wanted.lump and (origin.point - wanted.point).length() < 1e-6
    }
  }
}

test "a trimmed piece measures just its size, and has the middle that it had" (
  axis: Axis,
  is_log: Bool,
  kept: Percent,
) {
  cane = marbled + if is_log { "roll it\n" } else { "" }
  (share, scrap) = each((F64(kept) / 100.0, "into scrap"), (0.991 + F64(kept) / 5500.0, ""))
  size = share * extent_after(cane, axis)
  before = follow(cane).studio.bench.look_at("it").form
  after = follow("{cane}trim it to {size} by {axis.name} {scrap}").studio
  form = after.bench.look_at("it").form
  expect axis.of(after.clay.size(form)) == size
  middle = vec3(0.0, 0.0, 0.0)
  expect after.clay.trace(form, middle) == after.clay.trace(before, middle)
}

test "the scrap's size isn't tipped by adding up its ends" (quarters: Percent) {
  left = F64(4 * quarters + 1) / 4.0
  slab = "slab a white {left + 70.0} x 33.3 x 7.7\n"
  expect last_notes("{slab}trim a to 70 by width into b").contains("b: block {quarters}.3 x ")
}
