// The grams that the parts of a cut are given, in whole recipes.
import math { pi }
import vectors { vec3 }
import ./helpers { follow }
import ./specks { Amount, Model, Move, Moves, Other, Way }
import ./steps { Mistake }

// The first three colors of the palette, in its order.
const colors: List<Text> = ["white", "blue", "red"]

// Has the grams of white, blue and red in each piece that the last step made.
fn last_grams(steps: Str) -> List<List<Int>> {
  outcomes = follow(steps).outcomes
  pieces = outcomes[outcomes.size - 1].pieces
  pieces.map(piece => List.filled_by(colors.size, color => Int(piece.weights.grams(color))))
}

test "a piece of one color is cut in two to the nearest gram, however heavy or close to a tie" {
  (size, place, grams) = each(
    ("100000 x 90000 x 100000", "30000", [570_000_000_000, 1_140_000_000_000]),
    ("100 x 70 x 10", "49.99999999%", [66, 67]),
    ("100 x 70 x 10", "50.00000001%", [67, 66]),
  )

  expect last_grams("slab it blue {size}\ncut it into a b at {place}").map(part => part[1]) == grams
}

test "a tie between two unequal parts of one color falls by their sizes in billionths" {
  (place, near) = each((5, 9), (15, 28), (35, 67), (65, 124))
  expect last_grams("slab it white 100 x 70 x 10\ncut it into a b at {place}")
    == [[near, 0, 0], [133 - near, 0, 0]]
}

type Length = Int where 10 <= it <= 9999
type Digits = Int where 0 <= it <= 4

test "any block or log of one color is cut in two to the nearest gram" (
  digits: Digits,
  near: Length,
  far: Length,
  is_log: Bool,
) {
  side = 8 * Int(10).pow(digits)
  slab = "slab it blue {side} x {near + far} x {side}\n{if is_log { "round it" } else { "" }}"
  grams = last_grams(slab)[0][1]
  share = last_grams("{slab}\ncut it into a b at {near}")[0][1]

  // This is exact, and for these sizes a float's rounding is too small to tip anything but a tie.
  expect 2 * (share * (near + far) - grams * near).abs() <= near + far
}

test "a color that weighs nothing takes none of the other's grams" {
  crumb = "slab crumb blue 5 x 10 x 5\njoin it crumb as it by length\n"
  expect last_grams("slab it white 5 x 100 x 5\n{crumb.repeat(10)}halve it into a b")
    == [[5, 0, 0], [0, 0, 0]]
}

test "four equal parts of a roll share its odd grams in turn" {
  roll = "slab a white 60 x 40 x 9\nslab b blue 60 x 40 x 9\nstack a b as it\nroll it\n"
  expect last_grams("{roll}cut it into a b c d")
    == [[11, 10, 0], [10, 11, 0], [10, 10, 0], [10, 10, 0]]
}

test "a part whose share is whole isn't paid for another color's rounding" {
  cane = "slab a white 40 x 70 x 3\nslab b blue 40 x 70 x 4\nstack a b as it\n"
  expect last_grams(cane) == [[16, 21, 0]]
  expect last_grams("{cane}cut it into a b c at 25 45") == [[6, 8, 0], [4, 6, 0], [6, 7, 0]]
}

test "a very heavy slab is cut in three by length, and equal parts' odd grams go to the earlier" {
  cut = "cut it into a b c at 10000 20000"
  expect last_grams("slab it white 100000 x 70000 x 100000\n{cut}").map(part => part[0])
    == [190_000_000_000, 190_000_000_000, 950_000_000_000]
  expect last_grams("slab it white 99999 x 70000 x 99999.4\n{cut}").map(part => part[0])
    == [189_996_960_012, 189_996_960_011, 949_984_800_057]
}

// Each part is less than a gram from its share by length, so a share that's whole is met exactly.
fn expect_shared_by_length(cane: Str, step: Str, lengths: [Int]) {
  whole = last_grams(cane)[0]
  parts = last_grams("{cane}{step}")
  for color, grams in whole {
    expect parts.sum(part => part[color]) == grams
    for at, length in lengths {
      expect (parts[at][color] * lengths.sum() - grams * length).abs() < lengths.sum()
    }
  }
}

// The line that cuts off parts of these lengths, which are counted in units of so many millimeters.
fn cut_line(lengths: [Int], unit: Int) -> Text {
  names = List.filled_by(lengths.size, at => "part{at}")
  places = List.filled_by(lengths.size - 1, at => "{unit * lengths[..=at].sum()}")
  "cut it into {names.join(" ")} at {places.join(" ")}"
}

type Amounts = List<Amount> where 2 <= it.size <= 6

test "a stack of any weight that's cut anywhere by length shares each color by length" (
  heights: Amounts,
  parts: Amounts,
) {
  (lengths, unit) = (parts.map(part => Int(part)), each(1, 10, 30, 1000))
  var cane = ""
  for at, height in heights {
    size = "{50 * unit} x {unit * lengths.sum()} x {unit * height}"
    cane.add("slab s{at} {colors[at % 3]} {size}\n")
  }

  cane.add("stack {List.filled_by(heights.size, at => "s{at}").join(" ")} as it\n")
  expect_shared_by_length(cane, cut_line(lengths, unit), lengths)
}

// Stacks a slab of each color in turn, with these heights, and rolls and twists them.
fn twisted_roll(width: Int, length: Int, heights: [Int], degrees: Int) -> Text {
  var text = ""
  for at, height in heights {
    text.add("slab {colors[at]} {colors[at]} {width} x {length} x {height}\n")
  }

  text + "stack {colors[..heights.size].join(" ")} as it\nroll it\ntwist it {degrees}\n"
}

test "a twisted roll's equal parts have the same of each color" {
  expect last_grams(twisted_roll(240, 250, [2, 3, 6], 180) + "halve it into front back")
    == [[114, 171, 342], [114, 171, 342]]
  expect last_grams(twisted_roll(240, 250, [4, 2, 6], 360) + "cut it into p q r s")
    == [[114, 57, 171], [114, 57, 171], [114, 57, 171], [114, 57, 171]]
}

test "a plate and the rest of its twisted roll share each color by length" {
  tiling = "tile it 5 x 4 thick 5 mirrored into plate it"
  expect last_grams(twisted_roll(300, 250, [2, 6, 4], 180) + tiling)
    == [[114, 342, 228], [171, 513, 342]]
}

test "a twisted roll that was stretched and squared shares each color by length" {
  steps = "stretch it to 400\nsquare it\ncut it into front back at 25%"
  expect last_grams(twisted_roll(200, 200, [2, 5, 3], -540) + steps)
    == [[38, 95, 57], [114, 285, 171]]
}

test "a roll that's cut, twisted and cut again shares each color by length" {
  once = twisted_roll(250, 160, [5, 2], 540) + "cut it into first it at 40\n"
  twice = once + "twist it 90\ncut it into second it at 40\n"
  expect last_grams(once) == [[95, 38, 0], [285, 114, 0]]
  expect last_grams(twice) == [[95, 38, 0], [190, 76, 0]]
  expect last_grams(twice + "halve it into third fourth") == [[95, 38, 0], [95, 38, 0]]
}

test "two twisted rolls that were joined side by side share each color by length" {
  steps = "halve it into front back\njoin front back as pair\nhalve pair into near far"
  expect last_grams(twisted_roll(240, 250, [2, 4, 6], 180) + steps)
    == [[114, 228, 342], [114, 228, 342]]
}

test "a twisted roll that's turned sideways is halved by width as it would be by length" {
  steps = "turn it 90 about height\nhalve it into left right by width"
  expect last_grams(twisted_roll(240, 250, [2, 3, 6], 180) + steps)
    == [[114, 171, 342], [114, 171, 342]]
}

// Whether a cane that has the same mix all along its length still does after the move.
fn keeps_mix_even(move: Move) -> Bool {
  match move {
    :add_slab(way, _, _) | :join(way, _, _) => way != :length
    :cut_once(way, _) | :cut_evenly(way, _) | :cut_twice(way, _, _) => way == :length
    :trim(way, _) => way == :length
    :trim_a_hair(_, _) => true
    :turn(way, quarters) => way == :length or quarters % 2 == 0
    :tile(_) => false
    :flatten(_, _) | :stretch(_) | :roll | :twist(_) | :flip | :square | :round => true
  }
}

// Layers are 2 to 10 mm thick, sheets 120 to 360 wide, and twists up to two turns either way.
data Roll { width: Amount, heights: (Amount, Amount, Amount), twist: Amount }

fn Roll.sheet_width(self) -> Int { 90 + 30 * @width }
fn Roll.layers(self) -> List<Int> { [@heights.0 + 1, @heights.1 + 1, @heights.2 + 1] }
fn Roll.degrees(self) -> Int { 180 * (@twist - 5) }
fn Roll.recipe(self) -> Text { twisted_roll(@sheet_width(), 250, @layers(), @degrees()) }

// The model of the stack before it's rolled.
fn Roll.sheet(self) -> Model {
  size = [F64(@sheet_width()), F64(@layers().sum()), 250.0]
  Model { is_log: false, size, speck: [0.3, 0.2, 0.1] }
}

fn fits_bench(side: F64, other_side: F64) -> Bool {
  Model { is_log: false, size: [side, other_side, 1.0], speck: [0.0; 3] }.is_allowed()
}

test "a cane that's worked in any way that keeps its mix even is cut and tiled by length" (
  roll: Roll,
  moves: Moves,
  parts: Amounts,
) {
  var cane = roll.recipe(), model = roll.sheet()
  _ = model.make(:roll, 0)
  for number, move in moves.filter(keeps_mix_even) {
    var next = copy model
    line = next.make(move, number)
    if next.is_allowed() { (cane, model) = ("{cane}{line}\n", next) }
  }

  lengths = parts.map(part => Int(part))
  cane.add("stretch it to {12 * lengths.sum()}\n")
  shrink = (model.size[2] / F64(12 * lengths.sum())).sqrt()
  (width, height) = (model.size[0] * shrink, model.size[1] * shrink)
  if not fits_bench(width, height) {
    expect follow(cane) fails Mistake { .. }
    return
  }

  expect_shared_by_length(cane, cut_line(lengths, 12), lengths)
  tiling = "tile it 4 x 3 thick {lengths[0]} staggered into sheet rest"
  if fits_bench(4.0 * width, 3.0 * height) {
    expect_shared_by_length(cane, tiling, [lengths[0], lengths[1..].sum()])
  } else {
    expect follow(cane + tiling) fails Mistake { .. }
  }
}

test "a twisted roll that's trimmed by length is shared by length, and so is its scrap" (
  roll: Roll,
  kept: Amount,
  parts: Amounts,
) {
  lengths = parts.map(part => Int(part))
  cane = "{roll.recipe()}stretch it to {10 * (kept + lengths.sum())}\n"
  trim = "trim it to {10 * kept} into scrap\n"
  expect_shared_by_length(cane, trim, [kept, lengths.sum()])

  // The scrap has the roll's mix in every cross-section, though it was joined end to end.
  cut = cut_line(lengths, 10).replace("cut it", "cut scrap")
  expect_shared_by_length("{cane}{trim}flip scrap\n", cut, lengths)
}

test "a trim gives the grams of a cut in two, to the odd gram" (
  heights: (Amount, Amount),
  kept: Amount,
  removed: Amount,
) {
  size = "50 x {10 * (kept + removed)}"
  cane = "slab a white {size} x {heights.0}\nslab b blue {size} x {heights.1}\nstack a b as it\n"
  for start in [cane, "slab it red {size} x {heights.0}\n"] {
    expect last_grams("{start}trim it to {10 * kept} into scrap")
      == last_grams("{start}cut it into it scrap at {10 * kept}")
  }
}

test "the scrap of a cane whose ends differ isn't taken to have an even mix" {
  slabs = "slab a white 100 x 50 x 10\nslab b blue 100 x 50 x 10\nslab c red 100 x 50 x 10\n"
  trim = "{slabs}join a b c as it by length\ntrim it to 90 into scrap\n"
  expect last_grams(trim) == [[38, 95, 38], [57, 0, 57]]
  expect last_grams("{trim}halve scrap into a b") == [[57, 0, 0], [0, 0, 57]]
}

test "the scrap from the sides of a twisted cane isn't taken to have an even mix" {
  // The white goes from the bottom to the left, so it's in the left end more toward the back.
  cane = "slab a white 80 x 125 x 40\nslab b blue 80 x 125 x 40\nstack a b as it\ntwist it 90\n"
  trim = "{cane}halve it into it right by width\ntrim it to 20 by width into scrap\n"
  [front, back] = last_grams("{trim}halve scrap into a b") else panic("there are two halves")
  expect back[0] > front[0] + 20
}

test "a stack that's trimmed along its length before it's twisted is still cut exactly" {
  cane = twisted_roll(400, 2500, [2, 3, 6], 180)
    .replace("roll it", "cut it into it edge by {each("width", "height")} at 60%\nroll it")
  expect_shared_by_length(cane, cut_line([1, 2, 2], 500), [1, 2, 2])
}

test "a cane that's split along its length after it's twisted no longer has an even mix" {
  // The top half goes steadily from all blue at the front to all white at the back.
  cane = "slab a white 80 x 125 x 40\nslab b blue 80 x 125 x 40\nstack a b as it\ntwist it 180\n"
  [front, back] = last_grams("{cane}halve it into low it by height\nhalve it into a b")
    else panic("there are two halves")
  expect (front[0] - 95).abs() <= 1 and (back[1] - 95).abs() <= 1
}

test "two colors end to end never have an even mix, whatever is done to them or put beside them" {
  ends = "slab a white 100 x 50 x 10\nslab b blue 100 x 50 x 10\njoin a b as it by length\n"
  cane = "{ends}slab c red 100 x 100 x 10\nstack {each("c it", "it c")} as it\n"
  step = each("roll it", "twist it 90", "round it", "flip it", "stretch it to 70")
  expect last_grams("{cane}{step}\nhalve it into a b") == [[95, 0, 95], [0, 95, 95]]
}

// This puts a cane back as it was, but the scales no longer know that its mix is even.
const rejoining = "halve it into front back\njoin front back as it by length\n"

// Each part has its share of each color, by these ratios, to within a gram plus 2%.
fn expect_estimated(cane: Str, step: Str, ratios: [Int]) {
  parts = last_grams("{cane}{step}")
  for color, grams in last_grams(cane)[0] {
    for at, ratio in ratios {
      share = F64(grams * ratio) / F64(ratios.sum())
      expect F64(parts[at][color]).is_near(share, 1.0 + 0.02 * share)
    }
  }
}

test "a twisted roll that was joined end to end is halved to within a gram plus 2%" {
  cane = twisted_roll(240, 250, [2, 3, 6], 180) + rejoining
  expect_estimated(cane, "halve it into a b", [1, 1])
  expect_estimated(cane, "turn it 90 about height\nhalve it into a b by width", [1, 1])
}

test "any rejoined twisted roll is cut by length to within a gram plus 2%" (
  roll: Roll,
  near: Amount,
  far: Amount,
) {
  cane = "{roll.recipe()}{rejoining}stretch it to {20 * (near + far)}\n"
  expect_estimated(cane, cut_line([near, far], 20), [near, far])
}

test "any roll that's twisted by whole turns is split down its length to within a gram plus 2%" (
  roll: Roll,
  is_by_width: Bool,
) {
  cane = twisted_roll(roll.sheet_width(), 250, roll.layers(), 360 * roll.twist)
  way = if is_by_width { "width" } else { "height" }
  expect_estimated(cane, "halve it into a b by {way}", [1, 1])
}

test "any rejoined twisted roll is trimmed to within a gram plus 2%" (
  roll: Roll,
  kept: Amount,
  removed: Amount,
) {
  cane = "{roll.recipe()}{rejoining}stretch it to {20 * (kept + removed)}\n"
  expect_estimated(cane, "trim it to {20 * kept} into scrap", [kept, removed])
}

test "a twisted log that's split down its length has each color where the twist took it" {
  // Each half weighs 760 g. The top half is white for 0 of 180 degrees at the front, and for as
  // many as the twist at the back, so it's a quarter white after 90 degrees, and half after 180.
  halves = "slab a white 80 x 125 x 40\nslab b blue 80 x 125 x 40\nstack a b as it\nround it\n"
  (degrees, white_on_top) = each((0, 0), (90, 190), (-90, 190), (180, 380), (270, 443))
  [low, high] = last_grams("{halves}twist it {degrees}\nhalve it into a b by height")
    else panic("there are two halves")
  expect (high[0] - white_on_top).abs() <= 1 and (low[1] - white_on_top).abs() <= 1
}

test "each part of a cut gets the grams that the model's specks carry into it" {
  log = Other { is_log: true, sides: (9, 8, 9) }
  moves = each<List<Move>>(
    [:add_slab(:height, 9, false), :roll],
    [:add_slab(:height, 5, true), :twist(6), :turn(:height, 1)],
    [:round, :join(:length, [log], 1), :twist(9)],
    [:join(:width, [log], 1), :flatten(9, :neither), :roll, :turn(:width, 1), :twist(3)],
  )

  way = each(Way.all)
  var text = "", specks_by_part = [0; 3], volume = 0.0
  for index in 0..specks_in_slab {
    var model = Model { is_log: false, size: [200.0, 20.0, 100.0], speck: spread_speck(index) }
    text = "slab it white 200 x 100 x 20\n"
    for number, move in moves { text.add("{model.make(move, number)}\n") }
    model.face_knife(way)
    share = model.speck[Int(way)] / model.size[Int(way)] + 0.5
    specks_by_part[[0.15, 0.6].count(knife => knife <= share)] += 1
    volume = model.size[0] * model.size[1] * model.size[2]
      * if model.is_log { pi / 4.0 } else { 1.0 }
  }

  // The white slab weighs 760 g, and counting specks is good to a hundredth of that.
  for at, part in last_grams("{text}cut it into a b c by {way.name} at 15% 60%") {
    (white, blue) = (part[0], part[1])
    expect F64(white).is_near(760.0 * F64(specks_by_part[at]) / F64(specks_in_slab), 7.6)
    expect F64(white + blue).is_near(volume * 0.0019 * [0.15, 0.45, 0.4][at], 3.0)
  }
}

const specks_in_slab = 4000

// Spreads the specks evenly through the white slab.
fn spread_speck(index: Int) -> [F64; 3] {
  travel = vec3(0.819_172_513, 0.671_043_607, 0.549_700_478).scale(F64(index) + 0.5)
  place = travel.map(far => far - far.floor() - 0.5).times(vec3(200.0, 20.0, 100.0))
  [place.x, place.y, place.z]
}
