// These go from a recipe's text to a slice's pixels, and ask the models what those should be.
import vectors { Vec3, vec2, vec3 }
import ./picture { Picture }
import ./recipe
import ./sections { Gaze, Section, unit }
import ./session
import ./specks { Amount, Model, Move, Other, Way }

fn slice_of(text: Str, resolution: Resolution) -> Picture {
  slice_card(session.follow(recipe.parse(text)), 0, resolution).picture
}

fn Picture.pixel(self, column: Int, row: Int) -> Text {
  at = 3 * (row * @width + column)
  "#" + @rgb[at..at + 3].map(byte => Int(byte).hex(2)).join("")
}

// Eight boxes of different shades make a block, whose seams meet off its middle.
const block_size: Vec3<F64> = vec3(30.0, 20.0, 44.0)
const seams: Vec3<F64> = vec3(-4.0, 3.0, 7.0)

fn box_shade(is_right: Bool, is_top: Bool, is_back: Bool) -> Text {
  "#" + [is_right, is_top, is_back].map(is_far => if is_far { "e0" } else { "20" }).join("")
}

fn eight_boxes() -> Text {
  var text = ""
  for (slice, is_back, length) in [("front", false, 29), ("back", true, 15)] {
    for (row, is_top, height) in [("low", false, 13), ("high", true, 7)] {
      for (box, is_right, width) in [("left", false, 11), ("right", true, 19)] {
        text.add("color {slice}{row}{box} {box_shade(is_right, is_top, is_back)}\n")
        text.add("slab {box} {slice}{row}{box} {width} x {length} x {height}\n")
      }

      text.add("join left right as {row}\n")
    }

    text.add("stack low high as {slice}\n")
  }

  text + "join front back as it by length\n"
}

// Names the box that a place is in, or the face that it's beyond, and gives the shade there. Each
// of those regions is convex, so a pixel whose corners are all in one lies wholly in it.
fn region_of(place: Vec3<F64>) -> (Text, Text) {
  for way in Way.all {
    along = place.dot(unit(way))
    if along.abs() > block_size.dot(unit(way)) / 2.0 + 1e-9 {
      return ("beyond {way.name} {along > 0.0}", "#869696")
    }
  }

  ("inside", box_shade(place.x > seams.x, place.y > seams.y, place.z > seams.z))
}

type Tenths = Int where 0 <= it <= 10
type Lean = Int where -6 <= it <= 6

test "every pixel of any slice that lies within one lump has that lump's shade" (
  way: Way,
  at: Tenths,
  tilt: Lean,
  swing: Lean,
) {
  line = "slice it by {way.name} at {10 * at}% tilt {15 * tilt} swing {15 * swing}"
  drawn = slice_of(eight_boxes() + line, 24)
  center = unit(way).times(block_size).scale(F64(at) / 10.0 - 0.5)
  section = Section(block_size, Gaze(way, 15.0 * F64(tilt), 15.0 * F64(swing)), center)
  pixels = vec2(F64(drawn.width), F64(drawn.height))
  to_scale = section.span.scale(24.0 / max(section.span.x, section.span.y))
  expect (pixels - to_scale).max_abs_component() <= 0.501

  var checked = 0
  for row in 0..drawn.height {
    for column in 0..drawn.width {
      regions = [(0.001, 0.001), (0.999, 0.001), (0.001, 0.999), (0.999, 0.999)].map(((x, y)) => {
        region_of(section.place_at(vec2(F64(column) + x, F64(row) + y).over(pixels)))
      })

      if regions.all(region => region == regions[0]) {
        expect drawn.pixel(column, row) == regions[0].1
        checked += 1
      }
    }
  }

  expect 2 * checked > drawn.width * drawn.height
}

// These bury a white bead off the middle of a blue block.
const burial: List<Move> = [
  :add_slab(:width, 9, true),
  :add_slab(:width, 5, false),
  :add_slab(:height, 3, true),
  :add_slab(:height, 8, false),
  :add_slab(:length, 7, true),
  :add_slab(:length, 9, false),
]

test "the pixel where a speck of a buried bead is carried shows that bead" {
  log = Other { is_log: true, sides: (2, 2, 1) }
  block = Other { is_log: false, sides: (3, 1, 2) }
  moves = each<List<Move>>(
    [:flatten(7, :length), :roll, :twist(6)],
    [:twist(3), :turn(:height, 1), :flatten(9, :neither), :flip],
    [:round, :join(:length, [log, log], 1), :stretch(3), :twist(5), :square],
    [:join(:height, [block, log], 2), :cut_evenly(:height, 2), :turn(:width, 3)],
    [:roll, :cut_twice(:length, 3, 7), :flatten(9, :width), :turn(:length, 1)],
  )

  var model = Model {
    is_log: false,
    size: [5.0; 3],
    speck: [each(-1.1, 1.2), 0.3, each(-1.3, 0.9)],
  }

  var text = "color white #fff\ncolor blue #00f\nslab it white 5 x 5 x 5\n"
  for number, move in burial + moves { text.add("{model.make(move, number)}\n") }

  // The slice is placed so that it passes through the speck.
  (way, tilt, swing) =
    each((Way.length, 0.0, 0.0), (Way.width, -12.0, 0.0), (Way.height, 7.0, -9.0))
  gaze = Gaze(way, tilt, swing)
  size = vec3(model.size[0], model.size[1], model.size[2])
  speck = vec3(model.speck[0], model.speck[1], model.speck[2])
  from_middle = speck.dot(gaze.away) / unit(way).dot(gaze.away)
  distance = from_middle + size.dot(unit(way)) / 2.0
  drawn = slice_of("{text}slice it by {way.name} at {distance} tilt {tilt} swing {swing}", 80)

  shares = Section(size, gaze, unit(way).scale(from_middle)).shares_of(speck)
  column = (shares.x * F64(drawn.width)).floor().to_int() else panic("it's in the picture")
  row = (shares.y * F64(drawn.height)).floor().to_int() else panic("it's in the picture")
  expect drawn.pixel(column, row) == "#ffffff"

  // The bead is too small for that to be luck.
  expect 5 * drawn.rgb.chunks(3).filter(rgb => rgb[0] == 255).size < drawn.width * drawn.height
}

const white_under_blue = """
  color white #fff
  color blue #00f
  slab a white 60 x 60 x 15
  slab b blue 60 x 60 x 45
  stack a b as it

  """

fn Picture.shades(self) -> List<Text> {
  Set.of(List.filled_by(@width * @height, at => @pixel(at % @width, at / @width))).keys()
}

test "a stack that's cut apart at its seam has no blue on its white part" {
  steps = "cut it into low high by height at 15\nslice low by height at 100%"
  expect slice_of(white_under_blue + steps, 12).shades() == ["#ffffff"]
}

test "a slice along a seam isn't speckled, and shows the clay behind it" {
  steps = "round it\nsquare it\nslice it by height at 25%"
  expect slice_of(white_under_blue + steps, 12).shades() == ["#ffffff"]
}

// Ways to work a piece that leave its seams flat, and at the same shares of its sides.
table Detour  | lines: Str {
  straight_on | ""
  drawn_out   | "stretch it to 77\n"
  rounded     | "round it\nsquare it\n"
  untwisted   | "twist it 130\ntwist it -130\n"
  spun        | "turn it 90 about width\nturn it 270 about width\n"
  rejoined    | "cut it into p q by width at 37.7%\njoin p q as it\n"
}

type Depths = List<Amount> where 2 <= it.size <= 3
const primaries: List<Text> = ["#ff0000", "#00ff00", "#0000ff"]

// Joins slabs of the primaries in a row, one at a time, and works the row.
fn row_of_primaries(way: Way, depths: Depths, detour: Detour) -> Text {
  var text = ""
  for at, depth in depths {
    size = vec3(20.0, 20.0, 20.0) + unit(way).scale(F64(depth - 20))
    text.add("color c{at} {primaries[at]}\n")
    text.add("slab {if at == 0 { "it" } else { "new" }} c{at} {size.x} x {size.z} x {size.y}\n")
    if at > 0 { text.add("join it new as it by {way.name}\n") }
  }

  text + detour.lines
}

fn place_after(slabs: Size, depths: Depths) -> Text {
  "{100.0 * F64(depths[..slabs].sum()) / F64(depths.sum())}%"
}

test "a part that's cut along its seams shows only its own clay, on every face" (
  way: Way,
  depths: Depths,
  detour: Detour,
) {
  parts = List.filled_by(depths.size, at => "part{at}")
  knives = List.filled_by(depths.size - 1, at => place_after(at + 1, depths))
  var text = row_of_primaries(way, depths, detour)
  text.add("cut it into {parts.join(" ")} by {way.name} at {knives.join(" ")}\n")
  for part in parts {
    for face in Way.all { text.add("slice {part} by {face.name} at 0% 100%\n") }
  }

  followed = session.follow(recipe.parse(text))
  for at, part in parts {
    for face in 0..6 {
      expect slice_card(followed, 6 * at + face, 6).picture.shades() == [primaries[at]]
    }

    // From outside, each pixel is the backdrop, the part's primary in some light, or a mix of
    // those.
    form = followed.studio.bench.look_at(part).form
    outside = views.draw(followed.studio.clay, [form], :width, shades(followed), 12)
    for index, byte in outside.rgb { expect index % 3 == at or byte <= 0x96 }
  }
}

test "a slice along any seam shows just the slab on the far side of it" (
  way: Way,
  depths: Depths,
  detour: Detour,
) {
  is_next_farther = Gaze(way, 0.0, 0.0).away.dot(unit(way)) > 0.0
  for next in 1..depths.size {
    line = "slice it by {way.name} at {place_after(next, depths)}"
    expect slice_of(row_of_primaries(way, depths, detour) + line, 6).shades()
      == [primaries[if is_next_farther { next } else { next - 1 }]]
  }
}

test "a tile step's picture ends with the sheet from above, showing each slice's upper face" {
  // Each slice is red in front and blue behind, under a green top edge that's a third of its
  // height.
  cane = """
    color red #f00
    color blue #00f
    color green #0f0
    slab a red 15 x 4 x 10
    slab b blue 15 x 4 x 10
    cut a into a1 a2 a3 a4
    cut b into b1 b2 b3 b4
    join a1 b1 a2 b2 a3 b3 a4 b4 as cane by length
    slab edge green 15 x 8 x 5
    slab end green 15 x 90 x 15
    stack cane edge as cane
    join cane end as cane by length

    """

  (layout, expected) = each(
    ("", "gggggg/rrrrrr/rrrrrr/gggggg/rrrrrr/rrrrrr"),
    ("mirrored", "bbbrrr/bbbrrr/gggggg/gggggg/rrrbbb/rrrbbb"),
    ("woven", "rrgggg/rrgrrr/rrgrrr/gggrrg/rrrrrg/rrrrrg"),
  )

  followed = session.follow(recipe.parse("{cane}tile cane 2 x 2 thick 2 {layout} into sheet rest"))
  card = step_card(followed, none, followed.outcomes.size - 1, 9)
  expect card.notes.first() == "2 x 2 slices, from 8 mm of cane"
  expect card.notes.last() == "The outside, and the sheet from straight above"

  letters = Map<Text, Text>.of_pairs([("#ff0000", "r"), ("#00ff00", "g"), ("#0000ff", "b")])
  (left, top) = (card.picture.width - 6, (card.picture.height - 6) / 2)
  rows = List.filled_by(6, row => {
    List
      .filled_by(
        6,
        column => Text(letters.get(card.picture.pixel(left + column, top + row)) else "?"),
      )
      .join("")
  })

  expect rows.join("/") == expected
}

test "a trim's picture is that of a cut which gives the same two parts" {
  way = each(Way.all).name
  start = eight_boxes() + each("", "round it\n")
  by_hand = """
    cut it into near it far by {way} at 25% 75%
    join it near far as it by {way}
    halve it into it scrap by {way}
    """

  cut = session.follow(recipe.parse(start + by_hand))
  size = cut.studio.clay.size(cut.studio.bench.look_at("it").form)
  kept = (Axis.from_name(way) else panic("it's an axis")).of(size)
  trimmed = session.follow(recipe.parse("{start}trim it to {kept} by {way} into scrap"))
  [card, expected] = [trimmed, cut].map(done => step_card(done, none, done.outcomes.size - 1, 30))
    else panic("there are two")
  expect card.picture == expected.picture
  expect card.notes.map(note => Text(note.cut(':').0)) == ["it", "scrap"]
}
