import ./clay { Clay }

const shades: List<Light> = [vec3(1.0, 0.0, 0.0), vec3(0.0, 1.0, 0.0), vec3(0.0, 0.0, 1.0)]

// A cube of 20 mm. Its back half is blue, and its front half is red on the left and green on the
// right. Its top quarter is green throughout.
fn cube(edit clay: Clay) -> FormId {
  red = clay.slab(0, vec3(10.0, 15.0, 10.0))
  green = clay.slab(1, vec3(10.0, 15.0, 10.0))
  blue = clay.slab(2, vec3(20.0, 15.0, 10.0))
  lid = clay.slab(1, vec3(20.0, 5.0, 20.0))
  front = clay.join([red, green], :width)
  base = clay.join([front, blue], :length)
  clay.join([base, lid], :height)
}

// Has a letter for each pure pixel, a dot for the backdrop, and a slash between rows.
fn letters(drawn: Picture) -> Text {
  pixels = drawn.rgb.chunks(3).map(rgb => match rgb {
    [255, 0, 0] => "r"
    [0, 255, 0] => "g"
    [0, 0, 255] => "b"
    [0x86, 0x96, 0x96] => "."
    else => "?"
  })

  pixels.chunks(drawn.width).map(row => row.join("")).join("/")
}

fn slice_of_cube(plane: Plane) -> Text {
  var clay = Clay.new()
  form = cube(edit clay)
  letters(draw(clay, form, plane, shades, 4))
}

test "slices are seen from the front, from the right and from above" {
  expect slice_of_cube(Plane { axis: :length, fraction: 0.0 }) == "gggg/rrgg/rrgg/rrgg"
  expect slice_of_cube(Plane { axis: :length, fraction: 1.0 }) == "gggg/bbbb/bbbb/bbbb"
  expect slice_of_cube(Plane { axis: :width, fraction: 0.2 }) == "gggg/rrbb/rrbb/rrbb"
  expect slice_of_cube(Plane { axis: :height, fraction: 0.5 }) == "bbbb/bbbb/rrgg/rrgg"
}

test "a slanted slice leans away at its top, or at its right" {
  expect slice_of_cube(Plane { axis: :length, fraction: 0.5, tilt: 10.0 }) == "gggg/bbbb/rrgg/rrgg"
  expect slice_of_cube(Plane { axis: :length, fraction: 0.5, swing: 10.0 }) == "gggg/rrbb/rrbb/rrbb"
  expect slice_of_cube(Plane { axis: :length, fraction: 0.5, swing: -10.0 })
    == "gggg/bbgg/bbgg/bbgg"
}

test "a slanted slice is shown at its true size" {
  window = Plane { axis: :length, fraction: 0.5, swing: 60.0 }.window(vec3(30.0, 10.0, 200.0))
  expect (window.size() - vec2(60.0, 10.0)).length() < 1e-9
}

test "a log's slice is round" {
  var clay = Clay.new()
  slab = clay.slab(0, vec3(30.0, 10.0, 20.0))
  log = clay.roll_up(slab)
  drawn = letters(draw(clay, log, Plane { axis: :length, fraction: 0.5 }, shades, 100))
  expect drawn.starts_with("....")
    and 7600 < drawn.count("r") < 7854
    and 1900 < drawn.count(".") < 2146
}

type Tenths = Int where 0 <= it <= 10
type Angle = Int where -6 <= it <= 6

test "every plane has something to show" (axis: Axis, at: Tenths, tilt: Angle, swing: Angle) {
  plane = Plane { axis, fraction: F64(at) / 10.0, tilt: 15.0 * F64(tilt), swing: 15.0 * F64(swing) }
  size = plane.window(each(vec3(20.0, 20.0, 20.0), vec3(0.001, 100_000.0, 7.0))).size()

  // A slanted plane through the middle of a face meets only half of that face's side.
  expect size.x > 0.000_499 and size.y > 0.000_499
}
