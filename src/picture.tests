const window = Window { low: vec2(-2.0, 0.0), high: vec2(2.0, 2.0) }

test "rows run from the top, and a shade comes out as it went in" {
  rust = light_of(colors.rgb(160, 80, 1))
  picture = paint(window, 4, at => if at.x < -1.0 and at.y > 1.0 { rust } else { Vec3.zero() })
  expect picture.ppm() == concat(["P6\n4 2\n255\n", [160, 80, 1], List.filled(21, u8(0))])
}

test "layers finer than a pixel blend" {
  picture =
    paint(window, 4, at => vec3(1.0, 1.0, 1.0).scale(at.y.floor_mod(0.5) * 4.0).map(v => v.floor()))

  // Half of full light is 188.
  expect picture.rgb.all(byte => 175 < byte < 200)
}

test "a sliver is still one pixel high" {
  sliver = Window { low: vec2(0.0, 0.0), high: vec2(100.0, 0.001) }
  picture = paint(sliver, 10, _ => Vec3.zero())
  expect (picture.width, picture.height) == (10, 1)
}

test "two pictures side by side are level" {
  dot = Picture { width: 1, height: 1, rgb: [1, 1, 1] }
  bar = Picture { width: 1, height: 3, rgb: [2, 2, 2, 3, 3, 3, 4, 4, 4] }
  both = dot.beside(bar, 1)
  empty = backdrop.red()
  expect (both.width, both.height) == (3, 3)
  expect both.rgb.chunks(3).map(rgb => rgb[0]) == [empty, empty, 2, 1, empty, 3, empty, empty, 4]
}

test "a random mix of black and white has no specks of either" {
  picture = paint(window, 60, at => vec3(1.0, 1.0, 1.0).scale(F64(splitmix.mix(at.x.bits()) & 1)))
  for row in picture.rgb.chunks(3 * 60) { expect row[3..].all(byte => 0 < byte < 255) }
}
