const white = 0
const blue = 1

fn is_near(a: Vector, b: Vector) -> Bool { (a - b).length() < 1e-6 }

// 100 wide and 60 long, with 5 of white under 15 of blue.
fn Clay.two_layers(edit self) -> FormId {
  bottom = @slab(white, vec3(100.0, 5.0, 60.0))
  top = @slab(blue, vec3(100.0, 15.0, 60.0))
  @join([bottom, top], :height)
}

fn Clay.cut(edit self, piece: FormId, axis: Axis, knife: F64) -> (FormId, FormId) {
  ready = @ready_to_cut(piece, axis)
  near = @portion(ready, axis, 0.0, knife)
  (near, @portion(ready, axis, knife, 1.0))
}

test "a stack lists its parts from the bottom" {
  var clay = Clay.new()
  stack = clay.two_layers()
  expect is_near(clay.size(stack), vec3(100.0, 20.0, 60.0))
  expect clay.trace(stack, vec3(0.0, -0.51, 0.0)).color == white
  expect clay.trace(stack, vec3(0.0, -0.49, 0.0)).color == blue
  expect is_near(clay.trace(stack, vec3(0.3, 0.25, -0.7)).point, vec3(0.3, 0.0, -0.7))
}

test "a part that doesn't fit is pressed to the first one's face" {
  var clay = Clay.new()
  wide = clay.slab(white, vec3(100.0, 10.0, 60.0))
  narrow = clay.slab(blue, vec3(50.0, 10.0, 30.0))
  stack = clay.join([wide, narrow], :height)
  expect is_near(clay.size(stack), vec3(100.0, 12.5, 60.0))
  expect clay.trace(stack, vec3(0.9, 0.61, 0.9)).color == blue
}

test "flattening and stretching keep the volume" {
  var clay = Clay.new()
  stack = clay.two_layers()
  for (spread, size) in [
    (Spread.both_ways, vec3(200.0, 5.0, 120.0)),
    (Spread.keeping_width, vec3(100.0, 5.0, 240.0)),
    (Spread.keeping_length, vec3(400.0, 5.0, 60.0)),
  ] {
    flat = clay.flatten(stack, 5.0, spread)
    expect is_near(clay.size(flat), size)
  }

  long = clay.stretch(stack, 240.0)
  expect is_near(clay.size(long), vec3(50.0, 10.0, 240.0))
}

test "a cut piece that's put back together is as it was" {
  var clay = Clay.new()
  stack = clay.two_layers()
  axis = each(Axis.all)
  (near, far) = clay.cut(stack, axis, 0.3)
  whole = clay.join([near, far], axis)
  point = vec3(each(-0.9, 0.2), each(-0.8, 0.6), each(-0.7, 0.4))
  expect is_near(clay.size(whole), clay.size(stack))
  expect clay.trace(whole, point).lump == clay.trace(stack, point).lump
  expect is_near(clay.trace(whole, point).point, clay.trace(stack, point).point)
}

test "clay that's been kneaded a hundred times still holds both colors" {
  var clay = Clay.new()
  var dough = clay.two_layers()
  for _ in 0..100 {
    (left, right) = clay.cut(dough, :width, 0.5)
    stacked = clay.join([left, right], :height)
    dough = clay.flatten(stacked, 20.0, :keeping_length)
  }

  heights = List.filled_by(1000, i => F64(i) / 500.0 - 0.999)
  expect 200 < heights.count(y => clay.trace(dough, vec3(0.1, y, 0.1)).color == white) < 300
}

test "a roll winds from the left edge, with the top face inside and the seam underneath" {
  var clay = Clay.new()
  sheet = clay.two_layers()
  thin = clay.flatten(sheet, 4.0, :keeping_length)
  log = clay.roll_up(thin)
  diameter = (4.0 * 500.0 * 4.0 / pi).sqrt()
  expect clay.shape(log).outline == :log and is_near(clay.size(log), vec3(diameter, diameter, 60.0))
  expect clay.trace(log, vec3(0.001, 0.0, 0.0)).point.x < -0.99
  expect clay.trace(log, vec3(-0.05, -0.9987, 0.0)).point.x > 0.99
  expect clay.trace(log, vec3(0.0, 0.9999, 0.0)).color == white

  // Going inward, the same color comes around again after each thickness of the sheet.
  for turn in 1..5 {
    face = 1.0 - F64(turn) * 8.0 / diameter
    expect clay.trace(log, vec3(0.001, -face + 0.01, 0.0)).color == white
    expect clay.trace(log, vec3(0.001, -face - 0.01, 0.0)).color == blue
  }
}

test "a twist holds the front still and turns the back clockwise" {
  var clay = Clay.new()
  stack = clay.two_layers()
  piece = if each(false, true) { clay.round(stack) } else { stack }
  twisted = clay.twist(piece, 90.0)
  expect clay.shape(twisted) == clay.shape(piece)
  expect clay.trace(twisted, vec3(0.0, -0.8, -1.0)).color == white
  expect clay.trace(twisted, vec3(0.0, -0.8, 1.0)).color == blue
  expect clay.trace(twisted, vec3(-0.8, 0.0, 1.0)).color == white
}

test "a quarter turn brings the bottom to the left" {
  var clay = Clay.new()
  stack = clay.two_layers()
  turned = clay.turn(stack, :length, 1)
  expect is_near(clay.size(turned), vec3(20.0, 100.0, 60.0))
  expect clay.trace(turned, vec3(-0.8, 0.0, 0.0)).color == white
  expect clay.trace(turned, vec3(0.0, -0.8, 0.0)).color == blue
}

test "logs stay round only when they're cut or joined end to end" {
  var clay = Clay.new()
  stack = clay.two_layers()
  log = clay.round(stack)
  axis = each(Axis.all)
  (near, far) = clay.cut(log, axis, 0.25)
  pair = clay.join([log, log], axis)
  for piece in [near, far, pair] {
    expect (clay.shape(piece).outline == :log) == (axis == :length)
  }

  expect clay.shape(near).volume().is_near(30_000.0, 1e-6)
  expect clay.shape(pair).volume().is_near(240_000.0, 1e-6)
}

fn Clay.thinnest_ply(self, piece: FormId, point: Vector) -> Ply {
  @plies_at(piece, point).min_by(ply => ply.thickness) else panic("every point is in a slab")
}

test "a ply thins as its piece is flattened, and turns with it" {
  var clay = Clay.new()
  stack = clay.two_layers()
  flat = clay.flatten(stack, 2.0, :both_ways)
  turned = clay.turn(flat, :length, 1)
  ply = clay.thinnest_ply(turned, vec3(-0.9, 0.0, 0.0))
  expect ply.thickness.is_near(0.5, 1e-6) and is_near(ply.normal.abs(), vec3(1.0, 0.0, 0.0))
}

test "a cut trims a ply" {
  var clay = Clay.new()
  stack = clay.two_layers()
  flipped = clay.turn(stack, :length, 2)
  (near, _) = clay.cut(flipped, :height, 0.8)
  expect clay.thinnest_ply(near, vec3(0.0, 0.95, 0.0)).thickness.is_near(1.0, 1e-6)
}

test "a rolled ply is as thick as its band in the log is wide" {
  var clay = Clay.new()
  base = clay.slab(white, vec3(900.0, 2.0, 50.0))
  skin = clay.slab(blue, vec3(900.0, 1.0, 50.0))
  stack = clay.join([base, skin], :height)
  log = clay.roll_up(stack)
  radius = clay.size(log).x / 2.0

  // This crosses one whole turn of the sheet, in steps of a micron.
  points = List.filled_by(3000, i => vec3(0.0, (12.0 + F64(i) / 1000.0) / radius, 0.0))
  band = points.filter(point => clay.trace(log, point).color == blue)
  ply = clay.thinnest_ply(log, band[band.size / 2])
  expect ply.thickness.is_near(F64(band.size) / 1000.0, 0.03)
  expect is_near(ply.normal, vec3(0.0, -1.0, 0.0))
}

test "a roll's rates are those of its tracing, away from its ends" {
  point = vec3(0.3, 0.5, 0.1)
  axis = each(Axis.all)
  roll = Warp.rolled(40.3)
  nudge = axis.direction().scale(1e-7)
  measured = (roll.undo(point + nudge) - roll.undo(point)).scale(1e7)
  rates = (roll.rates_of_bending(point) else panic("a roll has them"))[Int(axis)]
  expect (rates - measured).abs().y <= 0.02 * measured.abs().y
  expect (rates - measured).abs().x <= 0.02 * measured.abs().x
}
