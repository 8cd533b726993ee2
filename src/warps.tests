// The middles of an n by n grid of cells over the square.
fn grid(n: Int) -> List<Vector> {
  middle = List.filled_by(n, i => (2.0 * F64(i) + 1.0) / F64(n) - 1.0)
  middle.flat_map(y => middle.map(x => vec3(x, y, 0.3)))
}

test "squaring undoes rounding" {
  for point in grid(21) {
    disc = Warp.squared.undo(point)
    expect disc.xy().length() < 1.0
    expect (Warp.rounded.undo(disc) - point).length() < 1e-12
  }
}

test "every part of a block gets its fair share of the log" {
  warp = each(Warp.rounded, Warp.rolled(0.3), Warp.rolled(1.0), Warp.rolled(4.6))
  disc = grid(300).filter(point => point.xy().length() < 1.0)
  var counts = [0; 16]
  for point in disc {
    before = warp.undo(point)
    column = (2.0 * before.x + 2.0).floor().to_int(0, 3) else panic("it left the block")
    row = (2.0 * before.y + 2.0).floor().to_int(0, 3) else panic("it left the block")
    counts[4 * row + column] += 1
  }

  for count in counts {
    expect (16.0 * F64(count) / F64(disc.size)).is_near(1.0, 0.03)
  }
}

test "a roll's core and rim trace to somewhere in the sheet" {
  point = each(vec3(0.0, 0.0, 0.0), vec3(0.0, -1.0, 0.0), vec3(1.0, 0.0, 0.0))
  before = Warp.rolled(each(0.01, 0.75, 3.0, 5000.0)).undo(point)
  expect before.max_abs_component() < 1.0 + 1e-9
}
