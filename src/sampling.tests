fn cell_of(position: F64, cells: Int) -> Int {
  ((position + 1.0) / 2.0 * F64(cells)).floor().to_int(0, cells - 1) else panic("it's outside")
}

test "1,024 scattered points lie one in each of 1,024 layers, and two in each of 512 cubes" {
  cells = each((1024, 1, 1), (1, 1024, 1), (1, 1, 1024), (8, 8, 8))
  var counts = Map<(Int, Int, Int), Int>()
  for index in 0..1024 {
    place = point(:block, index)
    counts.increment(
      (cell_of(place.x, cells.0), cell_of(place.y, cells.1), cell_of(place.z, cells.2))
    )
  }

  expect counts.values().all(count => count * cells.0 * cells.1 * cells.2 == 1024)
}
