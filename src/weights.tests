test "joining adds up each color by itself" {
  joined = Weights.of(2, 30).plus(Weights.of(0, 5)).plus(Weights.of(2, 1))
  expect joined.by_color == [5, 0, 31]
  expect joined.grams(2) == 31 and joined.grams(7) == 0
}

test "each color is cut by its own ratio, and an odd gram goes to the near side" {
  weights = Weights { by_color: [91, 40, 40, 100] }
  (near, far) = weights.split([
    Ratio { near: 1, far: 1 },
    Ratio { near: 0, far: 9 },
    Ratio { near: 9, far: 0 },
    Ratio { near: 1, far: 2 },
  ])
  expect near.by_color == [46, 0, 40, 33]
  expect far.by_color == [45, 40, 0, 67]
}

test "the sides of a cut join up to the whole" (colors: List<(Size, Ratio)>) {
  weights = Weights { by_color: colors.map(color => color.0) }
  (near, far) = weights.split(colors.map(color => color.1))
  expect near.plus(far) == weights
}
