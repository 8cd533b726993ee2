test "joining adds up each color by itself" {
  joined = Weights.of(2, 30).plus(Weights.of(0, 5)).plus(Weights.of(2, 1))
  expect joined.by_color == [5, 0, 31]
  expect joined.grams(2) == 31 and joined.grams(7) == 0
}
