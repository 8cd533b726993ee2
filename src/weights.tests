test "joining adds up each color by itself" {
  joined = Weights.of(2, 30).plus(Weights.of(0, 5)).plus(Weights.of(2, 1))
  expect joined.by_color == [5, 0, 31]
  expect joined.grams(2) == 31 and joined.grams(7) == 0
}

// Has a row of grams for each part.
fn split_of(grams: [Size], amounts: [List<Size>]) -> List<List<Size>> {
  Weights { by_color: copy grams }.split(amounts, amounts[0].size).map(part => part.by_color)
}

test "each color is cut by its own ratio, and an odd gram goes to the near side" {
  expect split_of([91, 40, 40, 100], [[1, 1], [0, 9], [9, 0], [1, 2]])
    == [[46, 0, 40, 33], [45, 40, 0, 67]]
}

test "the odd grams of several colors go to the parts in turn" {
  expect split_of([41, 41, 34, 21], List.filled(4, [7, 7, 7, 7]))
    == [[11, 10, 8, 6], [10, 11, 8, 5], [10, 10, 9, 5], [10, 10, 9, 5]]
}

test "a part that's owed a gram isn't paid in a color that it doesn't hold" {
  expect split_of([1, 1], [[1, 1, 0], [1, 0, 1]]) == [[1, 0], [0, 0], [0, 1]]
}

type Ratio = (Size, Size, Size) where it.0 + it.1 + it.2 > 0

test "the parts of a cut join up to the whole" (colors: List<(Size, Ratio)>) {
  weights = Weights { by_color: colors.map(color => color.0) }
  amounts: List<List<Size>> = colors.map(((_, (a, b, c))) => [a, b, c])
  [near, middle, far] = weights.split(amounts, 3) else panic("there are three parts")
  expect near.plus(middle).plus(far) == weights
}

type Parts = Int where 2 <= it <= 9

test "equal parts weigh the same, but for an odd gram in each of the earliest" (
  by_color: List<u16>,
  parts: Parts,
) {
  weights = Weights { by_color: by_color.map(grams => Int(grams)) }
  whole = weights.by_color.sum()
  for at, part in weights.split(List.filled(by_color.size, List.filled(parts, 5)), parts) {
    expect part.by_color.sum() == whole / parts + if at < whole % parts { 1 } else { 0 }
  }
}
