fn listed(weights: Weights) -> List<Size> {
  List.filled_by(weights.color_count(), color => weights.grams(color))
}

// Has a row of grams for each part.
fn split_of(grams: [Size], amounts: [List<Size>]) -> List<List<Size>> {
  split(Weights.from_list(copy grams), amounts, amounts[0].size).map(listed)
}

test "each color is cut by its own ratio, and an odd gram goes to the near side" {
  expect split_of([91, 40, 40, 100], [[1, 1], [0, 9], [9, 0], [1, 2]])
    == [[46, 0, 40, 33], [45, 40, 0, 67]]
}

test "the odd grams of several colors go to the parts in turn" {
  expect split_of([41, 41, 34, 21], List.filled(4, [7, 7, 7, 7]))
    == [[11, 10, 8, 6], [10, 11, 8, 5], [10, 10, 9, 5], [10, 10, 9, 5]]
}

test "a part that's owed a gram isn't paid in a color that it doesn't hold" {
  expect split_of([1, 1], [[1, 1, 0], [1, 0, 1]]) == [[1, 0], [0, 0], [0, 1]]
}

type Ratio = (Size, Size, Size) where it.0 + it.1 + it.2 > 0

test "the parts of a cut join up to the whole" (colors: List<(Size, Ratio)>) {
  weights = Weights.from_list(colors.map(color => color.0))
  amounts: List<List<Size>> = colors.map(((_, (a, b, c))) => [a, b, c])
  [near, middle, far] = split(weights, amounts, 3) else panic("there are three parts")
  expect near.plus(middle).plus(far) == weights
}

type Parts = Int where 2 <= it <= 9

test "equal parts weigh the same, but for an odd gram in each of the earliest" (
  by_color: List<u16>,
  parts: Parts,
) {
  weights = Weights.from_list(by_color.map(grams => Int(grams)))
  whole = listed(weights).sum()
  for at, part in split(weights, List.filled(by_color.size, List.filled(parts, 5)), parts) {
    expect listed(part).sum() == whole / parts + if at < whole % parts { 1 } else { 0 }
  }
}
