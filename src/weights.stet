// How many whole grams of each color a piece holds, and how joins and cuts pass them on.

// A color's position in the recipe's palette.
pub type ColorId = Size

// Colors past the end of the list weigh nothing.
pub type Weights { by_color: List<Size> = [] }

pub fn Weights.none() -> Weights {
  claim every color: ColorId { result.grams(color) == 0 }

  Weights {}
}

pub fn Weights.of(color: ColorId, grams: Size) -> Weights {
  claim every other: ColorId {
    result.grams(other) == if other == color { grams } else { 0 }
  }

  Weights { by_color: List.filled_by(color + 1, other => if other == color { grams } else { 0 }) }
}

pub fn Weights.grams(self, color: ColorId) -> Size {
  if color < @by_color.size { @by_color[color] } else { 0 }
}

// No color from this one on has any weight.
pub fn Weights.color_count(self) -> Size { @by_color.size }

pub fn Weights.plus(self, other: Weights) -> Weights {
  claim every color: ColorId { result.grams(color) == @grams(color) + other.grams(color) }

  colors = max(@by_color.size, other.by_color.size)
  Weights { by_color: List.filled_by(colors, color => @grams(color) + other.grams(color)) }
}

// How much of a color lies on each side of a cut, in any unit.
pub data Ratio { near: Size, far: Size } where near + far > 0

// The near side's share of `grams`, to the nearest gram.
fn Ratio.near_share(self, grams: Size) -> Size {
  claim result <= grams
  claim 2 * (result * (@near + @far) - grams * @near).abs() <= @near + @far

  // A side that has none of a color is given none of its weight.
  claim if @near == 0 { result == 0 }
  claim if @far == 0 { result == grams }

  whole = i128(@near) + i128(@far)
  Int((2 * i128(grams) * i128(@near) + whole) / (2 * whole))
}

// Returns the weights on the near and the far side of a cut. There's a ratio for each color.
pub fn Weights.split(self, ratios: [Ratio]) -> (Weights, Weights) {
  claim every color: ColorId {
    result.0.grams(color) + result.1.grams(color) == @grams(color)
  }

  near = List.filled_by(@by_color.size, color => ratios[color].near_share(@by_color[color]))
  far: List<Size> = List.filled_by(@by_color.size, color => @by_color[color] - near[color])
  (Weights { by_color: near }, Weights { by_color: far })
}
