// How many whole grams of each color a piece holds, and how a join adds them up.

pub const grams_per_cubic_mm = 0.0019  // moist clay

// A color's position in the recipe's palette.
pub type ColorId = Size

// Colors past the end of the list weigh nothing.
pub type Weights { by_color: List<Size> = [] }

pub fn Weights.none() -> Weights {
  claim every color: ColorId { result.grams(color) == 0 }

  Weights {}
}

pub fn Weights.of(color: ColorId, grams: Size) -> Weights {
  claim every other: ColorId {
    result.grams(other) == if other == color { grams } else { 0 }
  }

  Weights { by_color: List.filled_by(color + 1, other => if other == color { grams } else { 0 }) }
}

// The list has the grams of each color, in the palette's order.
pub fn Weights.from_list(take by_color: List<Size>) -> Weights { Weights { by_color } }

pub fn Weights.grams(self, color: ColorId) -> Size {
  if color < @by_color.size { @by_color[color] } else { 0 }
}

// No color from this one on has any weight.
pub fn Weights.color_count(self) -> Size { @by_color.size }

// The only color that has any weight, if there's just one.
pub fn Weights.sole_color(self) -> ColorId? {
  claim every color: ColorId {
    (result == color)
      == (@grams(color) > 0 and every other: ColorId { other == color or @grams(other) == 0 })
  }

  first = try @by_color.find_where(grams => grams > 0)
  last = try @by_color.find_last_where(grams => grams > 0)
  if first == last { first } else { none }
}

pub fn Weights.plus(self, other: Weights) -> Weights {
  claim every color: ColorId { result.grams(color) == @grams(color) + other.grams(color) }

  colors = max(@by_color.size, other.by_color.size)
  Weights { by_color: List.filled_by(colors, color => @grams(color) + other.grams(color)) }
}
