// Weighs slabs, and the parts of a cut.
import ./bench { Piece }
import ./clay { Clay, FormId }
import ./sampling
import ./space { Vector }
import ./weights { ColorId, Weights }

const grams_per_cubic_mm = 0.0019  // moist clay

pub fn slab_grams(size: Vector) -> Size {
  grams = (size.x * size.y * size.z * grams_per_cubic_mm).round()
  grams.to_int(0, 1 << 56) else panic("a slab's size is checked when it's read")
}

const samples_per_part = 16_384

// How much of a cut piece one part holds, in all and of each color, in a unit of its own.
data Holding { room: Size, by_color: List<Size> }

// Shares out the weights of a piece that was cut into these parts. Sampling finds where each color
// lies, and only sets the ratios, so its errors can move a gram but never lose one.
pub fn weigh_parts(clay: Clay, whole: Weights, parts: [FormId]) -> List<Piece> {
  require not parts.is_empty()
  claim result.size == parts.size
  claim every color: ColorId {
    result.sum(piece => piece.weights.grams(color)) == whole.grams(color)
  }

  volume = parts.sum(part => clay.shape(part).volume())
  holdings = parts.map(part => holding(clay, part, volume, whole.color_count()))
  amounts = List.filled_by(whole.color_count(), color => amounts_of(color, holdings))
  weights = whole.split(amounts, parts.size)
  List.filled_by(parts.size, at => Piece { form: parts[at], weights: weights[at] })
}

fn holding(clay: Clay, part: FormId, whole_volume: F64, color_count: Size) -> Holding {
  shape = clay.shape(part)
  billionths = max((shape.volume() / whole_volume * 1e9).round(), 1.0)
  room = billionths.to_int() else panic("a part is a fraction of the whole")
  var by_color = List<Size>.filled(color_count, 0)
  for index in 0..samples_per_part {
    by_color[clay.trace(part, sampling.point(shape.outline, index)).color] += room
  }

  Holding { room, by_color }
}

// A color that's too scarce for any sample to meet is shared by volume.
fn amounts_of(color: ColorId, holdings: [Holding]) -> List<Size> {
  is_met = holdings.any(part => part.by_color[color] > 0)
  holdings.map(part => if is_met { part.by_color[color] } else { part.room })
}
