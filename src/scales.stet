// Weighs slabs, and the parts of a cut.
import ./accuracy { is_nearest_or_near_tie, split_accurately }
import ./bench { Piece }
import ./census { Census }
import ./clay { Clay, FormId }
import ./space { Vector }
import ./splits { is_shared_fairly }
import ./weights { ColorId, Weights, grams_per_cubic_mm }

pub fn slab_grams(size: Vector) -> Size {
  grams = (size.x * size.y * size.z * grams_per_cubic_mm).round()
  grams.to_int(0, 1 << 56) else panic("a slab's size is checked when it's read")
}

// The fraction of a cut piece that each part holds, and how many of its samples have each color.
data Holdings { fractions: List<F64>, census: Census }

// Shares out the weights of a piece that was cut into these parts. If they all have the same mix,
// each color goes by their sizes. Otherwise sampling finds where each color lies, and only sets the
// ratios, so its errors can move a gram but never lose one.
pub fn weigh_parts(clay: Clay, whole: Weights, parts: [FormId], is_same_mix: Bool) -> List<Piece> {
  require not parts.is_empty()
  claim result.size == parts.size
  claim every color: ColorId {
    result.sum(piece => piece.weights.grams(color)) == whole.grams(color)
  }

  // Each part is less than a gram from its share of each color, and gets just that if it's whole.
  claim is_shared_fairly(
    whole,
    result.map(piece => piece.weights),
    fine_amounts(whole, holdings_of(clay, whole, parts, is_same_mix)),
  )

  // A piece of one color, cut in two, gives each part its share to the nearest gram.
  claim if parts.size == 2 and whole.sole_color() is some(color) {
    amounts = fine_amounts(whole, holdings_of(clay, whole, parts, is_same_mix))[color]
    every at in 0..2 {
      is_nearest_or_near_tie(
        result[at].weights.grams(color),
        whole.grams(color),
        amounts[at],
        amounts[0] + amounts[1],
      )
    }
  }

  holdings = holdings_of(clay, whole, parts, is_same_mix)
  (coarse, fine) = (coarse_amounts(whole, holdings), fine_amounts(whole, holdings))
  pieces_of(parts, split_accurately(whole, coarse, fine, parts.size))
}

fn pieces_of(forms: [FormId], weights: [Weights]) -> List<Piece> {
  require forms.size == weights.size
  claim result.map(piece => piece.weights) == weights
  claim every color: ColorId {
    result.sum(piece => piece.weights.grams(color)) == weights.sum(part => part.grams(color))
  }

  List.filled_by(forms.size, at => Piece { form: forms[at], weights: weights[at] })
}

fn holdings_of(clay: Clay, whole: Weights, parts: [FormId], is_same_mix: Bool) -> Holdings {
  var census = Census(parts.size, whole.color_count())
  if not is_same_mix { census.count(clay, parts, whole) }
  Holdings { fractions: fractions_of(parts.map(part => clay.shape(part).volume())), census }
}

// Parts that are equal but for a float's rounding get the same fraction, so that they really tie.
fn fractions_of(volumes: [F64]) -> List<F64> {
  total = volumes.sum()
  volumes.map(volume => {
    equals = volumes.filter(other => (other - volume).abs() < 1e-15 * total)
    equals.sum() / F64(equals.size) / total
  })
}

// How much of each color lies in each part, with the parts measured in billionths of the piece.
fn coarse_amounts(whole: Weights, holdings: Holdings) -> List<List<Size>> {
  List.filled_by(whole.color_count(), color => {
    samples = holdings.census.samples_of(color)
    List.filled_by(holdings.fractions.size, at => {
      samples[at] * max(count_of(holdings.fractions[at], 1e9), 1)
    })
  })
}

// The same to 15 digits, which is about all that a float has. Each part's rounding adds to the
// error in their sum, so more parts get finer units, as far as a Size can hold them.
fn fine_amounts(whole: Weights, holdings: Holdings) -> List<List<Size>> {
  units = 5e14 * F64(min(holdings.fractions.size, 128))
  List.filled_by(whole.color_count(), color => {
    samples = holdings.census.samples_of(color)
    List.filled_by(holdings.fractions.size, at => {
      count_of(holdings.fractions[at] * F64(samples[at]) / F64(holdings.census.per_part), units)
    })
  })
}

fn count_of(fraction: F64, units_in_whole: F64) -> Size {
  (fraction * units_in_whole).round().to_int(0, 1 << 56)
    else panic("a part is a fraction of the whole")
}
