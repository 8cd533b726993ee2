// Weighs slabs, and the parts of a cut.
import ./bench { Piece }
import ./census { Census }
import ./clay { Clay, FormId }
import ./space { Vector }
import ./splits { is_shared_fairly, nanograms_per_gram }
import ./weights { ColorId, Weights, grams_per_cubic_mm }

pub fn slab_grams(size: Vector) -> Size {
  grams = (size.x * size.y * size.z * grams_per_cubic_mm).round()
  grams.to_int(0, 1 << 56) else panic("a slab's size is checked when it's read")
}

// The fraction of a cut piece that each part holds, and how many of its samples have each color.
data Holdings { fractions: List<F64>, census: Census }

// Shares out the weights of a piece that was cut into these parts. If they all have the same mix,
// each color goes by their sizes. Otherwise sampling finds where each color lies, and only sets the
// ratios, so its errors can move a gram but never lose one.
pub fn weigh_parts(clay: Clay, whole: Weights, parts: [FormId], is_same_mix: Bool) -> List<Piece> {
  require not parts.is_empty()
  claim result.size == parts.size
  claim every color: ColorId {
    result.sum(piece => piece.weights.grams(color)) == whole.grams(color)
  }

  // Each part is less than a gram from its share of each color, and gets just that if it's whole.
  claim is_shared_fairly(
    whole,
    result.map(piece => piece.weights),
    fine_amounts(whole, holdings_of(clay, whole, parts, is_same_mix)),
  )

  // A piece of one color, cut in two, gives each part its share to the nearest gram.
  claim if parts.size == 2 and whole.sole_color() is some(color) {
    amounts = fine_amounts(whole, holdings_of(clay, whole, parts, is_same_mix))[color]
    every at in 0..2 {
      is_nearest(
        result[at].weights.grams(color),
        whole.grams(color),
        amounts[at],
        amounts[0] + amounts[1],
      )
    }
  }

  holdings = holdings_of(clay, whole, parts, is_same_mix)
  amounts = List.filled_by(whole.color_count(), color => amounts_of(color, holdings))
  var weights = splits.split(whole, amounts, parts.size)

  // Billionths are too coarse for a very heavy piece, or for a share that's close to a tie. But
  // they come first, so that a real tie falls the same way in every kind of cut.
  fine = fine_amounts(whole, holdings)
  var is_too_coarse = not splits.allows_split(whole, weights, fine)
  if parts.size == 2 and whole.sole_color() is some(color) {
    prove fine[color].sum() == fine[color][0] + fine[color][1]
    prove weights[0].grams(color) + weights[1].grams(color) == whole.grams(color)
    if misses_nearest(weights[0].grams(color), whole.grams(color), fine[color]) {
      is_too_coarse = true
    }
  }

  if is_too_coarse { weights = splits.split(whole, fine, parts.size) }
  pieces_of(parts, weights)
}

fn pieces_of(forms: [FormId], weights: [Weights]) -> List<Piece> {
  require forms.size == weights.size
  claim result.map(piece => piece.weights) == weights
  claim every color: ColorId {
    result.sum(piece => piece.weights.grams(color)) == weights.sum(part => part.grams(color))
  }

  List.filled_by(forms.size, at => Piece { form: forms[at], weights: weights[at] })
}

// The share is at most half a gram from its exact value. Within a nanogram of a tie, which allows
// for a float's rounding, either gram will do.
spec fn is_nearest(share: Int, grams: Int, amount: Int, whole: Int) -> Bool {
  (share * whole - grams * amount).abs() * 1_000_000_000 <= whole * 500_000_001
}

// Whether this share for the first of two parts is more than a nanogram beyond a tie.
fn misses_nearest(share: Size, grams: Size, amounts: [Size]) -> Bool {
  require amounts.size == 2
  claim result == not is_nearest(share, grams, amounts[0], amounts[0] + amounts[1])
  claim result == not is_nearest(grams - share, grams, amounts[1], amounts[0] + amounts[1])

  miss = i128(share) * i128(amounts[1]) - i128(grams - share) * i128(amounts[0])
  max(miss, -miss) * nanograms_per_gram > i128(amounts.sum()) * (nanograms_per_gram / 2 + 1)
}

fn holdings_of(clay: Clay, whole: Weights, parts: [FormId], is_same_mix: Bool) -> Holdings {
  var census = Census(parts.size, whole.color_count())
  if not is_same_mix { census.count(clay, parts, whole) }
  Holdings { fractions: fractions_of(parts.map(part => clay.shape(part).volume())), census }
}

// Parts that are equal but for a float's rounding get the same fraction, so that they really tie.
fn fractions_of(volumes: [F64]) -> List<F64> {
  total = volumes.sum()
  volumes.map(volume => {
    equals = volumes.filter(other => (other - volume).abs() < 1e-15 * total)
    equals.sum() / F64(equals.size) / total
  })
}

// How much of a color lies in each part, with the parts measured in billionths of the piece.
fn amounts_of(color: ColorId, holdings: Holdings) -> List<Size> {
  samples = holdings.census.samples_of(color)
  List.filled_by(
    holdings.fractions.size,
    at => samples[at] * max(count_of(holdings.fractions[at], 1e9), 1),
  )
}

// The same for every color, to 15 digits, which is about all that a float has. Each part's rounding
// adds to the error in their sum, so more parts get finer units, as far as a Size can hold them.
fn fine_amounts(whole: Weights, holdings: Holdings) -> List<List<Size>> {
  units = 5e14 * F64(min(holdings.fractions.size, 128))
  List.filled_by(whole.color_count(), color => {
    samples = holdings.census.samples_of(color)
    List.filled_by(holdings.fractions.size, at => {
      count_of(holdings.fractions[at] * F64(samples[at]) / F64(holdings.census.per_part), units)
    })
  })
}

fn count_of(fraction: F64, units_in_whole: F64) -> Size {
  (fraction * units_in_whole).round().to_int(0, 1 << 56)
    else panic("a part is a fraction of the whole")
}
