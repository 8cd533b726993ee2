// Chooses how finely a cut's parts are measured when its grams are split.
//
// Coarse amounts hide the last digits of a float, so a real tie falls the same way in every kind of
// cut. But they can be too coarse for a very heavy piece, or for a share that's close to a tie. So
// their split is only a proposal, which is checked against the fine amounts.
import ./splits { nanograms_per_gram }
import ./weights { Weights }

// scales.weigh_parts claims what the result has to be.
pub fn split_accurately(
  whole: Weights,
  coarse: [List<Size>],
  fine: [List<Size>],
  parts: Size,
) -> List<Weights> {
  proposal = splits.split(whole, coarse, parts)
  if is_accurate(whole, proposal, fine) { proposal } else { splits.split(whole, fine, parts) }
}

// Every share has to be fair, and one color that's cut in two has to go to the nearest gram.
fn is_accurate(whole: Weights, parts: [Weights], amounts: [List<Size>]) -> Bool {
  if not splits.allows_split(whole, parts, amounts) { return false }
  if parts.size != 2 { return true }
  color = whole.sole_color() else return true
  not misses_nearest(parts[0].grams(color), whole.grams(color), amounts[color])
}

// The share is at most half a gram from its exact value. Within a nanogram of a tie, which allows
// for a float's rounding, either gram will do.
pub spec fn is_nearest_or_near_tie(share: Int, grams: Int, amount: Int, whole: Int) -> Bool {
  (share * whole - grams * amount).abs() * 1_000_000_000 <= whole * 500_000_001
}

// Whether this share for the first of two parts is more than a nanogram beyond a tie.
fn misses_nearest(share: Size, grams: Size, amounts: [Size]) -> Bool {
  require amounts.size == 2
  claim result == not is_nearest_or_near_tie(share, grams, amounts[0], amounts[0] + amounts[1])
  claim result
    == not is_nearest_or_near_tie(grams - share, grams, amounts[1], amounts[0] + amounts[1])

  miss = i128(share) * i128(amounts[1]) - i128(grams - share) * i128(amounts[0])
  max(miss, -miss) * nanograms_per_gram > i128(amounts.sum()) * (nanograms_per_gram / 2 + 1)
}
