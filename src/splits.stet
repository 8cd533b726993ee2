// Splits a piece's whole grams among the parts of a cut, given how much of each color lies in each.
import ./weights { ColorId, Weights }

// Shares the weights among the parts of a cut. `amounts[color][part]` is how much of a color lies
// in a part, in any unit.
pub fn split(weights: Weights, amounts: [List<Size>], parts: Size) -> List<Weights> {
  require amounts.size == weights.color_count()
  require amounts.all(row => row.size == parts)
  claim result.size == parts
  claim every color: ColorId {
    result.sum(part => part.grams(color)) == weights.grams(color)
  }

  claim is_shared_fairly(weights, result, amounts)

  // With no other color's odd grams to make up for, each of two parts gets the nearest gram.
  claim if parts == 2 and weights.sole_color() is some(color) {
    every part in 0..2 {
      is_nearest_gram(
        result[part].grams(color),
        weights.grams(color),
        amounts[color][part],
        amounts[color].sum(),
      )
    }
  }

  var owed = List.filled(parts, 0), shares = List<List<Size>>()
  for color in 0..weights.color_count() {
    invariant if parts == 2 and weights.sole_color() is some(sole) {
      if color <= sole {
        owed[0] == owed[1]
      } else {
        every part in 0..2 {
          is_nearest_gram(
            shares[sole][part],
            weights.grams(sole),
            amounts[sole][part],
            amounts[sole].sum(),
          )
        }
      }
    }

    shares.push(share_out(weights.grams(color), amounts[color], edit owed))
  }

  List.filled_by(parts, part => Weights.from_list(shares.map(row => row[part])))
}

pub spec fn is_shared_fairly(weights: Weights, parts: [Weights], amounts: [List<Size>]) -> Bool {
  every color, row in amounts {
    row.size == parts.size and every at, part in parts {
      is_fair(part.grams(color), weights.grams(color), row[at], row.sum(), parts.size)
    }
  }
}

// The share is less than a gram from its exact value, with the slack to spare. So a part whose
// exact value is within the slack of a whole number, such as 0, is given just that.
spec fn is_fair(share: Int, grams: Int, amount: Int, whole: Int, parts: Int) -> Bool {
  spare = min(grams * whole / 100_000_000, whole / max(parts + 1, 100))
  spare - whole < share * whole - grams * amount < whole - spare
}

// How far rounding in the parts' sizes may have moved a share, in grams times `whole`. It's at most
// a hundredth of a gram, and less than a gram over all the parts.
fn slack_for(grams: Size, whole: i128, parts: Size) -> i128 {
  min(i128(grams) * whole / 100_000_000, whole / i128(max(parts + 1, 100)))
}

// Whether parts that were weighed by other amounts are fair by these too.
pub fn allows_split(weights: Weights, parts: [Weights], amounts: [List<Size>]) -> Bool {
  require amounts.all(row => row.size == parts.size)
  claim result == is_shared_fairly(weights, parts, amounts)

  for color, row in amounts {
    (grams, whole) = (weights.grams(color), row.sum(amount => i128(amount)))
    limit = whole - slack_for(grams, whole, parts.size)
    for at, part in parts {
      miss = i128(part.grams(color)) * whole - i128(grams) * i128(row[at])
      if not -limit < miss < limit { return false }
    }
  }

  true
}

// The share is at most half a gram from its exact value.
spec fn is_nearest_gram(share: Int, grams: Int, amount: Int, whole: Int) -> Bool {
  -whole <= 2 * (share * whole - grams * amount) <= whole
}

pub const nanograms_per_gram = 1_000_000_000

// Shares one color. Each part's share is rounded down, and the odd grams go to the parts that
// rounding has cost the most, counting the earlier colors. `owed` has that cost in nanograms.
fn share_out(grams: Size, amounts: [Size], edit owed: [Int]) -> List<Size> {
  require owed.size == amounts.size
  claim result.size == amounts.size and result.sum() == grams
  claim every part, share in result {
    is_fair(share, grams, amounts[part], amounts.sum(), amounts.size)
  }

  claim if amounts.size == 2 and (old owed)[0] == (old owed)[1] {
    every part, share in result { is_nearest_gram(share, grams, amounts[part], amounts.sum()) }
  }

  claim if grams == 0 { owed == old owed }

  whole = amounts.sum(amount => i128(amount))
  if whole == 0 { panic("a color lies somewhere") }
  slack = slack_for(grams, whole, amounts.size)
  prove slack >= 0 and slack * (amounts.size + 1) <= whole and 100 * slack <= whole

  // What each part is short of its exact share, in grams times `whole`.
  var shares = List<Size>(), shortfalls = List<i128>(), odd_grams: Int = grams
  for part, amount in amounts {
    invariant shares.size == part and shortfalls.size == part
    invariant shares.sum() + odd_grams == grams

    // The shortfalls make up what rounding took, so they come to a whole number of odd grams.
    invariant shares.sum() * whole + shortfalls.sum() == grams * amounts[..part].sum()
    invariant shortfalls.sum() >= 0
    invariant every at in 0..part {
      0 <= shortfalls[at] < whole and shares[at] * whole + shortfalls[at] == grams * amounts[at]
    }

    invariant every at in 0..amounts.size {
      owed[at]
        == (old owed)[at] + if at < part { shortfalls[at] * nanograms_per_gram / whole } else { 0 }
    }

    exact = i128(grams) * i128(amount)
    shares.push(Int(exact / whole))
    shortfalls.push(exact % whole)
    owed[part] += Int(shortfalls[part] * nanograms_per_gram / whole)
    odd_grams -= shares[part]
  }

  prove odd_grams >= 0

  // Two parts that start even have at most one odd gram between them, and it goes to the nearer.
  spec is_even_pair = amounts.size == 2 and (old owed)[0] == (old owed)[1]
  prove if is_even_pair { shortfalls[0] + shortfalls[1] == odd_grams * whole }
  prove if is_even_pair { odd_grams <= 1 }
  prove if is_even_pair and odd_grams == 1 { favors_nearest(owed, shortfalls, whole) } by {
    nanograms_keep_half(shortfalls[0], whole)
    nanograms_keep_half(shortfalls[1], whole)
  }

  for given in 0..odd_grams {
    invariant shares.sum() + odd_grams - given == grams
    invariant shortfalls.sum() == (odd_grams - given) * whole
    invariant every at in 0..amounts.size {
      slack - whole < shortfalls[at] < whole
        and shares[at] * whole + shortfalls[at] == grams * amounts[at]
    }

    // No part is rounded up by more than the slack while another lacks a whole gram.
    invariant (every shortfall in shortfalls { shortfall < whole - slack })
      or every shortfall in shortfalls { shortfall >= -slack }

    invariant if is_even_pair {
      if given == odd_grams {
        every at in 0..2 { -whole <= 2 * shortfalls[at] <= whole }
      } else {
        shortfalls[0] + shortfalls[1] == whole and favors_nearest(owed, shortfalls, whole)
      }
    }

    part = neediest(owed, shortfalls, whole, slack)
    prove shortfalls.sum() >= whole
    prove shortfalls[part] > slack by { slack_makes_no_gram(shortfalls, whole, slack) }
    shares[part] += 1
    shortfalls[part] -= whole
    owed[part] -= nanograms_per_gram
  }

  proof slack_makes_no_gram(shortfalls, whole, slack)
  prove every shortfall in shortfalls { shortfall < whole - slack }
  shares
}

// Parts that are within the slack can't lack a gram between them, nor hold one that another lacks.
proof fn slack_makes_no_gram(shortfalls: [i128], whole: Int, slack: Int) {
  require slack >= 0 and slack * shortfalls.size < whole
  require every shortfall in shortfalls { -whole < shortfall < whole }
  claim if every shortfall in shortfalls { shortfall <= slack } { shortfalls.sum() < whole }
  claim if shortfalls.sum() == 0 and every shortfall in shortfalls { shortfall >= -slack } {
    every at in 0..shortfalls.size { shortfalls[at] < whole - slack }
  }

  if shortfalls.sum() == 0 and every shortfall in shortfalls { shortfall >= -slack } {
    prove every at in 0..shortfalls.size { shortfalls[at] < whole - slack } by {
      sum_bounds(shortfalls.without(at), shortfall => shortfall, -slack, whole)
    }
  }
}

// If one of two parts is short by over half a gram, it's owed more than the other.
spec fn favors_nearest(owed: [Int], shortfalls: [i128], whole: Int) -> Bool {
  owed.size == 2
    and shortfalls.size == 2
    and (2 * shortfalls[0] <= whole or owed[0] > owed[1])
    and (2 * shortfalls[1] <= whole or owed[1] > owed[0])
}

// Rounding a shortfall down to nanograms never carries it across half a gram.
proof fn nanograms_keep_half(shortfall: Int, whole: Int) {
  require 0 <= shortfall < whole
  claim (shortfall * nanograms_per_gram / whole >= nanograms_per_gram / 2)
    == (2 * shortfall >= whole)
}

// Ranks a part's need of an odd gram. A share that's whole but for the slack is met exactly, so it
// comes first if it was rounded down by a gram, and last if it wasn't.
fn need(shortfall: i128, whole: i128, slack: i128) -> Int {
  if shortfall >= whole - slack { 2 } else if shortfall > slack { 1 } else { 0 }
}

// Of the parts with the most need, finds the one that's owed the most, or the earliest.
fn neediest(owed: [Int], shortfalls: [i128], whole: i128, slack: i128) -> Size {
  require owed.size > 0 and owed.size == shortfalls.size
  claim result < owed.size
  claim every part in 0..owed.size {
    lead = need(shortfalls[result], whole, slack) - need(shortfalls[part], whole, slack)
    is_owed_first = owed[part] < owed[result] or (owed[part] == owed[result] and result <= part)
    lead > 0 or (lead == 0 and is_owed_first)
  }

  var best: Size = 0
  for part, shortfall in shortfalls {
    lead = need(shortfall, whole, slack) - need(shortfalls[best], whole, slack)
    if lead > 0 or (lead == 0 and owed[part] > owed[best]) { best = part }
  }

  best
}
