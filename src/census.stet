// Estimates where each color lies among the parts of a cut, by tracing samples of each part.
import parallel
import ./clay { Clay, FormId }
import ./sampling
import ./weights { ColorId, Weights, grams_per_cubic_mm }

const fewest_samples = 1 << 14
const most_samples = 1 << 20

// Every part is sampled at the same points, so parts with the same pattern get the same counts.
pub type Census {
  pub readonly per_part: Size = fewest_samples,
  hits: List<List<Size>>,  // for each part, how many of its samples have each color
}

pub fn Census.new(parts: Size, colors: Size) -> Census {
  Census { hits: List.filled(parts, List<Size>.filled(colors, 0)) }
}

// Doubles the samples until there are enough for every color of the whole in every part.
pub fn Census.count(edit self, clay: Clay, parts: [FormId], whole: Weights) {
  var done = 0
  loop {
    var is_enough = true
    for at, part in parts {
      shape = clay.shape(part)
      found = parallel.filled_by(@per_part - done, index => {
        clay.trace(part, sampling.point(shape.outline, done + index)).color
      })

      for color in found { @hits[at][color] += 1 }
      for color, hits in @hits[at] {
        if whole.grams(color) > 0 and is_doubtful(hits, @per_part, shape.volume()) {
          is_enough = false
        }
      }
    }

    if is_enough or @per_part == most_samples { return }
    (done, @per_part) = (@per_part, 2 * @per_part)
  }
}

// Whether three standard deviations of a random count come to more than 0.3 g plus 2%.
// Scattered points do about as well as random ones in finely kneaded clay, and better in bold
// layers.
fn is_doubtful(hits: Size, samples: Size, volume: F64) -> Bool {
  grams_per_hit = volume * grams_per_cubic_mm / F64(samples)

  // The extra 1 stands for a color that every sample has missed.
  deviation = (F64(hits * (samples - hits)) / F64(samples) + 1.0).sqrt()
  3.0 * deviation * grams_per_hit > 0.3 + 0.02 * F64(hits) * grams_per_hit
}

// How many of each part's samples have the color. If none was counted, because that wasn't needed
// or the color is too scarce, it's taken to be everywhere, so that it's shared by volume.
pub fn Census.samples_of(self, color: ColorId) -> List<Size> {
  is_met = @hits.any(part => part[color] > 0)
  @hits.map(part => if is_met { part[color] } else { @per_part })
}
