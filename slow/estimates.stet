// Measures how far out the estimated cuts are, for README.md, and fails if any color in any part is
// out by more than a gram plus 2%. It takes about 20 minutes:
//
//     stet build slow/estimates.stet -o tmp/estimates && tmp/estimates
import parallel
import random { Rng }
import vectors { vec3 }
import /src/clay { Clay, FormId }
import /src/recipe
import /src/session
import /src/space { Axis }
import /src/warps

const cuts_of_each_kind = 600
const colors: List<Text> = ["white", "blue", "red"]

type Kind = twisted | heavy | reworked | tiled | kneaded

// A twisted roll of three layers, and whatever else its kind has done to it.
fn draw_piece(edit rng: Rng, kind: Kind) -> Text {
  scale = if kind == :heavy { 10 } else { 1 }
  sheet = "{scale * rng.between(120, 400)} x {scale * rng.between(100, 300)}"
  var text = ""
  for color in colors {
    text.add("color {color} {color}\nslab {color} {color} {sheet} x {scale * rng.between(2, 8)}\n")
  }

  text.add("stack white blue red as it\nroll it\ntwist it {45 * rng.between(1, 24)}\n")
  kneading = "turn it 90 about height\nflatten it to 20 keeping length\nroll it\n"
  text + match kind {
    :twisted | :heavy => ""
    :reworked => "halve it into a b by width\nflip a\nstack a b as it\ntwist it {rng.below(720)}\n"
    :tiled => "tile it {rng.between(1, 100)} x {rng.between(1, 100)} {["", "mirrored", "woven", "staggered"][rng.below(4)]} into it\n"
    :kneaded => kneading.repeat(rng.between(1, 4))
  }
}

// Cuts the piece into two to four parts, along an axis on which they have to be estimated.
fn draw_cut(edit rng: Rng, piece: Str) -> Text {
  studio = session.follow(recipe.parse(piece)).studio
  form = studio.bench.look_at("it").form
  axis = rng.choice(Axis.all.filter(axis => not studio.clay.has_same_mix(form, axis)))
    else panic("a roll is even along one axis at most")
  knives = rng.sample(List.filled_by(19, at => 5 * (at + 1)), rng.between(1, 3)).sorted()
  names = knives.map(knife => "to{knife}").join(" ")
  "cut it into {names} rest by {axis.name} at {knives.map(knife => "{knife}%").join(" ")}"
}

// The volume of each color, from a random point in each of 128 x 128 x 128 cells.
fn volumes_in(clay: Clay, form: FormId) -> List<F64> {
  shape = clay.shape(form)
  layers = parallel.filled_by(128, z => {
    var rng = random.stream(1, z), hits = [0; 3]
    for cell in 0..128 * 128 {
      corner = vec3(F64(cell % 128 - 64), F64(cell / 128 - 64), F64(z - 64))
      point = (corner + vec3(rng.float(), rng.float(), rng.float())).scale(1.0 / 64.0)
      place = if shape.outline == :log { warps.square_to_disc(point) } else { point }
      hits[clay.trace(form, place).color] += 1
    }

    hits
  })

  List.filled_by(3, color => shape.volume() * F64(layers.sum(hits => hits[color])) / F64(1 << 21))
}

// How many grams a color in a part was out by, and how many it should have had.
data Miss { grams: F64, share: F64 }

fn misses_in_last_cut(text: Str) -> List<Miss> {
  followed = session.follow(recipe.parse(text))
  parts = followed.outcomes[followed.outcomes.size - 1].pieces
  volumes = parts.map(part => volumes_in(followed.studio.clay, part.form))
  var misses = List<Miss>()
  for color in 0..colors.size {
    density = F64(parts.sum(part => part.weights.grams(color))) / volumes.sum(row => row[color])
    for at, part in parts {
      share = density * volumes[at][color]
      misses.push(Miss { grams: (F64(part.weights.grams(color)) - share).abs(), share })
    }
  }

  misses
}

fn main() -> u8 {
  var exit_code: u8 = 0
  for kind in Kind.all {
    var rng = random.new(Int(kind)), worst_grams = 0.0, worst_percent = 0.0
    for _ in 0..cuts_of_each_kind {
      piece = draw_piece(edit rng, kind)
      for miss in misses_in_last_cut(piece + draw_cut(edit rng, piece)) {
        worst_grams = max(worst_grams, miss.grams)
        worst_percent = max(worst_percent, 100.0 * (miss.grams - 1.0) / miss.share)
      }
    }

    Console.print(
      "{kind.name}: at worst {worst_grams.to_fixed(1)} g, or a gram plus {worst_percent.to_fixed(2)}%"
    )
    if worst_percent > 2.0 { exit_code = 1 }
  }

  exit_code
}
