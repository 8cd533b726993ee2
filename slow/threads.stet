// Measures how often the warning misses threads that are a small share of their piece, for
// README.md, and fails if it misses any at the share which that gives. It takes over a minute:
//
//     stet build slow/threads.stet -o tmp/threads && tmp/threads
import random { Rng }
import /src/layers
import /src/recipe
import /src/session

const trials = 2000

// The threads are one part in this many of their piece.
const scarcities: List<Int> = [200, 400, 800, 1600, 2500, 4096]
const scarcest_always_found = 400

type Kind = block | log | sheet

// A white cane, 10 mm square, around a blue thread. That keeps clear of the surface, and of the
// middle where staggering cuts, so that no white is as thin as the limit, 1.5 times its side.
fn draw_cane(edit rng: Rng, side: F64) -> Text {
  left = 5.0 * F64(rng.below(2)) + 1.5 * side + (5.0 - 4.0 * side) * rng.float()
  under = 1.5 * side + (10.0 - 4.0 * side) * rng.float()
  """
    color white white
    color blue blue
    slab a white {left} x 100000 x {side}
    slab b blue {side} x 100000 x {side}
    slab c white {10.0 - side - left} x 100000 x {side}
    join a b c as it
    slab u white 10 x 100000 x {under}
    slab v white 10 x 100000 x {10.0 - side - under}
    stack u it v as it

    """
}

// The samples lie differently along each axis, so a block or a sheet is turned any way.
fn draw_steps(edit rng: Rng, kind: Kind) -> Text {
  turn = "turn it 90 about {["width", "height", "length"][rng.below(3)]}"
  layout = ["", "mirrored", "woven", "staggered"][rng.below(4)]
  match kind {
    :block => turn
    :log => "round it"
    :sheet => "tile it {rng.between(1, 100)} x {rng.between(1, 100)} {layout} into it\n{turn}"
  }
}

fn is_missed(edit rng: Rng, kind: Kind, scarcity: Int) -> Bool {
  side = 10.0 / F64(scarcity).sqrt()
  followed = session.follow(recipe.parse(draw_cane(edit rng, side) + draw_steps(edit rng, kind)))
  last = followed.outcomes[followed.outcomes.size - 1..]
  warning = layers.first_warning(followed.studio.clay, last, 1.5 * side) else return true
  if followed.palette[warning.layer.color].name != "blue" { panic("only the threads are thin") }
  false
}

fn main() -> u8 {
  var exit_code: u8 = 0
  for scarcity in scarcities {
    for kind in Kind.all {
      var rng = random.stream(scarcity, Int(kind)), misses = 0
      for _ in 0..trials {
        if is_missed(edit rng, kind, scarcity) { misses += 1 }
      }

      Console.print("1/{scarcity} of a {kind.name}: missed in {misses} of {trials}")
      if misses > 0 and scarcity <= scarcest_always_found { exit_code = 1 }
    }
  }

  exit_code
}
