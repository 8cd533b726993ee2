import ./recipe
import ./session

// The step's number, and the thin layer's color and thickness.
fn warning_for(steps: Str, limit: F64) -> Text {
  followed = session.follow(recipe.parse("color white white\ncolor blue blue\n{steps}"))
  warning = first_warning(followed.studio.clay, followed.outcomes, limit) else return "none"
  layer = warning.layer
  "{warning.step + 1} {followed.palette[layer.color].name} {layer.thickness.to_fixed(2)}"
}

// This takes three steps.
const pair = "slab a white 60 x 60 x 8\nslab b blue 60 x 60 x 4\nstack a b as it\n"

test "the first step below the limit is named, and being at the limit isn't below it" {
  steps = "{pair}flatten it to 3\nflatten it to 1.5\nflatten it to 0.6\nflatten it to 12"
  expect warning_for(steps, 4.1) == "2 blue 4.00"
  expect warning_for(steps, 1.0) == "5 blue 0.50"
  expect warning_for(steps, 0.5) == "6 blue 0.20"
  expect warning_for(steps, 0.2) == "none"
}

test "sheets of one color that touch are one layer" {
  restack = "halve it into a b by width\nstack a b as it\nflatten it to 12 keeping length\n"
  fold = restack.replace("stack", "flip b\nstack")
  expect warning_for(pair + restack, 3.0) == "6 blue 2.00"
  expect warning_for(pair + fold, 3.0) == "none"
  expect warning_for(pair + fold + fold, 3.0) == "11 blue 2.00"
  expect warning_for("slab it white 60 x 60 x 12\n" + restack.repeat(5), 1.0) == "none"
}

test "layers that stand on edge thin when they're squeezed from the side" {
  expect warning_for("{pair}turn it 90\nflatten it to 6 keeping length", 1.0) == "none"
  expect warning_for("{pair}turn it 90\nstretch it to 1500", 1.0) == "5 blue 0.80"
}

test "a cut can leave a thin layer" {
  expect warning_for("{pair}cut it into a b by height at 8.3", 0.5) == "4 blue 0.30"
  expect warning_for("{pair}cut it into a b by height at 8", 0.5) == "none"
}

test "the corners of a checkerboard and the ends of a roll aren't thin layers" {
  board = "turn it 90\nhalve it into a b by height\nflip b\nstack a b as it"
  expect warning_for(pair + board, 1.5) == "none"
  expect warning_for("{pair}flatten it to 3 keeping length\nroll it", 0.5) == "none"
}

test "a tight twist thins the layers at the surface" {
  // Two half-round layers are wound 50 times in 60 mm, so each band is 0.6 mm wide.
  log = "slab a white 20 x 60 x 10\nslab b blue 20 x 60 x 10\nstack a b as it\nround it\n"
  expect warning_for("{log}twist it 360", 1.0) == "none"
  expect warning_for("{log}twist it 18000", 1.0).starts_with("5 ")
  expect warning_for("{log}twist it 18000", 0.1) == "none"
}

type Height = Int where 1 <= it <= 9
type Stack = List<(Bool, Height)> where 1 <= it.size <= 4

// A stack's layers are known exactly, so this model needs no samples.
test "a flattened stack warns just when one of its runs of color is below the limit" (
  stack: Stack,
  shrink: Height,
) {
  var steps = "slab it white 50 x 50 x 9\n", runs: List<(Bool, Int)> = [(false, 9)]
  for (is_blue, height) in stack {
    steps.add("slab new {if is_blue { "blue" } else { "white" }} 50 x 50 x {height}\n")
    steps.add("stack it new as it\n")
    if runs[runs.size - 1].0 == is_blue {
      runs[runs.size - 1].1 += height
    } else {
      runs.push((is_blue, height))
    }
  }

  steps.add("flatten it to {F64(runs.sum(run => run.1)) / F64(shrink)}")
  found = warning_for(steps, 1.0)
  if runs.any(run => run.1 < shrink) {
    expect found.starts_with("{2 * stack.size + 2} ")
  } else {
    expect found == "none"
  }
}
