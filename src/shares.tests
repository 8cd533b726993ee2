// The grams that the parts of a cut are given, in whole recipes.
import ./recipe
import ./session { Session }

const colors: List<Text> = ["white", "blue", "red"]

fn follow(steps: Str) -> Session {
  session.follow(recipe.parse(colors.map(color => "color {color} {color}\n").join("") + steps))
}

// Has the grams of white, blue and red in each piece that the last step made.
fn last_grams(steps: Str) -> List<List<Int>> {
  outcomes = follow(steps).outcomes
  pieces = outcomes[outcomes.size - 1].pieces
  pieces.map(piece => List.filled_by(colors.size, color => Int(piece.weights.grams(color))))
}

test "a part whose share is whole isn't paid for another color's rounding" {
  cane = "slab a white 40 x 70 x 3\nslab b blue 40 x 70 x 4\nstack a b as it\n"
  expect last_grams(cane) == [[16, 21, 0]]
  expect last_grams("{cane}cut it into a b c at 25 45") == [[6, 8, 0], [4, 6, 0], [6, 7, 0]]
}

test "a very heavy slab is cut in three by length, and equal parts' odd grams go to the earlier" {
  cut = "cut it into a b c at 10000 20000"
  expect last_grams("slab it white 100000 x 70000 x 100000\n{cut}").map(part => part[0])
    == [190_000_000_000, 190_000_000_000, 950_000_000_000]
  expect last_grams("slab it white 99999 x 70000 x 99999.4\n{cut}").map(part => part[0])
    == [189_996_960_012, 189_996_960_011, 949_984_800_057]
}
