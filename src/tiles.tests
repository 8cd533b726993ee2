import ./recipe
import ./report
import ./session { Session }

const palette = """
  color white #ffffff
  color blue #26407a
  color red #b5512f
  color green #17767a
  color black #2b2926

  """

fn follow(steps: Str) -> Session { session.follow(recipe.parse(palette + steps)) }

// What the report says under the last step, or the mistake in it.
fn last_notes(steps: Str) -> Text {
  followed = follow(steps) catch mistake {
    expect mistake.line == (palette + steps).lines().size
    return mistake.message
  }

  report.step_notes(followed, followed.outcomes.size - 1).join("\n")
}

// Tiles a white cane that's 40 wide, 100 long and 30 high.
fn tiled(words: Str) -> Text {
  last_notes("slab cane white 40 x 100 x 30\ntile cane {words}")
}

test "with no thickness, the whole piece is divided equally" {
  expect tiled("5 x 4 into sheet")
    == "5 x 4 slices, from 100 mm of cane\nsheet: block 200 x 120 x 5 mm, 228 g white"
  expect tiled("1 x 1 into cane")
    == "1 x 1 slices, from 100 mm of cane\ncane: block 40 x 30 x 100 mm, 228 g white"
}

test "a sheet's size isn't tipped by adding up its slices" {
  expect last_notes("slab a red 12.25 x 78.75 x 8.25\ntile a 7 x 9 into b")
    == "7 x 9 slices, from 78.8 mm of a\nb: block 85.8 x 74.3 x 1.3 mm, 15 g red"
}

test "a sheet keeps to the old rules on names and sizes" {
  cane = "slab cane white 2000 x 1 x 30\nslab other red 1 x 1 x 1\n"
  (line, message) = each(
    ("tile can 2 x 2 into a", "there's no piece named can"),
    ("tile cane 2 x 2 into other", "there's already a piece named other"),
    ("tile cane 2 x 2 into a\nroll cane", "cane was used up on line 8"),
    ("tile cane 51 x 1 into a", "the piece's width would no longer be from 0.001 to 100000 mm"),
    ("tile cane 50 x 21 into a", "the piece's height would no longer be from 0.001 to 100000 mm"),
  )

  expect last_notes(cane + line) == message
}
