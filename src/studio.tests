import vectors { vec3 }
import ./steps { Action }

fn step(line: Int, inputs: Str, outputs: Str, action: Action) -> Step {
  Step {
    line,
    text: "",
    inputs: inputs.words().map(word => copy word),
    outputs: outputs.words().map(word => copy word),
    action,
  }
}

// Has slabs a and b, of 190 g each.
fn two_slabs() -> Studio {
  var studio = Studio.new()
  _ = studio.perform(step(1, "", "a", :slab(0, vec3(100.0, 10.0, 100.0), 190)))
  _ = studio.perform(step(2, "", "b", :slab(1, vec3(100.0, 10.0, 100.0), 190)))
  studio
}

test "a join uses up its pieces, and a cut shares them out again" {
  var studio = two_slabs()
  _ = studio.perform(step(3, "a b", "pair", :join(:height)))
  parts = studio.perform(step(4, "pair", "low high", :cut(:height, [:millimeters(5.0)]))).pieces
  expect parts.map(part => (part.weights.grams(0), part.weights.grams(1))) == [(95, 0), (95, 190)]
  expect studio.bench.pieces.keys() == ["low", "high"]
  expect studio.perform(step(5, "a", "a", :work(:roll_up))) fails Mistake {
    line: 5,
    message: "a was used up on line 3",
  }
}

test "a piece can't be joined to itself" {
  var studio = two_slabs()
  expect studio.perform(step(3, "a a", "c", :join(:width))) fails Mistake {
    line: 3,
    message: "a was used up on line 3",
  }
}

test "a new piece can't take the name of one that's on the bench" {
  var studio = two_slabs()
  expect studio.perform(step(3, "a", "b c", :cut(:width, [:percent(50.0)]))) fails Mistake {
    line: 3,
    message: "there's already a piece named b",
  }
}

test "cuts that miss the piece or are out of order are refused" {
  var studio = two_slabs()
  second = Position.millimeters(each(0.0, 3.0, 4.0, 10.0, 11.0))
  expect studio.perform(step(3, "a", "c d e", :cut(:height, [
    :percent(40.0),
    second,
  ]))) fails Mistake {
    line: 3,
    message: "the cuts have to be in order, and inside the height of 10 mm",
  }
}

test "a piece can't be worked past the sizes that can be traced" {
  var studio = two_slabs()
  expect studio.perform(step(3, "a", "a", :work(:flatten(0.001, :keeping_width)))) fails Mistake {
    line: 3,
    message: "the piece's length would no longer be from 0.001 to 100000 mm",
  }
}
