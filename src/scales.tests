import vectors { vec3 }
import ./space { Axis }

expect slab_grams(vec3(100.0, 10.0, 100.0)) == 190
expect slab_grams(vec3(10.0, 1.0, 10.0)) == 0

// Cuts a stack of two colors, and returns the grams of both in each part.
fn cut_stack(
  heights: (F64, F64),
  grams: (Size, Size),
  axis: Axis,
  edges: [F64],
) -> List<(Int, Int)> {
  var clay = Clay.new()
  bottom = clay.slab(0, vec3(100.0, heights.0, 100.0))
  top = clay.slab(1, vec3(100.0, heights.1, 100.0))
  stack = clay.join([bottom, top], :height)
  var parts = List<FormId>()
  for at in 1..edges.size {
    parts.push(clay.portion(stack, axis, edges[at - 1], edges[at]))
  }

  whole = Weights.of(0, grams.0).plus(Weights.of(1, grams.1))
  pieces = weigh_parts(clay, whole, parts, clay.has_same_mix(stack, axis))
  pieces.map(part => (part.weights.grams(0), part.weights.grams(1)))
}

test "a cut through every layer shares each color by size" {
  expect cut_stack((10.0, 5.0), (190, 95), :width, [0.0, 0.5, 1.0]) == [(95, 48), (95, 47)]
  expect cut_stack((10.0, 5.0), (190, 95), :length, [0.0, 0.2, 0.6, 1.0])
    == [(38, 19), (76, 38), (76, 38)]
}

test "a cut between the layers leaves each color where it lies" {
  expect cut_stack((10.0, 10.0), (190, 190), :height, [0.0, 0.5, 1.0]) == [(190, 0), (0, 190)]
  expect cut_stack((10.0, 10.0), (190, 190), :height, [0.0, 0.3, 0.7, 1.0])
    == [(114, 0), (76, 76), (0, 114)]
}

test "a color that no sample meets still keeps its weight" {
  expect cut_stack((5000.0, 0.001), (800, 4), :width, [0.0, 0.25, 1.0]) == [(200, 1), (600, 3)]
}
