import vectors { vec3 }
import ./clay { Clay }

fn piece_of(grams: Size) -> Piece {
  var clay = Clay.new()
  Piece { form: clay.slab(0, vec3(1.0, 1.0, 1.0)), weights: Weights.of(0, grams) }
}

test "a piece can be picked up only once" {
  var bench = Bench.new()
  expect bench.pick_up("a", 1) fails :unknown("a")
  bench.put_down("a", piece_of(5))
  expect bench.look_at("a") == piece_of(5)
  expect bench.pick_up("a", 3) == piece_of(5)
  expect bench.pick_up("a", 4) fails :used_up("a", 3)
  expect bench.look_at("a") fails :used_up("a", 3)
}

test "a name is free for a new piece only once the old one is used up" {
  var bench = Bench.new()
  bench.put_down("a", piece_of(5))
  expect bench.put_down("a", piece_of(7)) fails :taken("a")
  expect bench.pick_up("a", 2) == piece_of(5)
  bench.put_down("a", piece_of(7))
  expect bench.look_at("a") == piece_of(7)
}
