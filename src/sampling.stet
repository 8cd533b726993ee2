// Points that are spread evenly through a piece, and are the same on every run.
import vectors { vec3 }
import ./clay { Outline }
import ./space { Vector }
import ./warps

// Each point is this far on from the last, wrapping around. The steps are irrational, so unlike a
// grid's points, no two share a height, and a regular stack of layers can't hide between them.
pub const usual_stride: Vector =
  vec3(0.414_213_562_373_095, 0.618_033_988_749_895, 0.302_775_637_731_995)

// A pattern that repeats in two directions can still fall in step with a stride, but hardly with
// several. These are the square roots of other primes.
pub const other_strides: List<Vector> = [
  vec3(3.0, 7.0, 11.0),
  vec3(19.0, 23.0, 29.0),
  vec3(31.0, 41.0, 43.0),
  vec3(47.0, 53.0, 59.0),
].map(primes => primes.map(prime => prime.sqrt()))

pub fn point(outline: Outline, index: Size, stride: Vector = usual_stride) -> Vector {
  in_block = stride.scale(F64(index) + 0.5).map(travel => 2.0 * (travel - travel.floor()) - 1.0)
  match outline {
    :block => in_block
    :log => warps.square_to_disc(in_block)
  }
}
