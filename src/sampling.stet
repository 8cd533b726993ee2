// Points that are spread evenly through a piece, and are the same on every run.
import vectors { vec3 }
import ./clay { Outline }
import ./space { Vector }
import ./warps

// Sobol's sequence, with Owen's scrambling. The first 2^n points are spread more evenly than random
// ones, and the scrambling leaves no lattice for a pattern to fall in step with.
pub fn point(outline: Outline, index: Size) -> Vector {
  // All of these are binary fractions written backward, with the digit for a half in the lowest
  // bit.
  var y: u64 = 0, z: u64 = 0, y_step: u64 = 1, next_y_step: u64 = 3, z_step: u64 = 1
  for bit in 0..u64(index).bit_width() {
    if ((index >> bit) & 1) == 1 { (y, z) = (y ^ y_step, z ^ z_step) }
    (y_step, next_y_step) = (next_y_step, next_y_step ^ y_step ^ (y_step <<% 2))
    z_step ^= z_step <<% 1
  }

  inside(
    outline,
    vec3(
      scrambled(u64(index), 0x9e37_79b9_7f4a_7c15),
      scrambled(y, 0xbf58_476d_1ce4_e5b9),
      scrambled(z, 0x94d0_49bb_1331_11eb),
    ),
  )
}

// A hash in Laine and Karras's manner: whether a digit is flipped depends only on the larger
// digits. All 53 are filled, since kneading uses them up.
fn scrambled(backward_digits: u64, seed: u64) -> F64 {
  var digits = backward_digits
  digits ^= digits *% 0xd134_2543_3d20_adea
  digits = (digits +% seed) *% (seed.swap_bytes() | 1)
  digits ^= digits *% 0xaf25_1af3_0552_6c56
  digits ^= digits *% 0xb564_ef22_53a2_2864
  F64(digits.reverse_bits() >> 11) / F64(1 << 53)
}

// From fractions of a box's three sides to a point in the piece.
fn inside(outline: Outline, fractions: Vector) -> Vector {
  in_block = fractions.map(fraction => 2.0 * fraction - 1.0)
  match outline {
    :block => in_block
    :log => warps.square_to_disc(in_block)
  }
}
