// What a piece's steps show to be the same in all of its cross-sections along an axis.
import ./space { Axis }
import ./warps { Warp }

// Each of these says more than the one before.
type Sameness = unknown | mix | pattern

pub type Evenness { by_axis: [Sameness; 3] }

fn Evenness.of(sameness: fn(Axis) -> Sameness) -> Evenness {
  Evenness { by_axis: [sameness(:width), sameness(:height), sameness(:length)] }
}

fn Evenness.along(self, axis: Axis) -> Sameness { @by_axis[Int(axis)] }

pub fn Evenness.has_same_mix(self, axis: Axis) -> Bool { @along(axis) != :unknown }

pub fn Evenness.of_slab() -> Evenness { Evenness.of(_ => :pattern) }

pub fn Evenness.of_row(parts: [Evenness], row_axis: Axis) -> Evenness {
  Evenness.of(axis => {
    if axis == row_axis or parts.any(part => not part.has_same_mix(axis)) { return :unknown }
    if parts.all(part => part.along(axis) == :pattern) { :pattern } else { :mix }
  })
}

// A knife that runs along a twisted cane takes a different part of each cross-section's pattern.
pub fn Evenness.after_cut(self, cut_axis: Axis) -> Evenness {
  Evenness.of(axis => if axis != cut_axis and @along(axis) == :mix {
    :unknown
  } else {
    @along(axis)
  })
}

// Except for a turn, a warp moves clay only within its own cross-section along the length. A twist
// alone moves each of those differently.
pub fn Evenness.after_warp(self, warp: Warp) -> Evenness {
  lengthwise: Sameness = match warp {
    :rounded | :squared | :rolled(_) => @along(:length)
    :twisted(_) => if @has_same_mix(:length) { :mix } else { :unknown }
    :quarter_turned(about) => {
      (right, up) = about.right_and_up()
      var by_axis = copy @by_axis
      by_axis.swap(Int(right), Int(up))
      return Evenness { by_axis }
    }
  }

  Evenness.of(axis => if axis == :length { lengthwise } else { :unknown })
}
