// What a potter can ask for.
import ./clay { Quarters, Spread }
import ./space { Axis, Vector }
import ./weights { ColorId }

pub type Instruction = step(Step) | slice(Slice)

// A slice only looks at its piece. The angles are in degrees.
pub data Slice { line: Int, piece: Text, axis: Axis, at: Position, tilt: F64, swing: F64 }

// A step uses up its inputs, and puts its outputs on the bench.
pub data Step { line: Int, text: Text, inputs: List<Text>, outputs: List<Text>, action: Action }
  where action.fits(inputs.size, outputs.size)

pub type Action =
  | slab(color: ColorId, size: Vector, grams: Size)
  | join(Axis)
  | cut(Axis, knives: List<Position>)
  | trim(Axis, size: F64)
  | tile(Tiling)
  | work(Work)

// Whether the action can turn this many pieces into that many.
pub fn Action.fits(self, inputs: Size, outputs: Size) -> Bool {
  match self {
    :slab(_, _, _) => inputs == 0 and outputs == 1
    :join(_) => inputs >= 2 and outputs == 1
    :cut(_, knives) => inputs == 1 and outputs == knives.size + 1
    :trim(_, _) | :tile(_) => inputs == 1 and 1 <= outputs <= 2
    :work(_) => inputs == 1 and outputs == 1
  }
}

// How to slice a piece and lay the slices out as a sheet. With no thickness, it's all sliced.
pub data Tiling { extent: Extent, thickness: F64? = none, layout: Layout? = none }

// How big a sheet is to be: so many slices, or enough to reach so many millimeters.
pub type Extent = counted(columns: Count, rows: Count) | covering(width: F64, length: F64)

// With no layout, every slice lies the same way.
pub type Layout = mirrored | woven | staggered

// How many columns or rows a sheet has.
pub type Count = Int where 1 <= it <= 100
pub const allowed_counts = "from 1 to 100"

// The ways to change one piece.
pub type Work =
  | flatten(height: F64, Spread)
  | stretch(length: F64)
  | roll_up
  | twist(degrees: F64)
  | turn(Axis, Quarters)
  | square
  | round

// A place along an axis, measured from the left, the bottom or the front.
pub type Position = millimeters(F64) | percent(F64)

pub fn Position.fraction_of(self, extent: F64) -> F64 {
  match self {
    :millimeters(distance) => distance / extent
    :percent(percent) => percent / 100.0
  }
}

// Something that's wrong with a line of the recipe.
pub data Mistake { line: Int, message: Text }
