// The sizes that a piece may have, and the allowances for a float's rounding in them.

// Within these sizes, from a micron to 100 meters, the arithmetic of tracing keeps its precision.
pub fn is_workable(millimeters: F64) -> Bool { 0.001 <= millimeters <= 100_000.0 }
pub const workable_sizes = "from 0.001 to 100000 mm"

// The same for a size that was worked out, which rounding can leave a hair beyond a limit.
pub fn is_nearly_workable(millimeters: F64) -> Bool {
  is_workable(millimeters * (1.0 + 1e-7)) or is_workable(millimeters * (1.0 - 1e-7))
}

// How many millimeters rounding may have left a size from what the potter knows it to be.
pub fn rounding_allowance(size: F64) -> F64 { 1e-9 * max(size, 1.0) }
