// Slices a cane and lays the slices out as a sheet.
import vectors { vec3 }
import ./clay { Clay, FormId }
import ./space { Vector }
import ./steps { Count, Tiling }

// How a cane is sliced. The thickness is in millimeters.
pub data Slicing { columns: Count, rows: Count, thickness: F64 }

// The length of cane that the slices take.
pub fn Slicing.length(self) -> F64 { F64(@columns * @rows) * @thickness }

// Works out the slices for a block of this size.
pub fn plan(tiling: Tiling, size: Vector) -> Slicing {
  Tiling { columns, rows } = tiling
  Slicing { columns, rows, thickness: size.z / F64(columns * rows) }
}

// Makes the sheet by the cuts, turns and joins that a potter would use, so it's traced as they are.
pub fn lay(edit clay: Clay, block: FormId, slicing: Slicing) -> FormId {
  Slicing { columns, rows, thickness } = slicing
  share = 1.0 / F64(columns * rows)
  var strips = List<FormId>()
  for row in 0..rows {
    var strip = List<FormId>()
    for column in 0..columns {
      number = row * columns + column
      slice = clay.portion(block, :length, share * F64(number), share * F64(number + 1))

      // Its top edge goes to the back, which leaves its front face up.
      strip.push(clay.turn(slice, :width, 1))
    }

    strips.push(clay.join(strip, :width))
  }

  face = clay.size(block)
  sheet = clay.join(strips, :length)
  clay.true_up(sheet, vec3(F64(columns) * face.x, thickness, F64(rows) * face.y))
}
