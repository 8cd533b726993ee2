// Slices a cane and lays the slices out as a sheet.
import vectors { vec3 }
import ./clay { Clay, FormId }
import ./distances { millimeters_text, millimeters_text_rounded_down, millimeters_text_rounded_up }
import ./sizes { is_nearly_workable, rounding_allowance, workable_sizes }
import ./space { Vector }
import ./steps { Count, Layout, Mistake, Step, Tiling, allowed_counts }

// How a cane is sliced. The thickness is in millimeters.
pub data Slicing { columns: Count, rows: Count, thickness: F64 }

// The length of cane that the slices take.
pub fn Slicing.length(self) -> F64 { F64(@columns * @rows) * @thickness }

fn is_same_size(a: F64, b: F64) -> Bool { (a - b).abs() <= rounding_allowance(a) }

// Works out the slices for a block of this size.
pub fn plan(step: Step, tiling: Tiling, size: Vector) -> Slicing {
  if tiling.layout is some(:woven) and not is_same_size(size.x, size.y) {
    cane = step.inputs[0]
    message = "woven slices have to be square, so put \"square {cane}\" before this line"
    fail Mistake { line: step.line, message }
  }

  (columns, rows) = match tiling.extent {
    :counted(across, back) => (across, back)
    :covering(width, length) => (
      count_to_reach(width, size.x, "columns", step.line),
      count_to_reach(length, size.y, "rows", step.line),
    )
  }

  slicing = Slicing {
    columns,
    rows,
    thickness: tiling.thickness else (size.z / F64(columns * rows)),
  }

  if length_problem(step, slicing.length(), size.z) is some(message) {
    fail Mistake { line: step.line, message }
  }

  slicing
}

// The fewest slices with this side that reach the distance.
fn count_to_reach(distance: F64, side: F64, things: Str, line: Int) -> Count {
  count = (distance / (side + rounding_allowance(side))).ceil().to_int()
    else panic("both are workable sizes")
  Count.of(count) else fail Mistake {
    line,
    message: "that takes {count} {things}, but there have to be {allowed_counts}",
  }
}

// The cane has to be long enough, and the step has to name a rest just when there is one.
fn length_problem(step: Step, needed: F64, length: F64) -> Text? {
  (cane, rest) = (step.inputs[0], step.outputs.get(1))
  if is_same_size(length, needed) {
    return rest.map(name => "no clay is left of {cane} to become {name}")
  }

  if length < needed {
    return "the slices need {millimeters_text_rounded_up(needed)} mm, and {cane} is only {millimeters_text_rounded_down(length)} mm long"
  }

  left = "{millimeters_text(length - needed)} mm of {cane} is left"
  if not is_nearly_workable(length - needed) {
    "{left}, but a piece's length has to be {workable_sizes}"
  } else if rest is none {
    "{left}, so name the rest after the sheet"
  } else {
    none
  }
}

// Makes the sheet by the cuts, turns and joins that a potter would use, so it's traced as they are.
pub fn lay(edit clay: Clay, block: FormId, slicing: Slicing, layout: Layout?) -> FormId {
  Slicing { columns, rows, thickness } = slicing
  size = clay.size(block)
  share = thickness / if is_same_size(size.z, slicing.length()) { slicing.length() } else { size.z }
  var strips = List<FormId>()
  for row in 1..=rows {
    var strip = List<FormId>()
    for column in 1..=columns {
      number = (row - 1) * columns + column
      slice = clay.portion(block, :length, share * F64(number - 1), share * F64(number))
      strip.push(lay_slice(edit clay, slice, column, row, layout))
    }

    if layout is some(:staggered) and row % 2 == 0 { stagger(edit clay, edit strip) }
    strips.push(clay.join(strip, :width))
  }

  // The sheet's size is known better than adding up its slices has left it.
  sheet = clay.join(strips, :length)
  clay.resize(sheet, vec3(F64(columns) * size.x, thickness, F64(rows) * size.y))
}

// Columns and rows count from 1.
fn lay_slice(edit clay: Clay, slice: FormId, column: Int, row: Int, layout: Layout?) -> FormId {
  // Its top edge goes to the back, which leaves its front face up.
  var laid = clay.turn(slice, :width, 1)
  match layout {
    some(:mirrored) => {
      if column % 2 == 0 { laid = clay.turn(laid, :length, 2) }
      if row % 2 == 0 { laid = clay.turn(laid, :width, 2) }
    }
    some(:woven) => if (column + row) % 2 == 1 { laid = clay.turn(laid, :height, 1) }
    some(:staggered) | none => {}
  }

  laid
}

// Moves a row right by half a slice, and fills the gap with the half that would overhang.
fn stagger(edit clay: Clay, edit strip: List<FormId>) {
  last = strip.pop() else panic("a row has a slice")
  strip.push(clay.portion(last, :width, 0.0, 0.5))
  strip.insert(0, clay.portion(last, :width, 0.5, 1.0))
}
