// Carries out a recipe's steps.
import ./bench { Bench, NameError, Piece }
import ./clay { Clay, FormId }
import ./distances { millimeters_text_rounded_down }
import ./scales
import ./sizes { is_nearly_workable, workable_sizes }
import ./slices { Plane }
import ./space { Axis }
import ./steps { Mistake, Position, Slice, Step, Tiling, Work }
import ./tiles { Slicing }
import ./trims { keeps_other_side }
import ./weights { ColorId, Weights }

pub type Studio { pub readonly clay: Clay, pub readonly bench: Bench }

pub fn Studio.new() -> Studio {
  claim result.bench.pieces.is_empty()

  Studio { clay: Clay.new(), bench: Bench.new() }
}

// The grams of a color that a step brings in from outside.
pub spec fn new_grams(step: Step, color: ColorId) -> Int {
  if step.action is :slab(slab_color, _, grams) and slab_color == color { grams } else { 0 }
}

spec fn grams_in(pieces: [Piece], color: ColorId) -> Int {
  pieces.sum(piece => piece.weights.grams(color))
}

// What a step made: a piece for each of its outputs, and if it tiled a sheet, how it was sliced.
pub data Made { pieces: List<Piece>, slicing: Slicing? = none }

pub fn Studio.perform(edit self, step: Step) -> Made {
  claim if succeeds { result.pieces.size == step.outputs.size }

  // Only a slab changes how much of a color is on the bench.
  claim if succeeds {
    every color: ColorId {
      @bench.grams(color) == (old @bench).grams(color) + new_grams(step, color)
    }
  }

  // A step uses only pieces that are on the bench, and each of them once.
  claim if succeeds {
    every name in step.inputs {
      (old @bench).pieces.has(name) and step.inputs.count(other => other == name) == 1
    }
  }

  // What it used is gone, and what it didn't use is still there.
  claim if succeeds {
    every name: Text {
      @bench.pieces.has(name)
        == (step.outputs.has(name) or ((old @bench).pieces.has(name) and not step.inputs.has(name)))
    }
  }

  // A piece that it didn't use keeps its grams and its form, and no form is ever altered.
  claim if succeeds {
    every name, piece in old @bench.pieces {
      step.inputs.has(name) or identical(@bench.pieces[name], piece)
    }
  }

  claim @clay.keeps_forms_of(old @clay)

  // The pieces that it returns are the ones on the bench, under its outputs' names.
  claim if succeeds {
    every at, name in step.outputs { identical(@bench.pieces[name], result.pieces[at]) }
  }

  // A piece that's worked by itself keeps its grams.
  claim if succeeds and step.action is :work(_) {
    identical(result.pieces[0].weights, (old @bench).pieces[step.inputs[0]].weights)
  }

  // A trimmed piece measures just the size that was asked for, and keeps its middle.
  claim if succeeds and step.action is :trim(axis, size) {
    before = (old @bench).pieces[step.inputs[0]].form
    @clay.is_trimmed(@bench.pieces[step.outputs[0]].form, before, axis, size)
  }

  // Trimming a plate one way never undoes a trim the other way.
  claim if succeeds and step.action is :trim(axis, _) {
    before = (old @clay).shape((old @bench).pieces[step.inputs[0]].form)
    keeps_other_side(@clay.shape(@bench.pieces[step.outputs[0]].form), before, axis)
  }

  claim if fails Mistake(mistake) { mistake.line == step.line }

  used = pick_up_all(edit @bench, step.inputs, step.line) catch e {
    fail name_mistake(step.line, e)
  }

  made = make(edit @clay, step, used)
  put_down_all(edit @bench, step.outputs, made.pieces) catch e { fail name_mistake(step.line, e) }
  made
}

// Finds the piece that a slice names, and the plane through it.
pub fn Studio.locate(self, slice: Slice) -> (FormId, Plane) {
  claim if succeeds {
    @bench.pieces.has(slice.piece) and result.0 == @bench.pieces[slice.piece].form
  }

  claim if fails Mistake(mistake) { mistake.line == slice.line }

  piece = @bench.look_at(slice.piece) catch e { fail name_mistake(slice.line, e) }
  extent = slice.axis.of(@clay.size(piece.form))
  fraction = slice.at.fraction_of(extent)

  // Rounding can leave a piece a hair short of the size that the potter knows it has.
  if not 0.0 <= fraction <= 1.0 + 1e-9 {
    message = "the slice has to be inside {room_text(slice.axis, extent)}"
    fail Mistake { line: slice.line, message }
  }

  plane = Plane {
    axis: slice.axis,
    fraction: min(fraction, 1.0),
    tilt: slice.tilt,
    swing: slice.swing,
  }

  (piece.form, plane)
}

fn pick_up_all(edit bench: Bench, names: [Text], line: Int) -> List<Piece> {
  claim if succeeds { result.size == names.size }
  claim if succeeds {
    every color: ColorId {
      bench.grams(color) + grams_in(result, color) == (old bench).grams(color)
    }
  }

  claim if succeeds {
    every name: Text {
      bench.pieces.has(name) == ((old bench).pieces.has(name) and not names.has(name))
    }
  }

  claim if succeeds {
    every name: Text {
      names.count(other => other == name) <= if (old bench).pieces.has(name) { 1 } else { 0 }
    }
  }

  claim if succeeds {
    every at, name in names { identical((old bench).pieces.get(name), result[at]) }
  }

  claim every name: Text {
    names.has(name) or identical(bench.pieces.get(name), (old bench).pieces.get(name))
  }

  var pieces = List<Piece>()
  for name in names { pieces.push(bench.pick_up(name, line)) }
  pieces
}

fn put_down_all(edit bench: Bench, names: [Text], pieces: [Piece]) {
  require names.size == pieces.size
  claim if succeeds {
    every color: ColorId {
      bench.grams(color) == (old bench).grams(color) + grams_in(pieces, color)
    }
  }

  claim if succeeds {
    every name: Text {
      bench.pieces.has(name) == ((old bench).pieces.has(name) or names.has(name))
    }
  }

  claim if succeeds {
    every at, name in names { identical(bench.pieces.get(name), pieces[at]) }
  }

  claim if succeeds {
    every name, piece in old bench.pieces { identical(bench.pieces.get(name), piece) }
  }

  for at, name in names { bench.put_down(name, pieces[at]) }
}

fn name_mistake(line: Int, error: NameError) -> Mistake {
  message = match error {
    :unknown(name) => "there's no piece named {name}"
    :used_up(name, earlier) => "{name} was used up on line {earlier}"
    :taken(name) => "there's already a piece named {name}"
  }

  Mistake { line, message }
}

// It's rounded down, so that any place within it is in the piece.
fn room_text(axis: Axis, extent: F64) -> Text {
  "the {axis.name} of {millimeters_text_rounded_down(extent)} mm"
}

fn make(edit clay: Clay, step: Step, used: [Piece]) -> Made {
  require used.size == step.inputs.size
  claim if succeeds {
    every color: ColorId {
      grams_in(result.pieces, color) == grams_in(used, color) + new_grams(step, color)
    }
  }

  claim if succeeds and step.action is :trim(axis, size) {
    result.pieces.size > 0 and clay.is_trimmed(result.pieces[0].form, used[0].form, axis, size)
  }

  claim if succeeds and step.action is :trim(axis, _) {
    keeps_other_side(clay.shape(result.pieces[0].form), (old clay).shape(used[0].form), axis)
  }

  made = match step.action {
    :slab(color, size, grams) => one_piece(clay.slab(color, size), Weights.of(color, grams))
    :join(axis) => {
      form = clay.join(used.map(piece => piece.form), axis)

      // This can't wait, since the grams of a row that's too big might overflow.
      check_size(clay, form, step.line)
      one_piece(form, combined(used))
    }
    :cut(axis, knives) => {
      parts = cut(edit clay, used[0].form, axis, knives, step.line)
      is_same_mix = clay.has_same_mix(used[0].form, axis)
      Made { pieces: scales.weigh_parts(clay, used[0].weights, parts, is_same_mix) }
    }
    :trim(axis, size) => Made { pieces: trims.trim(edit clay, used[0], axis, size, step) }
    :tile(tiling) => tile(edit clay, used[0], tiling, step)
    :work(how) => one_piece(work(edit clay, used[0].form, how), used[0].weights)
  }

  for piece in made.pieces { check_size(clay, piece.form, step.line) }
  made
}

fn one_piece(form: FormId, take weights: Weights) -> Made {
  Made { pieces: [Piece { form, weights }] }
}

fn combined(pieces: [Piece]) -> Weights {
  claim every color: ColorId { result.grams(color) == grams_in(pieces, color) }

  var total = Weights.none()
  for piece in pieces { total = total.plus(piece.weights) }
  total
}

fn cut(edit clay: Clay, piece: FormId, axis: Axis, knives: [Position], line: Int) -> List<FormId> {
  form = clay.ready_to_cut(piece, axis)
  extent = axis.of(clay.size(form))
  ends = knives.map(knife => knife.fraction_of(extent)) + [1.0]
  var parts = List<FormId>(), start = 0.0
  for end in ends {
    if not is_nearly_workable((end - start) * extent) {
      message = "the cuts have to be in order, and inside {room_text(axis, extent)}"
      fail Mistake { line, message }
    }

    parts.push(clay.portion(form, axis, start, end))
    start = end
  }

  parts
}

fn tile(edit clay: Clay, cane: Piece, tiling: Tiling, step: Step) -> Made {
  block = clay.as_block(cane.form)
  slicing = tiles.plan(step, tiling, clay.size(block))
  sheet = tiles.lay(edit clay, block, slicing, tiling.layout)
  if step.outputs.size == 1 {
    return Made { pieces: [Piece { form: sheet, weights: cane.weights }], slicing }
  }

  // This cut leaves a log's rest round, and its front part holds the sheet's clay.
  parts = cut(edit clay, cane.form, :length, [:millimeters(slicing.length())], step.line)
  is_same_mix = clay.has_same_mix(cane.form, :length)
  [front, rest] =
    scales.weigh_parts(clay, cane.weights, parts, is_same_mix) else panic("one cut makes two parts")
  Made { pieces: [Piece { form: sheet, weights: front.weights }, rest], slicing }
}

fn work(edit clay: Clay, piece: FormId, how: Work) -> FormId {
  match how {
    :flatten(height, spread) => clay.flatten(piece, height, spread)
    :stretch(length) => clay.stretch(piece, length)
    :roll_up => clay.roll_up(piece)
    :twist(degrees) => clay.twist(piece, degrees)
    :turn(axis, quarters) => clay.turn(piece, axis, quarters)
    :square => clay.square(piece)
    :round => clay.round(piece)
  }
}

fn check_size(clay: Clay, form: FormId, line: Int) {
  for axis in Axis.all {
    if not is_nearly_workable(axis.of(clay.size(form))) {
      fail Mistake { line, message: "the piece's {axis.name} would no longer be {workable_sizes}" }
    }
  }
}
