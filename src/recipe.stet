// Reads a recipe, which has a color, a step or a slice on each line. README.md describes the lines.
import colors { Color }
import vectors { vec3 }
import ./clay { Quarters, Spread }
import ./scales
import ./space { Axis }
import ./steps { Action, Extent, Instruction, Layout, Position, Slice, Step, Tiling, Work }
import ./weights { ColorId }
import ./words { Words }

pub data ClayColor { name: Text, shade: Color }
pub data Recipe { palette: List<ClayColor> = [], instructions: List<Instruction> = [] }

type Verb =
  | color
  | slab
  | stack
  | join
  | cut
  | halve
  | trim
  | tile
  | flatten
  | stretch
  | roll
  | twist
  | turn
  | flip
  | square
  | round
  | slice

const max_twist_degrees = 360_000.0

pub fn parse(text: Str) -> Recipe {
  // `lines` doesn't take a bare carriage return for a line's end.
  with_line_feeds = text.trim_prefix("\u{feff}").replace("\r\n", "\n").replace("\r", "\n")
  var recipe = Recipe {}
  for index, line in with_line_feeds.lines() {
    var words = Words(line, index + 1)
    if words.is_done() { continue }
    recipe.add_line(edit words)
    words.finish()
  }

  recipe
}

fn Recipe.add_line(edit self, edit words: Words) {
  verbs = Verb.all.map(verb => verb.name).join(", ")
  match words.next("one of {verbs}", word => Verb.from_name(word)) {
    :color => @palette.push(read_color(edit words, @palette))
    :slab => @add_step(read_slab(edit words, @palette))
    :stack => @add_step(read_join(edit words, _ => Axis.height))
    :join => @add_step(read_join(edit words, (edit rest) => rest.axis_after("by", :width)))
    :cut => @add_step(read_cut(edit words))
    :halve => @add_step(read_halve(edit words))
    :trim => @add_step(read_trim(edit words))
    :tile => @add_step(read_tile(edit words))
    :flatten => @add_work(edit words, read_flatten)
    :stretch => @add_work(edit words, read_stretch)
    :roll => @add_work(edit words, _ => Work.roll_up)
    :twist => @add_work(edit words, (edit rest) => Work.twist(rest.degrees(max_twist_degrees)))
    :turn => @add_work(edit words, read_turn)
    :flip => @add_work(edit words, _ => Work.turn(:length, 2))
    :square => @add_work(edit words, _ => Work.square)
    :round => @add_work(edit words, _ => Work.round)
    :slice => @add_slices(edit words)
  }
}

fn Recipe.add_step(edit self, take step: Step) { @instructions.push(:step(step)) }

// There's a slice for each position on the line.
fn Recipe.add_slices(edit self, edit words: Words) {
  piece = words.name()
  axis = words.axis_after("by", :length)
  positions: List<Position> = if words.accept("at") { words.positions() } else { [:percent(50.0)] }
  tilt = if words.accept("tilt") { words.degrees(90.0) } else { 0.0 }
  swing = if words.accept("swing") { words.degrees(90.0) } else { 0.0 }
  for at in positions {
    @instructions.push(:slice(Slice { line: words.line, piece, axis, at, tilt, swing }))
  }
}

fn step(
  words: Words,
  take inputs: List<Text>,
  take outputs: List<Text>,
  take action: Action,
) -> Step {
  Step { line: words.line, text: words.text(), inputs, outputs, action }
}

fn find_color(palette: [ClayColor], name: Str) -> ColorId? {
  palette.find_where(color => color.name == name)
}

fn read_color(edit words: Words, palette: [ClayColor]) -> ClayColor {
  name = words.name()
  if find_color(palette, name) is not none {
    fail words.mistake("there's already a color named {name}")
  }

  shade = words.next("a solid shade such as #2b4c8c or navy", word => {
    parsed = try colors.parse(word)
    if parsed.alpha() == 255 { parsed } else { none }
  })

  ClayColor { name, shade }
}

fn read_slab(edit words: Words, palette: [ClayColor]) -> Step {
  name = words.name()
  color = words.next("a color from an earlier line", word => find_color(palette, word))
  width = words.millimeters()
  words.keyword("x")
  length = words.millimeters()
  words.keyword("x")
  size = vec3(width, words.millimeters(), length)
  step(words, [], [name], :slab(color, size, scales.slab_grams(size)))
}

fn read_join<E>(edit words: Words, read_axis: fn(edit Words) -> Axis fails E) -> Step {
  inputs = words.names()
  words.keyword("as")
  output = words.name()
  axis = read_axis(edit words)
  step(words, inputs, [output], :join(axis))
}

fn read_cut(edit words: Words) -> Step {
  input = words.name()
  words.keyword("into")
  outputs = words.names()
  axis = words.axis_after("by", :length)
  knives = if words.accept("at") { words.positions() } else { even_knives(outputs.size) }
  if knives.size != outputs.size - 1 {
    needed = (outputs.size - 1).with_noun("cut", "cuts")
    fail words.mistake("{outputs.size} pieces need {needed}, not {knives.size}")
  }

  step(words, [input], outputs, :cut(axis, knives))
}

fn read_halve(edit words: Words) -> Step {
  input = words.name()
  words.keyword("into")
  outputs: List<Text> = [words.name(), words.name()]
  axis = words.axis_after("by", :length)
  step(words, [input], outputs, :cut(axis, even_knives(2)))
}

fn even_knives(parts: Size) -> List<Position> {
  List.filled_by(parts - 1, at => Position.percent(100.0 * F64(at + 1) / F64(parts)))
}

// The trimmed piece keeps its name, and comes before any scrap.
fn read_trim(edit words: Words) -> Step {
  name = words.name()
  words.keyword("to")
  size = words.millimeters()
  axis = words.axis_after("by", :length)
  var outputs: List<Text> = [name]
  if words.accept("into") { outputs.push(words.name()) }
  step(words, [name], outputs, :trim(axis, size))
}

fn read_tile(edit words: Words) -> Step {
  input = words.name()
  extent = read_extent(edit words)
  if extent is :covering(_, _) { words.keyword("thick") }
  has_thickness = extent is :covering(_, _) or words.accept("thick")
  thickness: F64? = if has_thickness { words.millimeters() } else { none }
  layout = read_layout(edit words)
  words.keyword("into")
  var outputs: List<Text> = [words.name()]
  if not words.is_done() { outputs.push(words.name()) }
  step(words, [input], outputs, :tile(Tiling { extent, thickness, layout }))
}

fn read_extent(edit words: Words) -> Extent {
  if words.accept("covering") {
    width = words.millimeters()
    words.keyword("x")
    return :covering(width, words.millimeters())
  }

  columns = words.count("columns")
  words.keyword("x")
  :counted(columns, words.count("rows"))
}

fn read_layout(edit words: Words) -> Layout? {
  for layout in Layout.all {
    if words.accept(layout.name) { return layout }
  }

  none
}

// The worked piece keeps its name.
fn Recipe.add_work<E>(edit self, edit words: Words, read_work: fn(edit Words) -> Work fails E) {
  name = words.name()
  work = read_work(edit words)
  @add_step(step(words, [name], [name], :work(work)))
}

fn read_flatten(edit words: Words) -> Work {
  words.keyword("to")
  height = words.millimeters()
  if not words.accept("keeping") { return :flatten(height, :both_ways) }
  :flatten(height, words.next("width or length", word => Spread.from_name("keeping_{word}")))
}

fn read_stretch(edit words: Words) -> Work {
  words.keyword("to")
  :stretch(words.millimeters())
}

fn read_turn(edit words: Words) -> Work {
  quarters = words.next("a multiple of 90 degrees", word => {
    degrees = try word.to_int()
    if degrees % 90 == 0 { Quarters.of((degrees / 90).floor_mod(4)) } else { none }
  })

  :turn(words.axis_after("about", :length), quarters)
}
