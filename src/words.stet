// Reads the words of one line of a recipe, from left to right.
import ./sizes { is_workable, workable_sizes }
import ./space { Axis }
import ./steps { Count, Mistake, Position, allowed_counts }

pub type Words { pub readonly line: Int, all: List<Str>, at: Size = 0 }

// A word that begins with # starts a comment, unless it's the shade on a color's line.
pub fn Words.new(text: Str, line: Int) -> Words {
  var all = List<Str>()
  for word in text.words() {
    is_shade = all.size == 2 and all[0] == "color"
    if word.starts_with("#") and not is_shade { break }
    if word.char_list().any(c => c.is_unsafe_to_print()) {
      fail Mistake { line, message: "there's a character that can't be printed" }
    }

    all.push(word)
  }

  Words { line, all }
}

pub fn Words.text(self) -> Text { @all.join(" ") }
pub fn Words.is_done(self) -> Bool { @at == @all.size }
pub fn Words.mistake(self, take message: Text) -> Mistake { Mistake { line: @line, message } }

fn Words.expected(self, what: Str) -> Mistake {
  found = if @all.get(@at) is some(word) { "\"{word}\"" } else { "the end of the line" }
  @mistake("expected {what}, but found {found}")
}

// Reads the next word with `convert`. `what` describes the words that it accepts.
pub fn Words.next<T>(edit self, what: Str, convert: fn(Str) -> T?) -> T {
  word = @all.get(@at) else fail @expected(what)
  value = convert(word) else fail @expected(what)
  @at += 1
  value
}

// Skips the next word if it's this one, and says whether it was.
pub fn Words.accept(edit self, keyword: Str) -> Bool {
  if @all.get(@at) != keyword { return false }
  @at += 1
  true
}

pub fn Words.keyword(edit self, keyword: Str) {
  if not @accept(keyword) { fail @expected("\"{keyword}\"") }
}

pub fn Words.finish(self) {
  if not @is_done() { fail @expected("the end of the line") }
}

// The words that end a list of names can't be names themselves.
fn is_name(word: Str) -> Bool { not ["as", "into", "by", "at"].has(word) }

pub fn Words.name(edit self) -> Text {
  @next("a name", word => if is_name(word) { Text(word) } else { none })
}

// Reads two names or more.
pub fn Words.names(edit self) -> List<Text> {
  var names: List<Text> = [@name(), @name()]
  while @all.get(@at) is some(word) and is_name(word) { names.push(@name()) }
  names
}

pub fn Words.millimeters(edit self) -> F64 {
  @next("a size {workable_sizes}", word => {
    size = try word.to_float()
    if is_workable(size) { size } else { none }
  })
}

pub fn Words.count(edit self, things: Str) -> Count {
  @next("a whole number of {things} {allowed_counts}", word => Count.of(try word.to_int()))
}

pub fn Words.degrees(edit self, limit: F64) -> F64 {
  @next("an angle from -{limit} to {limit} degrees", word => {
    angle = try word.to_float()
    if angle.abs() <= limit { angle } else { none }
  })
}

// Reads a phrase such as "by width", if there is one.
pub fn Words.axis_after(edit self, keyword: Str, otherwise: Axis) -> Axis {
  if not @accept(keyword) { return otherwise }
  @next("width, height or length", word => Axis.from_name(word))
}

// Reads one position or more.
pub fn Words.positions(edit self) -> List<Position> {
  var positions = List<Position>()
  loop {
    positions.push(@next("a position such as 12 or 25%", parse_position))
    word = @all.get(@at) else return positions
    if parse_position(word) is none { return positions }
  }
}

fn parse_position(word: Str) -> Position? {
  number = try word.trim_suffix("%").to_float()
  if not number.is_finite() { return none }
  if word.ends_with("%") { :percent(number) } else { :millimeters(number) }
}
