import ./steps { Mistake }

// The names that a line uses and makes, and what it does.
fn meaning(line: Str) -> (Text, Text, Action) {
  recipe = parse("color white #fff\ncolor blue navy\n{line}")
  [:step(step)] = recipe.instructions else panic("that isn't one step")
  (step.inputs.join(" "), step.outputs.join(" "), step.action)
}

test "each kind of step is read" {
  expect meaning("slab a blue 100 x 50 x 2") == ("", "a", :slab(1, vec3(100.0, 2.0, 50.0), 19))
  expect meaning("stack a b c as d") == ("a b c", "d", :join(:height))
  expect meaning("join a b as a") == ("a b", "a", :join(:width))
  expect meaning("join a b as c by length") == ("a b", "c", :join(:length))
  expect meaning("halve a into b c") == ("a", "b c", :cut(:length, [:percent(50.0)]))
  expect meaning("halve a into b c by width") == ("a", "b c", :cut(:width, [:percent(50.0)]))
  expect meaning("cut a into b c d e")
    == ("a", "b c d e", :cut(:length, [:percent(25.0), :percent(50.0), :percent(75.0)]))
  expect meaning("cut a into b c d by height at 2 80%")
    == ("a", "b c d", :cut(:height, [:millimeters(2.0), :percent(80.0)]))
  expect meaning("trim a to 200") == ("a", "a", :trim(:length, 200.0))
  expect meaning("trim a to 2.5 by height into b") == ("a", "a b", :trim(:height, 2.5))
  expect meaning("trim to to 9 into trim") == ("to", "to trim", :trim(:length, 9.0))
  expect meaning("tile a 5 x 4 into b") == ("a", "b", :tile(Tiling { extent: :counted(5, 4) }))
  expect meaning("tile thick 1 x 100 thick 2.5 into tile thick")
    == ("thick", "tile thick", :tile(Tiling { extent: :counted(1, 100), thickness: 2.5 }))
  expect meaning("tile woven 2 x 3 woven into woven")
    == ("woven", "woven", :tile(Tiling { extent: :counted(2, 3), layout: :woven }))
  expect meaning("tile covering covering 20 x 1.5 thick 4 staggered into b")
    == (
      "covering",
      "b",
      :tile(Tiling { extent: :covering(20.0, 1.5), thickness: 4.0, layout: :staggered }),
    )
  expect meaning("flatten a to 2.5") == ("a", "a", :work(:flatten(2.5, :both_ways)))
  expect meaning("flatten a to 3 keeping length")
    == ("a", "a", :work(:flatten(3.0, :keeping_length)))
  expect meaning("stretch a to 200") == ("a", "a", :work(:stretch(200.0)))
  expect meaning("roll a") == ("a", "a", :work(:roll_up))
  expect meaning("twist a -540") == ("a", "a", :work(:twist(-540.0)))
  expect meaning("turn a -90") == ("a", "a", :work(:turn(:length, 3)))
  expect meaning("turn a 180 about height") == ("a", "a", :work(:turn(:height, 2)))
  expect meaning("flip a") == ("a", "a", :work(:turn(:length, 2)))
  expect meaning("square a") == ("a", "a", :work(:square))
  expect meaning("round a") == ("a", "a", :work(:round))
}

test "comments, blank lines and spacing are ignored, and lines are still counted" {
  recipe = parse("\u{feff}# a cane\r\ncolor grès #a05030 # red\r\n\r\n  roll\ta   #tightly\r\n")
  expect recipe.palette == [ClayColor { name: "grès", shade: colors.rgb(0xa0, 0x50, 0x30) }]
  expect recipe.instructions is [:step(Step { line: 4, text: "roll a", .. })]
}

table LineEnd | text: Str {
  line_feed   | "\n"
  bare_return | "\r"
  both        | "\r\n"
}

table Line  | text: Str {
  blank     | ""
  comment   | "# a note"
  step      | "roll a"
  explained | "roll a # tightly"
}

test "every step is read, on its own line, whatever mixture of line ends there is" (
  lines: List<(Line, LineEnd)>,
) {
  var text = "", expected = List<Int>()
  for at, (line, end) in lines {
    // Without a space between them, two line ends would make one.
    if text.ends_with("\r") and line == :blank and end == :line_feed { text.add(" ") }
    text.add(line.text + end.text)
    if line is :step | :explained { expected.push(at + 1) }
  }

  read = parse("{text}roll a").instructions.map(each => if each is :step(it) { it.line } else { 0 })
  expect read == expected + [lines.size + 1]
}

test "a slice is through the middle of the length, unless it says otherwise" {
  middle = Slice { line: 1, piece: "a", axis: :length, at: :percent(50.0), tilt: 0.0, swing: 0.0 }
  expect parse("slice a").instructions == [:slice(middle)]

  slanted = Slice { ..middle, axis: :height, tilt: 20.0, swing: -5.0 }
  expect parse("slice a by height at 50% 3 tilt 20 swing -5").instructions
    == [:slice(slanted), :slice(Slice { ..slanted, at: :millimeters(3.0) })]
}

fn complaint(line: Str) -> Text {
  _ = parse("color white #fff\n{line}") catch e { return "{e.line}: {e.message}" }
  "none"
}

test complaint {
  "color white red"                    => "2: there's already a color named white"
  "color glass #fff8"                  => `2: expected a solid shade such as #2b4c8c or navy, but found "#fff8"`
  "slab a red 1 x 1 x 1"               => `2: expected a color from an earlier line, but found "red"`
  "slab a white 1 x 0 x 1"             => `2: expected a size from 0.001 to 100000 mm, but found "0"`
  "slab a white 1 x 1"                 => `2: expected "x", but found the end of the line`
  "stretch a to nan"                   => `2: expected a size from 0.001 to 100000 mm, but found "nan"`
  "stack a as b"                       => `2: expected a name, but found "as"`
  "stack a b as c by width"            => `2: expected the end of the line, but found "by"`
  "halve a into b c d"                 => `2: expected the end of the line, but found "d"`
  "cut a into b c by depth"            => `2: expected width, height or length, but found "depth"`
  "cut a into b c at 1 2"              => "2: 2 pieces need 1 cut, not 2"
  "cut a into b c at 1e999"            => `2: expected a position such as 12 or 25%, but found "1e999"`
  "flatten a to 2 keeping all"         => `2: expected width or length, but found "all"`
  "twist a 1e9"                        => `2: expected an angle from -360000 to 360000 degrees, but found "1e9"`
  "slice a tilt 91"                    => `2: expected an angle from -90 to 90 degrees, but found "91"`
  "tile a 0 x 2 into b"                => `2: expected a whole number of columns from 1 to 100, but found "0"`
  "tile a 2.5 x 2 into b"              => `2: expected a whole number of columns from 1 to 100, but found "2.5"`
  "tile a 2 x 101 into b"              => `2: expected a whole number of rows from 1 to 100, but found "101"`
  "tile a 2 x 2"                       => `2: expected "into", but found the end of the line`
  "tile a 2 x 2 thick 0 into b"        => `2: expected a size from 0.001 to 100000 mm, but found "0"`
  "tile a 2 x 2 into b c d"            => `2: expected the end of the line, but found "d"`
  "tile a 2 x 2 woven mirrored into b" => `2: expected "into", but found "mirrored"`
  "tile a 2 x 2 woven thick 1 into b"  => `2: expected "into", but found "thick"`
  "tile a covering 9 x 9 into b"       => `2: expected "thick", but found "into"`
  "trim a 9"                           => `2: expected "to", but found "9"`
  "trim a to 50%"                      => `2: expected a size from 0.001 to 100000 mm, but found "50%"`
  "trim a to 9 into"                   => "2: expected a name, but found the end of the line"
  "trim a to 9 into b c"               => `2: expected the end of the line, but found "c"`
  "trim a to 9 into b by width"        => `2: expected the end of the line, but found "by"`
  "roll"                               => "2: expected a name, but found the end of the line"
  "turn a 45"                          => `2: expected a multiple of 90 degrees, but found "45"`
  "roll a\u{1b}"                       => "2: there's a character that can't be printed"
}

expect complaint("knead a").starts_with("2: expected one of color, slab, stack, ")
