const strip = Picture { width: 100, height: 1, rgb: List.filled(300, u8(7)) }

test "captions are escaped" {
  svg = Card { title: "a <b>", notes: ["R&D"], picture: strip }.svg()
  expect svg.contains(">a &lt;b&gt;</text>") and svg.contains(">R&amp;D</text>")
  expect not svg.contains(" mm<")
}

test "the ruler is to the picture's scale" {
  svg = Card { title: "", notes: [], picture: strip, millimeters_wide: 80.0 }.svg()
  expect svg.contains(`width="25.00"`) and svg.contains(">20 mm</text>")
}

expect [1.0, 19.9, 20.0, 99.0].map(round_length_within) == [1.0, 10.0, 20.0, 50.0]
