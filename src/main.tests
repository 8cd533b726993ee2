// These tests run the real main on a simulated machine.
import server/scenarios { CommandResult, read_file, read_file_bytes, run_command, write_file }

// Runs a test's commands on a machine that has this recipe in the file "in".
fn with_recipe(text: Str, scene: fn()) {
  scenarios.run(main, autostart: false, files: [("in", text)], scene)
}

const cane = """
  color white #ffffff
  color blue #0000ff
  slab a white 100 x 50 x 5
  slab b blue 100 x 50 x 3
  stack a b as cane
  roll cane
  halve cane into front back
  """

test "the report has each step's sizes and weights" with scenarios {
  with_recipe(cane, () => {
    expected = """
      Step 1: slab a white 100 x 50 x 5
        a: block 100 x 50 x 5 mm, 48 g white
      Step 2: slab b blue 100 x 50 x 3
        b: block 100 x 50 x 3 mm, 29 g blue
      Step 3: stack a b as cane
        cane: block 100 x 50 x 8 mm, 48 g white + 29 g blue
      Step 4: roll cane
        cane: log 31.9 mm across and 50 long, 48 g white + 29 g blue
      Step 5: halve cane into front back
        front: log 31.9 mm across and 25 long, 24 g white + 15 g blue
        back: log 31.9 mm across and 25 long, 24 g white + 14 g blue

      Left on the bench:
        back: log 31.9 mm across and 25 long, 24 g white + 14 g blue
        front: log 31.9 mm across and 25 long, 24 g white + 15 g blue

      """
    expect run_command("in") == CommandResult { stdout: expected }
  })
}

test "a slice shows its piece as it was on that line" with scenarios {
  with_recipe(cane.replace("roll cane", "slice cane by width at 10\nroll cane"), () => {
    expect run_command("in --out o --format ppm --size 50").stdout
      .contains("\nSlice 1: cane after step 3, by width at 10 mm\n")
    blue = [[u8(0), 0, 255]; 150].flat_map(pixel => copy pixel[..])
    expect read_file_bytes("o/slice-01.ppm")
      == concat(["P6\n50 8\n255\n", blue, List.filled(750, u8(255))])
  })
}

test "there's a picture after each step" with scenarios {
  with_recipe(cane, () => {
    expect run_command("in --out o --format ppm --size 12").exit_code == 0

    // The stack and the roll have a slice beside them.
    for (number, width) in [(1, 12), (2, 12), (3, 20), (4, 20), (5, 12)] {
      expect read_file_bytes("o/step-0{number}.ppm") is some(ppm)
        and ppm.starts_with("P6\n{width} ")
    }

    expect read_file_bytes("o/step-06.ppm") is none
  })
}

test "pictures are captioned SVGs unless another format is chosen" with scenarios {
  with_recipe("{cane}\nslice back at 20% tilt 30", () => {
    expect run_command("in -o o --size 12").exit_code == 0
    step = read_file("o/step-05.svg") else panic("it's missing")
    expect step.contains(">Step 5: halve cane into front back<")
    expect step.contains(">back: log 31.9 mm across and 25 long, 24 g white + 14 g blue<")
    slice = read_file("o/slice-01.svg") else panic("it's missing")
    expect slice.contains(">Slice 1: back after step 5, by length at 5 mm, tilt 30<")
  })
}

test "the warning is in the report, and on its step's picture alone" with scenarios {
  with_recipe("{cane}\nslab c blue 20 x 20 x 1\nflatten c to 0.1999\nflatten c to 0.1", () => {
    result = run_command("in --out o --size 8")
    headline = "Warning: step 7 (line 9) is the first with a layer thinner than 0.2 mm."
    expect result.exit_code == 0
    expect result.stdout.contains("\n{headline}\n  In c, blue is down to 0.19 mm.\n  That's ")
    for number in 1..=8 {
      expect read_file("o/step-0{number}.svg") is some(svg)
        and svg.contains(headline) == (number == 7)
    }

    expect run_command("in --thin 3.5").stdout.contains("Warning: step 2 (line 4) ")
    expect not run_command("in --thin 0.1").stdout.contains("Warning")
  })
}

test "the warning's number counts slabs and steps, but not colors, slices or comments"
    with scenarios {
  mixed = """
    color white white
    slab a white 20 x 20 x 4
    slice a at 1 2 3

    # The next step has three pieces.
    color blue blue
    cut a into a b c
    slice b
    flatten b to 0.1
    flatten a to 0.05
    """
  with_recipe(mixed, () => {
    report = run_command("in").stdout
    expect report.contains("\nStep 3: flatten b to 0.1\n")
    expect report.contains("\nWarning: step 3 (line 9) is the first ")
    expect report.contains("\n  In b, white is down to 0.1 mm.\n")
  })
}

test "the warning says which piece the layer is in, and where" with scenarios {
  veined = """
    color white white
    color blue blue
    slab a white 30 x 3 x 2
    slab b blue 10 x 3 x 2
    join a b as it
    cut it into left right by width at 29.9
    slice right swing 5
    """
  with_recipe(veined, () => {
    report = run_command("in").stdout
    expect report.contains("  right: block 10.1 x 3 x 2 mm, 0 g\n")
    expect report.contains("Slice 1: right after step 4, by length at 1.5 mm, swing 5\n")
    (_, some(place)) =
      report.cut_text("In right, white is down to 0.1 mm.\n  That's ") else panic("{report}")
    [left, front, bottom] = place.words().filter_map(word => word.to_float()) else panic("{report}")
    expect 0.0 <= left <= 0.1 and 0.0 <= front <= 3.0 and 0.0 <= bottom <= 2.0
  })
}

test "an option that's out of range is refused" with scenarios {
  option = each("--thin 0", "--thin=-1", "--thin nan", "--size 0", "--size 4097", "--format png")
  with_recipe(cane, () => { expect run_command("in {option}").exit_code == 2 })
}

test "a slice has to be of a piece on the bench, and inside it" with scenarios {
  (line, message) = each(
    ("slice cane", "cane was used up on line 7"),
    ("slice frnt", "there's no piece named frnt"),
    ("slice front at 26", "the slice has to be inside the length of 25 mm"),
    ("slice front at -1%", "the slice has to be inside the length of 25 mm"),
  )

  with_recipe("{cane}\nslice back at 25\n{line}", () => {
    expect run_command("in --out o")
      == CommandResult { exit_code: 1, stderr: "clay: line 9: {message}\n" }
    expect read_file("o/step-01.svg") is none and read_file("o/slice-01.svg") is none
  })
}

test "pictures that can't be saved end the run with 3, and no report" with scenarios {
  with_recipe(cane, () => {
    write_file("o", "a file")
    result = run_command("in --out o")
    expect result.exit_code == 3 and result.stderr.starts_with("clay: the output is incomplete: ")
    expect result.stdout == ""
  })
}

test "a recipe that a picture would replace is refused, but not if the pictures have other names"
    with scenarios {
  text = "color white #ffffff\nslab a white 100 x 100 x 10\nflatten a to 5 keeping width\n"
  with_recipe(text, () => {
    write_file("out/step-02.svg", text)
    message = "clay: the picture ./out/step-02.svg is the recipe, so nothing was saved\n"
    expect run_command("out/step-02.svg -o ./out --size 16")
      == CommandResult { exit_code: 2, stderr: message }
    expect read_file("out/step-01.svg") is none
    expect run_command("out/step-02.svg -o out --format ppm --size 16") == run_command("in")
    expect read_file("out/step-02.svg") == text
  })
}

// A run into another folder says which names are those of pictures.
test "no run changes its recipe, and one is refused just when it would" with scenarios {
  text = "color white white\nslab a white 9 x 9 x 9\nround a\nslice a at 1 2 3\n"
  name = "{each("step", "slice")}-{each("01", "02", "03", "04", "002")}.{each("svg", "ppm")}"
  options = "--size 2 --format {each("svg", "ppm")}"
  with_recipe(text, () => {
    elsewhere = run_command("in -o other {options}")
    write_file("o/{name}", text)
    result = run_command("o/{name} -o other/../o/ {options}")
    expect read_file("o/{name}") == text
    if read_file_bytes("other/{name}") is none {
      expect result == elsewhere
    } else {
      expect result.exit_code == 2 and result.stdout == "" and result.stderr.contains(name)
    }
  })
}

test "a mistake in a recipe is reported before a picture that would replace it" with scenarios {
  with_recipe(cane, () => {
    write_file("o/step-01.svg", "{cane}\nroll cane")
    expect run_command("o/step-01.svg -o o")
      == CommandResult { exit_code: 1, stderr: "clay: line 8: cane was used up on line 7\n" }
  })
}

test "a mistake is reported with its line" with scenarios {
  with_recipe("{cane}\ntwist cane 90", () => {
    expect run_command("in")
      == CommandResult { exit_code: 1, stderr: "clay: line 8: cane was used up on line 7\n" }
  })
}

test "a bare carriage return ends a line, and its comment" with scenarios {
  plate = "# a plate\rcolor white #ffffff\rslab a white 100 x 100 x 10 # the base\r"
  with_recipe("{plate}flatten a to 5 keeping width\r", () => {
    expected = """
      Step 1: slab a white 100 x 100 x 10
        a: block 100 x 100 x 10 mm, 190 g white
      Step 2: flatten a to 5 keeping width
        a: block 100 x 200 x 5 mm, 190 g white

      Left on the bench:
        a: block 100 x 200 x 5 mm, 190 g white

      """
    expect run_command("in") == CommandResult { stdout: expected }

    write_file("in", "# a plate\rcolor white #ffffff\r\n\rslab a white 100 x 100 x 10\n\rroll b\r")
    expect run_command("in")
      == CommandResult { exit_code: 1, stderr: "clay: line 6: there's no piece named b\n" }
  })
}

test "a recipe that can't be read ends the run with 2" with scenarios {
  with_recipe(cane, () => {
    expect run_command("x")
      == CommandResult { exit_code: 2, stderr: "clay: \"x\": no such file or folder\n" }
  })
}

test "a sheet and its rest are both sampled for the warning" with scenarios {
  (line, name) = each(("2 x 2 thick 0.1", "sheet"), ("2 x 2 thick 6.225", "rest"))
  with_recipe("{cane}\ntile front {line} into sheet rest", () => {
    report = run_command("in").stdout
    expect report.contains("\nWarning: step 6 (line 8) is the first ")
    expect report.contains("\n  In {name}, ") and report.contains(" is down to 0.1 mm.\n")
  })
}

test "a trimmed piece and its scrap are both sampled for the warning" with scenarios {
  sandwich = """
    color white white
    color blue blue
    slab a white 30 x 30 x 2
    slab b blue 30 x 30 x 6
    slab c white 30 x 30 x 2
    stack a b c as it
    """
  (size, layer) = each((6.2, "In it, white"), (5.8, "In skins, blue"))
  with_recipe("{sandwich}\ntrim it to {size} by height into skins", () => {
    report = run_command("in").stdout
    expect report.contains("\nWarning: step 5 (line 7) is the first ") == (size == 6.2)

    // The scrap's two slivers of blue meet, and are one layer.
    thickness = if size == 6.2 { 0.1 } else { 0.2 }
    expect run_command("in --thin 0.3").stdout.contains("\n  {layer} is down to {thickness} mm.\n")
  })
}

test "the warning gives the thinnest sample's place, after flattening each way" with scenarios {
  flattened = """
    color white #ffffff
    color blue #26407a
    slab a white 100 x 50 x 8
    slab b blue 100 x 50 x 4
    stack a b as s
    flatten s to 3
    flatten s to 1.5 keeping length
    flatten s to 0.75 keeping width
    """
  with_recipe(flattened, () => {
    expected = """
      Step 1: slab a white 100 x 50 x 8
        a: block 100 x 50 x 8 mm, 76 g white
      Step 2: slab b blue 100 x 50 x 4
        b: block 100 x 50 x 4 mm, 38 g blue
      Step 3: stack a b as s
        s: block 100 x 50 x 12 mm, 76 g white + 38 g blue
      Step 4: flatten s to 3
        s: block 200 x 100 x 3 mm, 76 g white + 38 g blue
      Step 5: flatten s to 1.5 keeping length
        s: block 400 x 100 x 1.5 mm, 76 g white + 38 g blue
      Step 6: flatten s to 0.75 keeping width
        s: block 400 x 200 x 0.75 mm, 76 g white + 38 g blue

      Left on the bench:
        s: block 400 x 200 x 0.75 mm, 76 g white + 38 g blue

      Warning: step 5 (line 7) is the first with a layer thinner than 1 mm.
        In s, blue is down to 0.5 mm.
        That's 316.6 mm from the left, 35.8 from the front and 1 from the bottom.

      """
    expect run_command("in --thin 1") == CommandResult { stdout: expected }
  })
}

test "logs that are joined end to end stay round until they're turned sideways" with scenarios {
  rod = """
    color white #ffffff
    color blue #26407a
    slab a white 40 x 100 x 40
    slab b blue 20 x 200 x 20
    round a
    round b
    join a b as rod by length
    turn rod 180 about height
    turn rod -90 about height
    flip rod
    cut rod into p q by width at 50
    """
  with_recipe(rod, () => {
    expected = """
      Step 1: slab a white 40 x 100 x 40
        a: block 40 x 100 x 40 mm, 304 g white
      Step 2: slab b blue 20 x 200 x 20
        b: block 20 x 200 x 20 mm, 152 g blue
      Step 3: round a
        a: log 45.1 mm across and 100 long, 304 g white
      Step 4: round b
        b: log 22.6 mm across and 200 long, 152 g blue
      Step 5: join a b as rod by length
        rod: log 45.1 mm across and 150 long, 304 g white + 152 g blue
      Step 6: turn rod 180 about height
        rod: log 45.1 mm across and 150 long, 304 g white + 152 g blue
      Step 7: turn rod -90 about height
        rod: block 150 x 40 x 40 mm, 304 g white + 152 g blue
      Step 8: flip rod
        rod: block 150 x 40 x 40 mm, 304 g white + 152 g blue
      Step 9: cut rod into p q by width at 50
        p: block 50 x 40 x 40 mm, 152 g blue
        q: block 100 x 40 x 40 mm, 304 g white

      Left on the bench:
        p: block 50 x 40 x 40 mm, 152 g blue
        q: block 100 x 40 x 40 mm, 304 g white

      """
    expect run_command("in") == CommandResult { stdout: expected }
  })
}

test "each slice is listed with its step, its place and its lean" with scenarios {
  sliced = """
    color white #ffffff
    color blue #26407a
    slab a white 100 x 80 x 5
    slab b blue 100 x 80 x 5
    stack a b as cane
    slice cane
    roll cane
    slice cane at 12 75% tilt 30 swing -15
    stretch cane to 320
    slice cane by width
    """
  with_recipe(sliced, () => {
    expected = """
      Step 1: slab a white 100 x 80 x 5
        a: block 100 x 80 x 5 mm, 76 g white
      Step 2: slab b blue 100 x 80 x 5
        b: block 100 x 80 x 5 mm, 76 g blue
      Step 3: stack a b as cane
        cane: block 100 x 80 x 10 mm, 76 g white + 76 g blue
      Step 4: roll cane
        cane: log 35.7 mm across and 80 long, 76 g white + 76 g blue
      Step 5: stretch cane to 320
        cane: log 17.8 mm across and 320 long, 76 g white + 76 g blue

      Slice 1: cane after step 3, by length at 40 mm
      Slice 2: cane after step 4, by length at 12 mm, tilt 30, swing -15
      Slice 3: cane after step 4, by length at 60 mm, tilt 30, swing -15
      Slice 4: cane after step 5, by width at 8.9 mm

      Left on the bench:
        cane: log 17.8 mm across and 320 long, 76 g white + 76 g blue

      """
    expect run_command("in") == CommandResult { stdout: expected }
  })
}

test "the report gives odd grams in turn, a tie to the earlier part and a near tie to the nearer"
    with scenarios {
  cuts = """
    color white #ffffff
    color blue #26407a
    slab a white 60 x 40 x 9
    slab b blue 60 x 40 x 9
    stack a b as a
    cut a into a b c d
    slab e white 100 x 100 x 10
    cut e into e f at 25%
    slab g blue 100 x 70 x 10
    cut g into g h at 49.99999999%
    """
  with_recipe(cuts, () => {
    expected = """
      Step 1: slab a white 60 x 40 x 9
        a: block 60 x 40 x 9 mm, 41 g white
      Step 2: slab b blue 60 x 40 x 9
        b: block 60 x 40 x 9 mm, 41 g blue
      Step 3: stack a b as a
        a: block 60 x 40 x 18 mm, 41 g white + 41 g blue
      Step 4: cut a into a b c d
        a: block 60 x 10 x 18 mm, 11 g white + 10 g blue
        b: block 60 x 10 x 18 mm, 10 g white + 11 g blue
        c: block 60 x 10 x 18 mm, 10 g white + 10 g blue
        d: block 60 x 10 x 18 mm, 10 g white + 10 g blue
      Step 5: slab e white 100 x 100 x 10
        e: block 100 x 100 x 10 mm, 190 g white
      Step 6: cut e into e f at 25%
        e: block 100 x 25 x 10 mm, 48 g white
        f: block 100 x 75 x 10 mm, 142 g white
      Step 7: slab g blue 100 x 70 x 10
        g: block 100 x 70 x 10 mm, 133 g blue
      Step 8: cut g into g h at 49.99999999%
        g: block 100 x 35 x 10 mm, 66 g blue
        h: block 100 x 35 x 10 mm, 67 g blue

      Left on the bench:
        a: block 60 x 10 x 18 mm, 11 g white + 10 g blue
        b: block 60 x 10 x 18 mm, 10 g white + 11 g blue
        c: block 60 x 10 x 18 mm, 10 g white + 10 g blue
        d: block 60 x 10 x 18 mm, 10 g white + 10 g blue
        e: block 100 x 25 x 10 mm, 48 g white
        f: block 100 x 75 x 10 mm, 142 g white
        g: block 100 x 35 x 10 mm, 66 g blue
        h: block 100 x 35 x 10 mm, 67 g blue

      """
    expect run_command("in") == CommandResult { stdout: expected }
  })
}

const one_slab = "color white #ffffff\ncolor blue #26407a\nslab a white 100 x 100 x 10\n"

test "a piece that was halved can't be sliced, and none can be stacked on itself" with scenarios {
  (lines, message) = each(
    ("halve a into b c\nslice a\n", "line 5: a was used up on line 4"),
    ("stack a a as b\n", "line 4: a was used up on line 4"),
  )

  with_recipe(one_slab + lines, () => {
    expect run_command("in") == CommandResult { exit_code: 1, stderr: "clay: {message}\n" }
  })
}

test "a thickness of 0 is refused by the option's name, with no report" with scenarios {
  with_recipe(one_slab, () => {
    result = run_command("in --thin 0")
    expect result.exit_code == 2 and result.stdout == "" and result.stderr.contains("thin")
  })
}
