// These tests run the real main on a simulated machine.
import server/scenarios { CommandResult, run_command }

// Runs a test's commands on a machine that has this recipe in the file "in".
fn with_recipe(text: Str, scene: fn()) {
  scenarios.run(main, autostart: false, files: [("in", text)], scene)
}

const cane = """
  color white #ffffff
  color blue #0000ff
  slab a white 100 x 50 x 5
  slab b blue 100 x 50 x 3
  stack a b as cane
  roll cane
  halve cane into front back
  """

test "the report has each step's sizes and weights" with scenarios {
  with_recipe(cane, () => {
    expected = """
      Step 1: slab a white 100 x 50 x 5
        a: block 100 x 50 x 5 mm, 48 g white
      Step 2: slab b blue 100 x 50 x 3
        b: block 100 x 50 x 3 mm, 29 g blue
      Step 3: stack a b as cane
        cane: block 100 x 50 x 8 mm, 48 g white + 29 g blue
      Step 4: roll cane
        cane: log 31.9 mm across and 50 long, 48 g white + 29 g blue
      Step 5: halve cane into front back
        front: log 31.9 mm across and 25 long, 24 g white + 15 g blue
        back: log 31.9 mm across and 25 long, 24 g white + 14 g blue

      Left on the bench:
        back: log 31.9 mm across and 25 long, 24 g white + 14 g blue
        front: log 31.9 mm across and 25 long, 24 g white + 15 g blue

      """
    expect run_command("in") == CommandResult { stdout: expected }
  })
}

test "a mistake is reported with its line" with scenarios {
  with_recipe("{cane}\ntwist cane 90", () => {
    expect run_command("in")
      == CommandResult { exit_code: 1, stderr: "clay: line 8: cane was used up on line 7\n" }
  })
}

test "a recipe that can't be read" with scenarios {
  with_recipe(cane, () => {
    expect run_command("x")
      == CommandResult { exit_code: 2, stderr: "clay: \"x\": no such file or folder\n" }
  })
}
