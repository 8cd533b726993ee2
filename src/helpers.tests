// Follows a test's steps with a ready palette, and reads back what they made.
import ./recipe
import ./report
import ./session { Session }

const palette = """
  color white #ffffff
  color blue #26407a
  color red #b5512f
  color green #17767a
  color black #2b2926

  """

// The first step is on line 6, after the palette.
pub fn follow(steps: Str) -> Session { session.follow(recipe.parse(palette + steps)) }

// What the report says under the last step, or the mistake in it.
pub fn last_notes(steps: Str) -> Text {
  followed = follow(steps) catch mistake {
    expect mistake.line == (palette + steps).lines().size
    return mistake.message
  }

  report.step_notes(followed, followed.outcomes.size - 1).join("\n")
}

// What the report says from the first step with this verb on, up to the end of the steps.
pub fn report_from(verb: Str, steps: Str) -> Text {
  lines = report.text(follow(steps), none).lines()
  start = lines.find_where(line => line.contains(": {verb} ")) else panic("no step has that verb")
  end = lines.find("") else panic("a blank line ends the steps")
  lines[start..end].join("\n")
}
