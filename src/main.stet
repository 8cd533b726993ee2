// clay RECIPE
//
// Follows a recipe for colored clay, and prints each piece's size and weight.
import cli
import io
import system
import ./recipe
import ./report
import ./session
import ./steps { Mistake }

// Follows colored clay through a recipe's steps, and shows the pattern on any slice.
data Options { recipe: cli.File }

Options is cli.Cli { recipe as "RECIPE" }

type Failure = in_recipe(Mistake) | read_failed(io.Error) | write_failed(io.Error)

fn run(options: Options) {
  text = io.read_text(options.recipe.path()) catch e { fail Failure.read_failed(e) }
  followed = session.follow(recipe.parse(text)) catch e { fail Failure.in_recipe(e) }
  io.with_stdout(print => print(report.text(followed))) catch e { fail Failure.write_failed(e) }
}

fn main() -> u8 {
  options = cli.read<Options>("clay") catch e { return cli.report(e) }
  run(options) catch failure {
    return match failure {
      :in_recipe(mistake) =>
        io.report(1, "clay: line {mistake.line}: {system.unquoted_line(mistake.message)}")
      :read_failed(e) => io.report(2, "clay: {e}")
      :write_failed(e) => io.report(3, "clay: the output is incomplete: {e}")
    }
  }

  0
}
