// Follows a whole recipe, and keeps what each line made.
import ./bench { Piece }
import ./recipe { ClayColor, Recipe }
import ./steps { Step }
import ./studio { Studio, new_grams }
import ./weights { ColorId }

// There's a piece for each of the step's outputs.
pub data Outcome { step: Step, pieces: List<Piece> }

pub data Session { palette: List<ClayColor>, studio: Studio, outcomes: List<Outcome> }

pub fn follow(recipe: Recipe) -> Session {
  // What's left at the end weighs, color by color, just what the slabs did.
  claim if succeeds {
    every color: ColorId {
      result.studio.bench.grams(color) == recipe.steps.sum(step => new_grams(step, color))
    }
  }

  var studio = Studio.new(), outcomes = List<Outcome>()
  for step in recipe.steps {
    outcomes.push(Outcome { step, pieces: studio.perform(step) })
  }

  Session { palette: recipe.palette, studio, outcomes }
}
