// Follows a whole recipe, and keeps what each line made.
import ./bench { Piece }
import ./clay { FormId }
import ./recipe { ClayColor, Recipe }
import ./slices { Plane }
import ./steps { Instruction, Mistake, Step }
import ./studio { Made, Studio, new_grams }
import ./tiles { Slicing }
import ./weights { ColorId }

// There's a piece for each of the step's outputs.
pub data Outcome { step: Step, pieces: List<Piece>, slicing: Slicing? }
  where pieces.size == step.outputs.size

// A slice of a piece as it was on the slice's line.
pub data Look { name: Text, form: FormId, plane: Plane, after_step: Size }

pub data Session {
  palette: List<ClayColor>,
  studio: Studio,
  outcomes: List<Outcome>,
  looks: List<Look>,
}

spec fn slab_grams(instruction: Instruction, color: ColorId) -> Int {
  if instruction is :step(step) { new_grams(step, color) } else { 0 }
}

spec fn steps_in(instructions: [Instruction]) -> [Step] {
  instructions.filter_map(instruction => if instruction is :step(step) { step } else { none })
}

spec fn sliced_names(instructions: [Instruction]) -> [Text] {
  instructions.filter_map(instruction => if instruction is :slice(slice) {
    slice.piece
  } else {
    none
  })
}

pub fn follow(recipe: Recipe) -> Session {
  // What's left at the end weighs, color by color, just what the slabs did.
  claim if succeeds {
    every color: ColorId {
      result.studio.bench.grams(color) == recipe.instructions.sum(each => slab_grams(each, color))
    }
  }

  // There's one outcome for each step, in the recipe's order, so its position is the step's number.
  claim if succeeds {
    identical(result.outcomes.map(outcome => outcome.step), steps_in(recipe.instructions))
  }

  // No slice is passed over either.
  claim if succeeds {
    result.looks.map(look => look.name) == sliced_names(recipe.instructions)
  }

  // A mistake is blamed on the line of the step or the slice that couldn't be carried out.
  claim if fails Mistake(mistake) {
    (any Studio.perform(_, step) failed _ { step.line == mistake.line })
      or any Studio.locate(_, slice) failed _ { slice.line == mistake.line }
  }

  var studio = Studio.new(), outcomes = List<Outcome>(), looks = List<Look>()
  for instruction in recipe.instructions {
    match instruction {
      :step(step) => {
        Made { pieces, slicing } = studio.perform(step)
        outcomes.push(Outcome { step, pieces, slicing })
      }
      :slice(slice) => {
        (form, plane) = studio.locate(slice)
        looks.push(Look { name: slice.piece, form, plane, after_step: outcomes.size })
      }
    }
  }

  Session { palette: recipe.palette, studio, outcomes, looks }
}
