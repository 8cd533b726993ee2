// The pieces that are there to be worked, by name.
import ./clay { FormId }
import ./weights { ColorId, Weights }

pub data Piece { form: FormId, weights: Weights }

pub type Bench {
  pub readonly pieces: Map<Text, Piece> = Map(),
  last_used_on: Map<Text, Int> = Map(),  // the line that last picked up a piece of each name
}

pub type NameError = unknown(Text) | used_up(name: Text, line: Int) | taken(Text)

pub fn Bench.new() -> Bench {
  claim result.pieces.is_empty()

  Bench {}
}

pub spec fn Bench.grams(self, color: ColorId) -> Int {
  @pieces.values().sum(piece => piece.weights.grams(color))
}

pub fn Bench.look_at(self, name: Str) -> Piece {
  claim succeeds == @pieces.has(name)
  claim if succeeds { result == @pieces[name] }

  @pieces.get(name) else fail @why_missing(name)
}

fn Bench.why_missing(self, name: Str) -> NameError {
  if @last_used_on.get(name) is some(line) { :used_up(name, line) } else { :unknown(name) }
}

// Takes a piece off the bench, which uses it up.
pub fn Bench.pick_up(edit self, name: Str, line: Int) -> Piece {
  claim succeeds == (old @pieces).has(name)
  claim every other: Text {
    @pieces.has(other) == (other != name and (old @pieces).has(other))
  }

  claim if succeeds { identical(result, (old @pieces)[name]) }
  claim every other: Text {
    other == name or identical(@pieces.get(other), (old @pieces).get(other))
  }

  claim if succeeds {
    every color: ColorId {
      @grams(color) == (old self).grams(color) - result.weights.grams(color)
    }
  }

  piece = @pieces.swap_remove(name) else fail @why_missing(name)
  @last_used_on[name] = line
  piece
}

// A name that's in use is refused, since the piece that has it would be lost.
pub fn Bench.put_down(edit self, name: Str, take piece: Piece) {
  claim succeeds == not (old @pieces).has(name)
  claim every other: Text {
    @pieces.has(other) == (other == name or (old @pieces).has(other))
  }

  claim if succeeds { identical(@pieces[name], old piece) }
  claim every other: Text {
    other == name or identical(@pieces.get(other), (old @pieces).get(other))
  }

  claim if succeeds {
    every color: ColorId {
      @grams(color) == (old self).grams(color) + (old piece).weights.grams(color)
    }
  }

  if @pieces.has(name) { fail NameError.taken(name) }
  @pieces[name] = piece
}
