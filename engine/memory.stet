// Everything that a job reads and writes. It's all reserved when the job starts.
import big { Integer }
import ./loops { Piece }
import ./span { Span }

// A job has up to two operands, and up to two numbers as its answer.
pub type Slot = Int where 0 <= it < 2

pub data Memory { operands: [Frozen<Integer>; 2], scratch: List<u64>, outputs: [Output; 2] }

// A number in the answer. It's apart from the scratch memory, so that it can be handed over with no
// copying. `used` counts its words up to the highest one that isn't zero.
pub data Output { words: List<u64>, used: Size = 0 }

// Copies an operand's magnitude to `to`, with zeros above it. Takes one operation for each word of
// `to`.
pub fn load(edit scratch: [u64], to: Span, operand: [u64], piece: Piece) {
  require to.at + piece.end <= scratch.size

  for i in piece.start..piece.end {
    scratch[to.at + i] = if i < operand.size { operand[i] } else { 0 }
  }
}

// Takes one operation for each word of `source`.
pub fn Output.store(edit self, scratch: [u64], source: Span, piece: Piece) {
  require source.at + piece.end <= scratch.size, piece.end <= @words.size

  for i in piece.start..piece.end {
    @words[i] = scratch[source.at + i]
    if @words[i] != 0 { @used = i + 1 }
  }
}

// Moves the words out, in constant time.
pub fn Output.take_integer(edit self, is_negative: Bool) -> Integer {
  @words.truncate(@used)
  Integer.from_sign_and_magnitude(is_negative, big.Nat { limbs: @words.take() })
}

// How many words a number's magnitude has. Zero has none.
pub fn word_count(number: Integer) -> Size { number.magnitude.limbs.size }
