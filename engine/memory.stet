// Everything that a job reads and writes. It's all reserved when the job starts.
import big { Integer }
import ./piece { Piece }
import ./span { Span }

// A job has up to two operands, and up to two numbers as its answer.
pub type Slot = Int where 0 <= it < 2

pub data Memory {
  operands: [Frozen<Integer>; 2],
  scratch: List<u64>,
  outputs: [Output; 2],
  text: TextOutput,
}

// A number in the answer. It's apart from the scratch memory, so that it can be handed over with no
// copying. `used` counts its words up to the highest one that isn't zero.
pub data Output { words: List<u64>, used: Size = 0 }

// Copies an operand's magnitude to `to`, with zeros above it. Takes one operation for each word of
// `to`.
pub fn load(edit scratch: [u64], to: Span, operand: [u64], piece: Piece) {
  require to.at + piece.end <= scratch.size

  for i in piece.start..piece.end {
    scratch[to.at + i] = if i < operand.size { operand[i] } else { 0 }
  }
}

// Takes one operation for each word of `source`.
pub fn Output.store(edit self, scratch: [u64], source: Span, piece: Piece) {
  require source.at + piece.end <= scratch.size, piece.end <= @words.size

  for i in piece.start..piece.end {
    @words[i] = scratch[source.at + i]
    if @words[i] != 0 { @used = i + 1 }
  }
}

// Moves the words out, in constant time.
pub fn Output.take_integer(edit self, is_negative: Bool) -> Integer {
  @words.truncate(@used)
  Integer.from_sign_and_magnitude(is_negative, big.Nat { limbs: @words.take() })
}

// How many words a number's magnitude has. Zero has none.
pub fn word_count(number: Integer) -> Size { number.magnitude.limbs.size }

// The most decimal digits that always fit in a word.
pub const chunk_digits = 19

// An answer in decimal, which is the first `used` of its characters.
pub data TextOutput { characters: List<Ascii>, used: Size = 0 }

// Writes the sign, and leaves room for `spell` to write the digits.
pub fn TextOutput.begin(edit self, is_negative: Bool, digits: Size) {
  if is_negative { @characters[0] = '-' }
  @used = Int(is_negative) + digits
}

// Writes the digits of a number that has `chunk_digits` in each word. Takes one operation for each
// digit, from the last to the first, and carries what's left of a word.
pub fn TextOutput.spell(edit self, scratch: [u64], chunks: Span, piece: Piece) -> u64 {
  var rest = piece.carry
  for i in piece.start..piece.end {
    if i % chunk_digits == 0 { rest = scratch[chunks.at + i / chunk_digits] }
    @characters[@used - 1 - i] = '0' + u8(rest % 10)
    rest /= 10
  }

  rest
}

// Moves the characters out, in constant time.
pub fn TextOutput.take_text(edit self) -> Text {
  @characters.truncate(@used)
  Text.of(@characters.take())
}
