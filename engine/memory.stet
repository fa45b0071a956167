// Everything that a job reads and writes. It's all reserved when the job starts.
import ./banks { Banks }
import ./line { Line }
import ./piece { Piece }
import ./span { Span }
import ./transform

pub data Memory { banks: Banks, lines: List<Line>, text: TextOutput }

// How a job multiplies. Tests lower `largest_cycle`, so that short numbers take the steps that
// otherwise only huge ones do.
pub data Arithmetic { largest_cycle: Size = transform.largest_cycle }

// The most decimal digits that always fit in a word.
pub const chunk_digits = 19

// An answer in decimal, which is the first `used` of its characters.
pub data TextOutput { characters: List<Ascii>, used: Size = 0 }

// Writes the sign, and leaves room for `spell` to write the digits.
pub fn TextOutput.begin(edit self, is_negative: Bool, digits: Size) {
  if is_negative { @characters[0] = '-' }
  @used = Int(is_negative) + digits
}

// Writes the digits of a number that has `chunk_digits` in each word. Takes one operation for each
// digit, from the last to the first, and carries what's left of a word.
pub fn TextOutput.spell(edit self, scratch: [u64], chunks: Span, piece: Piece) -> u64 {
  var rest = piece.carry
  for i in piece.start..piece.end {
    if i % chunk_digits == 0 { rest = scratch[chunks.at + i / chunk_digits] }
    @characters[@used - 1 - i] = '0' + u8(rest % 10)
    rest /= 10
  }

  rest
}

// Moves the characters out, in constant time.
pub fn TextOutput.take_text(edit self) -> Text {
  @characters.truncate(@used)
  Text.of(@characters.take())
}
