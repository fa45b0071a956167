// An answer in decimal, which is written from decimal words.
import ./piece { Piece }

pub const word_digits = 16

// The answer is the first `used` of the characters.
pub data TextOutput { characters: List<Ascii>, used: Size = 0 }

// How many digits a decimal word has, without leading zeros. Zero has one.
pub fn digit_count(word: u64) -> Size {
  if word == 0 { return 1 }
  field = (word.bit_width() - 1) / 16
  4 * field + (word >> (16 * field)).ilog10() + 1
}

// Writes the sign, and leaves room for `count` characters after it.
pub fn TextOutput.begin(edit self, is_negative: Bool, count: Size) {
  if is_negative { @characters[0] = '-' }
  @used = Int(is_negative) + count
}

pub fn TextOutput.last(self, count: Size) -> edit [Ascii] { @characters[@used - count..@used] }

// Vector code writes four words at once.
const group_digits = 4 * word_digits

// Takes one operation for each digit, from the last to the first.
pub fn TextOutput.spell(edit self, words: [u64], piece: Piece) {
  edit characters = @characters[..@used]
  cut = piece.cut(group_digits)
  spell_singly(edit characters, words, piece.start, cut.head_end)
  if cut.first < cut.last { spell_groups(edit characters, words, cut.first, cut.last) }
  spell_singly(edit characters, words, cut.tail_start, piece.end)
}

// The four decimal digits of a number under 10^4, in a byte each, with the first in the lowest. The
// products divide by 100, and then both halves by 10.
inline fn spread(number: u32) -> u32 {
  hundreds = (number *% 5243) >> 19
  pairs = hundreds | ((number -% 100 *% hundreds) <<% 16)
  tens = ((pairs *% 103) >> 10) & 0x000f_000f
  tens | ((pairs -% 10 *% tens) <<% 8)
}

inline fn character(digit: u8) -> Ascii { '0' | (digit & 15) }

fn spell_singly(edit characters: [Ascii], words: [u64], start: Size, end: Size) {
  if start >= end { return }
  for field in start / 4..end.ceil_div(4) {
    four = spread(u16.wrap(words[field / 4] >> (16 * (field % 4))))
    for i in max(start, 4 * field)..min(end, 4 * field + 4) {
      characters[characters.size - 1 - i] = character(u8.wrap(four >> (8 * (3 - i % 4))))
    }
  }
}

simd fn spell_groups(edit characters: [Ascii], words: [u64], first: Size, last: Size) {
  for group in first..last {
    at = characters.size - group_digits * (group + 1)
    edit target = characters[at..at + group_digits]
    source = words[4 * group..4 * group + 4]
    var four_words = [u64(0); 4], fields = [u16(0); 16], fours = [u32(0); 16], bytes = [u8(0); 64]
    for k in 0..4 { four_words[k] = source[k] }
    for k in 0..16 { fields[k] = u16.wrap(four_words[k / 4] >> (16 * (k % 4))) }
    for k in 0..16 { fours[k] = u32(fields[15 - k]) }
    for k in 0..16 { fours[k] = spread(fours[k]) }
    for k in 0..64 { bytes[k] = u8.wrap(fours[k / 4] >> (8 * (k % 4))) }
    for k in 0..64 { target[k] = character(bytes[k]) }
  }
}

// Moves the characters out, in constant time.
pub fn TextOutput.take_text(edit self) -> Text {
  @characters.truncate(@used)
  Text.of(@characters.take())
}
