// The powers that the smaller chunks are merged by, and their transforms. Decimal chunks have
// powers of two between them, and binary chunks have powers of ten. They're worked out when the
// program is built.
import big { Nat }
import ./leaf { decimal_size }
import ./line { Line }
import ./loops { Radix }
import ./opening
import ./piece { Piece }
import ./span { Span }
import ./transform { Cycle, Spectrum, lines_for }

// The sizes of the smallest and the largest chunks whose power is here.
pub const smallest = leaf.decimal_words
pub const largest_known = 512

// How many decimal digits each word of a binary chunk stands for, which is the most that fit in
// one.
pub const packed_digits = 19

// How many words of the number a chunk of `size` decimal words stands for.
fn binary_size(size: Size) -> Size { size / leaf.decimal_words * leaf.words }

// How many words are enough for the power between chunks of `size` words.
pub fn size_for(radix: Radix, size: Size) -> Size {
  match radix {
    :binary => size - size / 128  // 10^19 takes 0.9862… of a word.
    :decimal => decimal_size(binary_size(size))
  }
}

// Each power has the room of a chunk. Its transform is in the same order, with twice that cycle.
pub const all_words: List<u64> =
  Radix.all.flat_map(radix => { sizes().flat_map(size => power(radix, size)) })

const all_transforms: List<Line> =
  Radix.all.flat_map(radix => { sizes().flat_map(size => power_transform(radix, size)) })

fn words_before(radix: Radix, size: Size) -> Size {
  Int(radix) * (2 * largest_known - smallest) + size - smallest
}

// Where the power for chunks of `size` words is.
pub fn known(radix: Radix, size: Size) -> Span {
  Span { bank: :powers, at: words_before(radix, size), size: size_for(radix, size) }
}

// The transform of the power for chunks of half the cycle.
pub fn transform_for(radix: Radix, cycle: Cycle) -> [Line] {
  at = lines_for(2 * words_before(radix, cycle / 2))
  all_transforms[at..at + lines_for(cycle)]
}

fn sizes() -> List<Size> {
  List.filled_by((largest_known / smallest).bit_width(), level => smallest << level)
}

fn power(radix: Radix, size: Size) -> List<u64> {
  match radix {
    :binary => Nat.from_u64(10).pow(packed_digits * size).low_limbs(size)
    :decimal => decimal_power(size)
  }
}

fn decimal_power(size: Size) -> List<u64> {
  digits = leaf.digits_of_power(64 * binary_size(size), 10_000, 4 * size)
  var words = List.filled(size, u64(0))
  for i, digit in digits { words[i / 4] |= u64(digit) << (16 * (i % 4)) }
  words
}

fn power_transform(radix: Radix, size: Size) -> List<Line> {
  x = Spectrum.new(0, 2 * size)
  var lines = List.filled(x.end(), line.zero)
  opening.run(edit lines, power(radix, size), radix, Piece {
    start: 0,
    end: opening.length(x.rows),
  })

  transform.forward(edit lines, x, Piece { start: 0, end: transform.forward_length(x.rows) })
  lines
}
