// The powers of two that printing merges its smaller chunks by, and their transforms. They're
// worked out when the program is built.
import ./leaf
import ./line { Line }
import ./opening
import ./piece { Piece }
import ./transform { Cycle, Spectrum, lines_for }

// The size of the largest chunks whose power is here.
pub const largest_known = 512

// How many words of the number a chunk of `size` decimal words stands for.
pub fn binary_size(size: Size) -> Size { size / leaf.decimal_words * leaf.words }

// The power for chunks of `size` words starts at `size - leaf.decimal_words`.
pub const all_words: List<u64> = sizes().flat_map(decimal_power)

const all_transforms: List<Line> = sizes().flat_map(power_transform)

// The transform of the power for chunks of half the cycle.
pub fn transform_for(cycle: Cycle) -> [Line] {
  at = lines_for(cycle - transform.smallest_cycle)
  all_transforms[at..at + lines_for(cycle)]
}

fn sizes() -> List<Size> {
  List.filled_by(
    (largest_known / leaf.decimal_words).bit_width(),
    level => leaf.decimal_words << level,
  )
}

fn decimal_power(size: Size) -> List<u64> {
  digits = leaf.digits_of_power(64 * binary_size(size), 10_000, 4 * size)
  var words = List.filled(size, u64(0))
  for i, digit in digits { words[i / 4] |= u64(digit) << (16 * (i % 4)) }
  words
}

fn power_transform(size: Size) -> List<Line> {
  x = Spectrum.new(0, 2 * size)
  var lines = List.filled(x.end(), line.zero)
  opening.run(edit lines, decimal_power(size), :decimal, Piece {
    start: 0,
    end: opening.length(x.rows),
  })

  transform.forward(edit lines, x, Piece { start: 0, end: transform.forward_length(x.rows) })
  lines
}
