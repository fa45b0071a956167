import random
import ./digits
import ./line
import ./piece { Piece }

// Every digit of these is as large as one can be, in patterns that put a product's whole weight in
// a few coefficients or a few frequencies.
fn hard_words(size: Size, pattern: Int) -> List<u64> {
  var rng = random.new(pattern)
  List.filled_by(size, i => {
    var word: u64 = 0
    for plane in 0..4 {
      is_negative = match pattern {
        0 => false
        1 => true
        2 => plane % 2 == 0
        3 => (F64(4 * i + plane) * 0.37).sin() < 0.0
        else => rng.below(2) == 0
      }

      word |= (if is_negative { u64(0x8000) } else { 0x7fff }) << (16 * plane)
    }

    word
  })
}

fn whole(length: Size) -> Piece { Piece { start: 0, end: length } }

test "the largest transform's rounding errors are far from a half, even on the largest digits" {
  cycle = transform.largest_cycle
  x = working(cycle)
  var lines = List.filled(x.end(), line.zero), worst = 0.0
  opening.run(
    edit lines[x.at..],
    hard_words(cycle / 2 - 1, each(0..5)),
    :binary,
    whole(opening.length(x.rows)),
  )
  transform.convolve(edit lines, x, [], whole(transform.convolve_length(x.rows)))
  for held in lines {
    for scaled in held.re[..] + held.im {
      coefficient = scaled * digits.scale(x.rows, :plus)
      worst = max(worst, (coefficient - coefficient.round()).abs())
    }
  }

  expect 0.0 < worst < 0.05
}
