import random
import ../tests/samples { Texture }
import ./piece { in_pieces, pieces }

type Stride = Int where 1 <= it <= 100

// Coefficients that put a word right at the edge of a carry, which a random product seldom does.
fn edge_coefficient(edit rng: random.Rng, base: Int) -> Int {
  match rng.below(8) {
    0 => rng.below(1 << 46) - (1 << 45)
    1 => base * (rng.below(3) - 1)
    2 | 3 => rng.below(3) - 1
    else => 0
  }
}

fn plain_gather(before: [u64], kept: Size, coefficients: [Int], base: Int) -> (List<u64>, Int) {
  var words = List.filled(before.size, u64(0)), carry = 0
  for index in 0..4 * before.size {
    (i, shift) = (index / 4, 16 * (index % 4))
    total = carry
      + coefficients[index]
      + if i < kept { Int((before[i] >> shift) & 0xffff) } else { 0 }
    words[i] |= u64(total.floor_mod(base)) << shift
    carry = total.floor_div(base)
  }

  (words, carry)
}

test "gathering in any pieces is plain carrying, digit by digit" (
  texture: Texture,
  seed: u16,
  stride: Stride,
) {
  (radix, base) = each((Radix.binary, 1 << 16), (Radix.decimal, 10_000))
  var rng = random.new(seed)
  (rows, size, kept) = (8, 1 + rng.below(128), rng.below(129))
  before = samples.words(size, texture, seed).map(word => {
    var digits: u64 = 0
    for plane in 0..4 {
      digits |= min((word >> (16 * plane)) & 0xffff, u64(base - 1)) << (16 * plane)
    }

    digits
  })

  coefficients = List.filled_by(64 * rows, _ => edge_coefficient(edit rng, base))
  var lines = List.filled(planes * rows, line.zero)
  for index, coefficient in coefficients {
    word = index / planes % (lanes * rows)
    edit held = lines[word / lanes * planes + index % planes]
    if index < 32 * rows {
      held.re[word % lanes] = F64(coefficient)
    } else {
      held.im[word % lanes] = F64(coefficient)
    }
  }

  for step in [stride, planes * size] {
    var to = copy before
    carry = in_pieces(planes * size, step, piece => gather(edit to, kept, lines, 1.0, radix, piece))
    expect (to, Int.wrap(carry)) == plain_gather(before, kept, coefficients, base)
  }
}

// The bound in convolution.stet counts on this. Wider digits would still give the right product for
// nearly all numbers, so no test of answers would notice them.
test "a number's digits add up to it, and none is larger than 2^15" (
  texture: Texture,
  seed: u16,
  stride: Stride,
) {
  (rows, cycle) = (8, 128)
  source = samples.words(Int(seed) % cycle, texture, seed)
  for step in [stride, planes * cycle] {
    var lines = List.filled(planes * rows, line.zero)
    for piece in pieces(planes * cycle, step) { split(edit lines, source, :binary, piece) }
    for held in lines {
      expect (held.re[..] + held.im).all(found => found.abs() <= 32_768.0)
    }

    var words = List.filled(cycle, u64(0))
    whole = Piece { start: 0, end: planes * cycle }
    expect gather(edit words, 0, lines, 1.0, :binary, whole) == 0
    expect words == source + List.filled(cycle - source.size, u64(0))
  }
}
