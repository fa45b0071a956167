import big { Nat }
import random
import ../tests/machines
import ./transform

type Length = Int where 1 <= it <= 25_000

fn answer(largest_cycle: Size, take text: Text) -> Reading {
  machines.answer(:reading(Frozen.of(text)), largest_cycle, collect)
}

// With the smallest transforms, over twelve chunks are merged by Karatsuba's method.
test "any number of digits can be read in the memory for their text's length" (
  length: Length,
  seed: u16,
) {
  set_time_limit(120s)
  var rng = random.new(seed), digits = ""
  alphabet = each("0123456789", "9")
  for _ in 0..=rng.below(length) { digits.push(alphabet[rng.below(alphabet.size)]) }
  expected = (try Nat.parse_decimal(digits, length)).to_integer()
  expect answer(each(128, transform.largest_cycle), digits.pad_end(length)) == :number(expected)
}
