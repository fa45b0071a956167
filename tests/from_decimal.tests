import big { Integer }
import pausable { Reading, from_decimal, memory_to_read, to_decimal }
import ./running { Budget, finish, plenty }
import ./samples { Texture, Words, number }

// Reads the text in its least allowance, and checks that slicing changes nothing.
fn reading_of(characters: Str) -> Reading {
  text = Frozen.of("{characters}")
  var whole = from_decimal(text, memory_to_read(text))
  whole.advance(1_000_000)
  answer = finish(copy whole)
  for budget in [1, 7] {
    var job = from_decimal(text, memory_to_read(text))
    while job.advance(budget).is_running() {}
    expect job.progress == whole.progress and job.take_answer() == answer
  }

  answer
}

fn spelled(n: Int) -> Reading { :number(Integer.from_int(n)) }

test "plain digits are read with any sign and leading zeros" {
  expect reading_of(each("0", "-0", "+000")) == spelled(0)
  expect reading_of("007") == spelled(7)
  one = Integer.from_int(1)
  expect reading_of("18446744073709551616") == :number(one.shl(64))
  expect reading_of("-340282366920938463463374607431768211455") == :number(one.sub(one.shl(128)))
}

test "blanks are skipped anywhere, and commas can group the digits" {
  expect reading_of("\t- 12 345\r\n678\n") == spelled(-12_345_678)
  expect reading_of("+1,234,567") == spelled(1_234_567)
  expect reading_of(each("12,\n345", "1 2,3 45")) == spelled(12_345)
}

test "a mistake is at the first byte that no number could go on with" {
  (text, position) = each(
    ("", 0),
    ("   ", 3),
    ("-", 1),
    ("--1", 1),
    ("12-", 2),
    ("12.5", 2),
    ("1e6", 1),
    ("1_000", 1),
    (" \n12x4y", 4),
    ("12٣", 2),
    (",123", 0),
    ("1,5", 3),
    ("1,23\n", 5),
    ("1,23,456", 4),
    ("1,2345", 5),
    ("1234,567", 4),
    ("0,123", 1),
    ("1,,234", 2),
    ("1,234,", 6),
  )

  expect reading_of(text) == :mistake(position)
}

test "whatever is printed reads back as the same number" (
  size: Words,
  texture: Texture,
  seed: u16,
  budget: Budget,
) {
  magnitude = number(size * each(1, 3), texture, seed)
  n = if seed % 2 == 0 { magnitude } else { Frozen.of(magnitude.neg()) }
  text = Frozen.of(finish(to_decimal(n, plenty)))
  expect finish(from_decimal(text, memory_to_read(text)), budget) == :number(n.value)
}
