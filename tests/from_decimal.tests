import big { Integer }
import pausable { OverAllowance, Reading, from_decimal, memory_to_read, to_decimal }
import ./plain
import ./running { Budget, answer_however_sliced, finish, plenty }
import ./samples { Texture, Words, number }

// Reads the text in its least allowance, and checks that slicing changes nothing.
fn reading_of(characters: Str) -> Reading {
  text = Frozen.of("{characters}")
  answer_however_sliced(from_decimal(text, memory_to_read(text)))
}

fn spelled(n: Int) -> Reading { :number(Integer.from_int(n)) }

test "plain digits are read with any sign and leading zeros" {
  expect reading_of(each("0", "-0", "+000")) == spelled(0)
  expect reading_of("007") == spelled(7)
  one = Integer.from_int(1)
  expect reading_of("18446744073709551616") == :number(one.shl(64))
  expect reading_of("-340282366920938463463374607431768211455") == :number(one.sub(one.shl(128)))
}

test "blanks are skipped anywhere, and commas can group the digits" {
  expect reading_of("\t- 12 345\r\n678\n") == spelled(-12_345_678)
  expect reading_of("+1,234,567") == spelled(1_234_567)
  expect reading_of(each("12,\n345", "1 2,3 45")) == spelled(12_345)
}

test "a pasted list is taken as one number" {
  expect reading_of("100, 200, 300") == spelled(100_200_300)
  expect reading_of("12\n34") == spelled(1234)
  expect reading_of("12, 34") == :mistake(6)
}

test "a mistake is at the first byte that no number could go on with" {
  (text, position) = each(
    ("", 0),
    ("   ", 3),
    ("-", 1),
    ("--1", 1),
    ("12-", 2),
    ("12.5", 2),
    ("1e6", 1),
    ("1_000", 1),
    (" \n12x4y", 4),
    ("12٣", 2),
    ("1\u{a0}234", 1),  // A no-break space
    ("\u{2212}5", 0),   // A minus sign
    ("\u{feff}12", 0),  // A byte order mark
    (",123", 0),
    ("1,5", 3),
    ("1,23\n", 5),
    ("1,23,456", 4),
    ("1,2345", 5),
    ("1234,567", 4),
    ("0,123", 1),
    ("1,,234", 2),
    ("1,234,", 6),
  )

  expect reading_of(text) == :mistake(position)
}

test "whatever is printed reads back as the same number" (
  size: Words,
  texture: Texture,
  seed: u16,
  budget: Budget,
) {
  magnitude = number(size * each(1, 3), texture, seed)
  n = if seed % 2 == 0 { magnitude } else { Frozen.of(magnitude.neg()) }
  text = Frozen.of(finish(to_decimal(n, plenty)))
  expect finish(from_decimal(text, memory_to_read(text)), budget) == :number(n.value)
}

type Edit { at: u8, character: Character, is_insertion: Bool }
type Character = Int where 0 <= it < typed.size

const typed = "0159,,+- \t\r\n.x"

test "a damaged text gives the number or the mistake that the plain rules do" (
  n: u64,
  edits: List<Edit>,
) {
  var bytes = copy (each("", "+", "-") + each("{n}", plain.in_groups("{n}", 3, ","))).bytes
  for change in edits.first_items(3) {
    at = Int(change.at) % bytes.size
    if not change.is_insertion { _ = bytes.remove(at) }
    bytes.insert(at, typed[change.character])
  }

  text = try bytes.utf8()
  if plain.first_mistake(text) is some(position) {
    expect reading_of(text) == :mistake(position)
  } else {
    digits = bytes.filter(byte => byte.is_digit() or byte == '-')
    expect reading_of(text) == :number(try Integer.parse_decimal(try digits.utf8()))
  }
}

test "runs of zeros and nines survive being merged" {
  digits = each(1, 18, 19, 20, 38, 1215, 1216, 1217, 2432, 2433, 3649, 9000)
  power = Integer.from_int(10).pow(digits)
  expect reading_of("9".repeat(digits)) == :number(power.sub_int(1))
  expect reading_of("1{"0".repeat(digits)}") == :number(power)
  expect reading_of("-1{"0".repeat(digits - 1)}7") == :number(power.add_int(7).neg())
  expect reading_of("-{"0".repeat(digits)}") == spelled(0)
}

test "a mistake is found soon, and is refused too little memory like any text of its length" {
  at = each(0, 1, 5000, 9999)
  text = Frozen.of("{"7".repeat(at)}x{"7".repeat(9999 - at)}")
  needed = memory_to_read(Frozen.of(" ".repeat(10_000)))
  expect from_decimal(text, needed - 1) fails OverAllowance { .. }
  var job = from_decimal(text, needed)
  expect job.advance(2 * at + 100).fraction() == 1.0
  expect job.take_answer() == :mistake(at)
}

test "a short number in a long text doesn't wait for a long number's arithmetic" {
  digits = "7".repeat(3000)
  var job = from_decimal(Frozen.of(digits.pad_start(100_000, each(' ', '0'))), plenty)
  progress = job.advance(plenty)
  expect progress.operations < progress.estimate / 10
  expect job.take_answer() == reading_of(digits)
}
