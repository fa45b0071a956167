import big { Integer }
import pausable { Grouping, Operand, OverAllowance, UnusableGrouping, to_grouped_decimal }
import sim
import ./plain
import ./running { Budget, answer_however_sliced, finish, plenty }
import ./samples { Texture, Words, number, small }

const commas = Grouping { size: 3, separator: :comma }

fn spaces(size: Int) -> Grouping { Grouping { size, separator: :space } }

// Prints the number in its least allowance, and checks that slicing changes nothing.
fn printed(n: Operand, grouping: Grouping) -> Text {
  needed = pausable.memory_to_print_grouped(n, grouping)
  answer_however_sliced(to_grouped_decimal(n, grouping, needed))
}

expect printed(small(0), commas) == "0"
expect printed(small(999), commas) == "999"
expect printed(small(1000), commas) == "1,000"
expect printed(small(-123_456), commas) == "-123,456"
expect printed(small(-1_234_567), commas) == "-1,234,567"

expect printed(Frozen.of(Integer.from_int(2).pow(64)), commas) == "18,446,744,073,709,551,616"
expect printed(Frozen.of(Integer.from_int(2).pow(64)), spaces(5)) == "18446 74407 37095 51616"

expect printed(small(-1205), spaces(1)) == "-1 2 0 5"
expect printed(small(10.pow(16) - 1), spaces(16)) == "9999999999999999"
expect printed(small(10.pow(16)), spaces(16)) == "1 0000000000000000"

expect printed(small(-1_234_567), spaces(6)) == "-1 234567"
expect printed(small(-1_234_567), spaces(7)) == "-1234567"
expect printed(small(-1_234_567), spaces(10.pow(18))) == "-1234567"
expect printed(small(-1_234_567), spaces(Int.max_value())) == "-1234567"

expect finish(pausable.to_decimal(small(-1_234_567), plenty)) == "-1234567"

test "a small number in threes with commas prints as an Int does" (n: Int) {
  expect printed(small(n), commas) == n.with_commas()
}

type GroupSize = Int where 1 <= it <= 70

test "the groups agree with the plain version's, and read back" (
  words: Words,
  texture: Texture,
  seed: u16,
  size: GroupSize,
  budget: Budget,
) {
  magnitude = number(words, texture, seed)
  n = if seed % 2 == 0 { magnitude } else { Frozen.of(magnitude.neg()) }
  (grouping, mark) = each((commas, ","), (spaces(size), " "))
  text = finish(to_grouped_decimal(n, grouping, plenty), budget)
  expect text == plain.in_groups(plain.to_decimal(n.value), grouping.size, mark)
  expect text.replace(mark, "") == finish(pausable.to_decimal(n, plenty))
  expect finish(pausable.from_decimal(Frozen.of(text), plenty)) == :number(n.value)
}

test "a long number gets its first separator when it has one digit more than the size" {
  size = each(15, 16, 17, 64, 1021, 1024, 3000)
  power = Integer.from_int(10).pow(size)
  expect printed(Frozen.of(power.sub_int(1).neg()), spaces(size)) == "-{"9".repeat(size)}"
  expect printed(Frozen.of(power.neg()), spaces(size)) == "-1 {"0".repeat(size)}"
}

// A grouping is refused whatever the allowance, even for a number that's too short to get a
// separator.
fn check_refused(grouping: Grouping) {
  (n, allowance) = (small(each(0, 7, -1_234_567, 123_456_789)), each(plenty, 1_000_000, 0))
  expect to_grouped_decimal(n, grouping, allowance) fails UnusableGrouping { .. }
  expect pausable.memory_to_print_grouped(n, grouping) fails UnusableGrouping { .. }
  expect sim.bytes_allocated(() => {
    _ = to_grouped_decimal(n, grouping, allowance) catch _ { return }
  }) == 0
}

test "a size under 1 is refused as a grouping" {
  check_refused(Grouping { size: each(0, -3, Int.min_value()), separator: each(:space, :comma) })
}

test "commas are refused except in threes, since they wouldn't read back" {
  size = each(1, 2, 4, 5, 6)
  text = Frozen.of(plain.in_groups("1234567", size, ","))
  expect finish(pausable.from_decimal(text, plenty)) is :mistake(_)
  check_refused(Grouping { size, separator: :comma })
}

expect to_grouped_decimal(small(1000), commas, 0) fails OverAllowance { .. }

fn refusal(grouping: Grouping) -> Text {
  _ = to_grouped_decimal(small(1000), grouping, plenty) catch e { return "{e}" }
  "none"
}

expect refusal(spaces(0)) == "groups with spaces need a size of at least 1, and not 0"
expect refusal(Grouping { ..commas, size: 4 }) == "groups with commas need a size of 3, and not 4"
