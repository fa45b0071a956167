import ../tests/machines
import ../tests/plain
import ../tests/samples { Texture }

type Words = Int where 0 <= it <= 1200

fn printed(largest_cycle: Size, number: Frozen<Integer>, grouping: Grouping? = none) -> Text {
  machines.answer(:printing(number, grouping), largest_cycle, collect)
}

test "every way to merge agrees with plain printing" (size: Words, texture: Texture, seed: u16) {
  number = samples.number(size, texture, seed)
  expect printed(each(128, transform.largest_cycle), number) == plain.to_decimal(number.value)
}

// With the smallest transforms, over twelve leaves are merged by Karatsuba's method.
test "any number of leaves can be merged" {
  set_time_limit(120s)
  size = leaf.words * each(1, 2, 3, 4, 5, 7, 11, 12, 13, 16, 33) + each(0, 1)
  number = samples.number(size, each(Texture.all_ones, :noise))
  expect printed(each(128, 256), number) == number.decimal()
}

test "decimal carries pass through runs of nines and zeros" {
  power = Integer.from_int(10).pow(15_000)
  expect printed(128, Frozen.of(power.sub_int(1))) == "9".repeat(15_000)
  expect printed(128, Frozen.of(power)) == "1{"0".repeat(15_000)}"
}

test "the largest number of each size has room for its sign and its separators" {
  grouping = Grouping { size: each(1, 2, 3, 15, 16, 17), separator: :space }
  for size in 1..=150 {
    number = Frozen.of(samples.number(size, :all_ones).neg())
    expect printed(128, number, grouping) == plain.in_groups(number.decimal(), grouping.size, " ")
  }
}
