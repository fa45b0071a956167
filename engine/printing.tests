import ../tests/plain
import ../tests/samples { Texture }
import ./machine { Machine }

type Words = Int where 0 <= it <= 1200

fn printed(largest_cycle: Size, number: Frozen<Integer>) -> Text {
  arithmetic = Arithmetic { radix: :decimal, largest_cycle }
  var machine = Machine.new(:numbers([number, number]), arithmetic, needs(arithmetic, number.value))
  start(edit machine.stack, number.value)
  _ = machine.run(Int.max_value())
  collect(edit machine.memory)
}

test "every way to merge agrees with plain printing" (size: Words, texture: Texture, seed: u16) {
  number = samples.number(size, texture, seed)
  expect printed(each(128, transform.largest_cycle), number) == plain.to_decimal(number.value)
}

// With the smallest transforms, over twelve leaves are merged by Karatsuba's method.
test "any number of leaves can be merged" {
  set_time_limit(120s)
  size = leaf.words * each(1, 2, 3, 4, 5, 7, 11, 12, 13, 16, 33) + each(0, 1)
  number = samples.number(size, each(Texture.all_ones, :noise))
  expect printed(each(128, 256), number) == number.decimal()
}

test "decimal carries pass through runs of nines and zeros" {
  power = Integer.from_int(10).pow(15_000)
  expect printed(128, Frozen.of(power.sub_int(1))) == "9".repeat(15_000)
  expect printed(128, Frozen.of(power)) == "1{"0".repeat(15_000)}"
}
