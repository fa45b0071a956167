import big { Nat }
import ../tests/samples { Texture }
import ./machine { Machine }
import ./needs { Needs }

type Words = Int where 2 <= it <= 300

test "a reciprocal is too low, by at most 6" (sizes: (Words, Words), texture: Texture, seed: u16) {
  (divisor_size, size) = (sizes.0, sizes.1 + 1)
  power = samples.word_power(divisor_size - 1)
  divisor = each(samples.number(divisor_size, texture, seed), Frozen.of(power))
  needs = Needs {
    cost: cost(Arithmetic {}, divisor_size, size)
      .within(Cost { scratch_words: size, stack_tasks: 0 }),
    remainder_words: bank_words(divisor_size, size),
  }

  var machine = Machine.new(:pair(divisor, divisor), Arithmetic {}, needs)
  machine.stack.schedule([
    :reciprocal(Span { bank: :second_operand, size: divisor_size }, Span { size }),
  ])
  _ = machine.run(Int.max_value())
  found = Nat.from_limbs(machine.memory.banks.words(Span { size })).to_integer()
  whole = power.shl(64 * size)
  expect found.mul(divisor.value).compare(whole) < 0
  expect found.add_int(6).mul(divisor.value).compare(whole) >= 0
}
