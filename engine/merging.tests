import big { Integer, Nat }
import ../tests/samples { Texture }
import ./machine { Machine }
import ./needs { Needs }
import ./transform

type Words = Int where powers.smallest < it <= 1400

fn ten_to(words: Size) -> Nat { Nat.from_u64(10).pow(powers.packed_digits * words) }

// Cuts a number into binary chunks, by dividing, and merges them again.
fn split_and_merged(largest_cycle: Size, number: Nat, size: Size) -> Nat {
  (arithmetic, chunks) = (Arithmetic { largest_cycle }, Span { size })
  unused = samples.small(0)
  var machine = Machine.new(:single(unused), arithmetic, Needs { cost: cost(arithmetic, chunks) })
  var rest = number
  between = ten_to(powers.smallest)
  for at in 0..size by powers.smallest {
    parts = rest.div_rem(between) else panic("a power isn't zero")
    words = parts.remainder.limbs
    machine.memory.banks.place(Span { at, size: words.size }).copy_from(words)
    rest = parts.quotient
  }

  machine.stack.schedule([:level(Level.first(chunks))])
  _ = machine.run(Int.max_value())
  Nat.from_limbs(machine.memory.banks.words(chunks))
}

test "every way to merge binary chunks gives back their number" (
  size: Words,
  texture: Texture,
  seed: u16,
) {
  set_time_limit(120s)
  number = samples.number(size * 98 / 100, texture, seed).magnitude
  expect split_and_merged(each(128, 256, transform.largest_cycle), number, size) == number
}

test "the largest binary chunks can be merged, however many there are" {
  set_time_limit(120s)
  size = powers.smallest * each(1, 2, 3, 4, 7, 12, 16, 33, 49) + each(1, 64)
  nines = ten_to(size).to_integer().sub_int(1).magnitude
  expect split_and_merged(each(128, transform.largest_cycle), nines, size) == nines
}

// A transform would carry a top bit into a digit that the cycle has no room for.
test "a power of ten fits in its words, and doesn't reach their top bit" {
  size = powers.smallest << each(0..6)
  expect ten_to(size).bit_length() < 64 * powers.size_for(:binary, size)
}
