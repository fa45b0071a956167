// Numbers for the tests. Uniformly random words almost never make a long carry or a bad guess at a
// quotient, so most of these are made of extreme words.
import big { Integer, Nat }
import random { Rng }

pub type Words = Int where 0 <= it <= 200
pub type Texture = noise | all_ones | lone_bit | extremes | runs

const top_bit: u64 = 1 << 63

pub const extreme_words: [u64; 6] = [
  0,
  1,
  top_bit - 1,
  top_bit,
  u64.max_value() - 1,
  u64.max_value(),
]

pub fn random_word(edit rng: Rng) -> u64 {
  (u64(rng.below(1 << 32)) << 32) | u64(rng.below(1 << 32))
}

// Returns `size` words, of which the highest isn't zero.
pub fn words(size: Size, texture: Texture, seed: Int = 0) -> List<u64> {
  var rng = random.new(seed), made = List<u64>(), run: u64 = 0
  for _ in 0..size {
    if rng.below(12) == 0 { run = ~run }
    made.push(match texture {
      :noise => random_word(edit rng)
      :all_ones => u64.max_value()
      :lone_bit => 0
      :extremes => extreme_words[rng.below(extreme_words.size)]
      :runs => run
    })
  }

  if made.last() == 0 { made[size - 1] = u64(1) << rng.below(64) }
  made
}

// Returns a number of exactly `size` words that isn't negative.
pub fn number(size: Size, texture: Texture, seed: Int = 0) -> Frozen<Integer> {
  Frozen.of(Nat { limbs: words(size, texture, seed) }.to_integer())
}

pub fn small(n: Int) -> Frozen<Integer> { Frozen.of(Integer.from_int(n)) }

// 2^(64 `count`), which is a 1 above that many words of zeros.
pub fn word_power(count: Size) -> Integer { Integer.from_int(1).shl(64 * count) }

// The number that's `size` copies of one word.
pub fn repeated(word: u64, size: Size) -> Integer {
  Nat.from_limbs(List.filled(size, word)).to_integer()
}
