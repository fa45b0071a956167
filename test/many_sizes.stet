// Runs jobs of many shapes against big. A job's scratch and stack are sized by formulas, and one
// that was too small for some shape would panic here. To try more, build this and give it a count.
import big { Nat }
import pausable { Job, Operand }
import random { Rng }
import ../tests/samples { random_word }

const allowance = Int.max_value()

data Mismatch { job: Text, seed: Int }

// Has up to 4096 words, in runs of zeros, of ones and of noise.
fn operand(edit rng: Rng) -> Operand {
  size = 1 + rng.below(2 << rng.below(12))
  run_length = 1 << rng.below(12)
  var words = List<u64>(), kind = rng.below(3)
  for _ in 0..size {
    if rng.below(run_length) == 0 { kind = rng.below(3) }
    words.push([random_word(edit rng), 0, u64.max_value()][kind])
  }

  words[size - 1] |= u64(1) << rng.below(64)
  Frozen.of(big.Integer.from_sign_and_magnitude(rng.below(2) == 0, Nat { limbs: words }))
}

fn finish<Answer: Owned>(take job: Job<Answer>, edit rng: Rng) -> Answer? {
  largest = 16 << rng.below(12)
  while job.advance(rng.below(largest)).is_running() {}
  job.take_answer()
}

fn try_seed(seed: Int) {
  var rng = random.new(seed)
  a = operand(edit rng)
  b = operand(edit rng)
  product = a.mul(b.value)
  if finish(pausable.multiply(a, b, allowance), edit rng) != product {
    fail Mismatch { job: "multiply", seed }
  }

  for dividend in [a, Frozen.of(product.sub_int(1))] {
    answer = finish(pausable.divide(dividend, b, allowance), edit rng)
    if answer != dividend.div_rem_truncated(b.value) { fail Mismatch { job: "divide", seed } }
  }

  digits = a.decimal()
  if finish(pausable.to_decimal(a, allowance), edit rng) != digits {
    fail Mismatch { job: "to_decimal", seed }
  }

  text = Frozen.of(digits.pad_end(rng.below(3 * digits.size)))
  if finish(pausable.from_decimal(text, allowance), edit rng) != :number(a.value) {
    fail Mismatch { job: "from_decimal", seed }
  }
}

fn main() {
  count = Env.args().first()?.to_int() else 3000
  for seed in 0..count { try_seed(seed) }
}
