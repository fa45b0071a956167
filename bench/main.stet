// Times a calculator's run of jobs. Each is started with its least allowance and advanced by
// `budget` at a time. Build it with `stet build`, and give it a number of rounds if not ten.
import big { Integer, Nat }
import pausable { Job, Operand }
import random { Rng }
import ../tests/samples { random_word }

const budget = 100_000
const everyday_jobs = 1000  // This many of each kind.

// A number of either sign, which has `digits` digits or one more.
fn operand(edit rng: Rng, digits: Size) -> Operand {
  bits = digits * 3_321_928 / 1_000_000
  var words = List.filled_by(bits / 64 + 1, _ => random_word(edit rng))
  words[bits / 64] = (words[bits / 64] | (u64(1) << 63)) >> (63 - bits % 64)
  Frozen.of(Integer.from_sign_and_magnitude(rng.below(2) == 0, Nat { limbs: words }))
}

// Has from 20 to 20,000 digits, spread evenly on a log scale.
fn everyday_operand(edit rng: Rng) -> Operand {
  digits = (20.0 * F64(1000).pow(rng.float())).to_int_clamped(20, 20_000)
  operand(edit rng, digits)
}

fn finish<Answer: Owned>(take job: Job<Answer>) -> Answer {
  while job.advance(budget).is_running() {}
  job.take_answer() else panic("nothing canceled this job")
}

// These return a few bits of their answers, so that two builds' outputs can be compared.
fn sample(number: Integer) -> u64 {
  words = number.magnitude.limbs
  if words.is_empty() { 0 } else { words[words.size / 2] }
}

fn multiply(a: Operand, b: Operand) -> u64 {
  sample(finish(pausable.multiply(a, b, pausable.memory_to_multiply(a, b))))
}

fn divide(a: Operand, b: Operand) -> u64 {
  answer = finish(pausable.divide(a, b, pausable.memory_to_divide(a, b)))
  sample(answer.quotient) ^ sample(answer.remainder)
}

fn print(a: Operand) -> u64 {
  text = finish(pausable.to_decimal(a, pausable.memory_to_print(a)))
  u64(text.size) + text[text.size / 2]
}

type Timings { best: Map<Text, Duration> = Map(), total: Duration = 0s, checksum: u64 = 0 }

fn Timings.add<E>(edit self, name: Str, work: fn() -> u64 fails E) {
  began = Clock.monotonic()
  @checksum = @checksum *% 31 +% work()
  elapsed = Clock.monotonic() - began
  @total += elapsed
  edit best = @best.get_or_insert(name, elapsed)
  best = min(best, elapsed)
}

fn sum_over<E>(pairs: [(Operand, Operand)], job: fn(Operand, Operand) -> u64 fails E) -> u64 {
  var sum: u64 = 0
  for (a, b) in pairs { sum = sum +% job(a, b) }
  sum
}

fn main() {
  rounds = Env.args().first()?.to_int() else 10
  var rng = random.new(1), timings = Timings {}
  a = operand(edit rng, 1_000_000)
  b = operand(edit rng, 1_000_000)
  double = operand(edit rng, 2_000_000)
  short = operand(edit rng, 10_000)
  tiny = operand(edit rng, 30)

  // The longer number of each pair comes first, so that no division is trivial.
  pairs = List.filled_by(everyday_jobs, _ => {
    first = everyday_operand(edit rng)
    second = everyday_operand(edit rng)
    if first.magnitude.compare(second.magnitude) < 0 { (second, first) } else { (first, second) }
  })

  singles = List.filled_by(everyday_jobs, _ => (everyday_operand(edit rng), tiny))
  tinies = List.filled(everyday_jobs, (operand(edit rng, 45), tiny))
  for _ in 0..rounds {
    timings.add("product", () => multiply(a, b))
    timings.add("square", () => multiply(a, a))
    timings.add("times 10,000 digits", () => multiply(a, short))
    timings.add("division", () => divide(double, b))
    timings.add("over 10,000 digits", () => divide(a, short))
    timings.add("over 30 digits", () => divide(a, tiny))
    timings.add("printing", () => print(a))
    timings.add("everyday products", () => sum_over(pairs, multiply))
    timings.add("everyday divisions", () => sum_over(pairs, divide))
    timings.add("everyday printing", () => sum_over(singles, (x, _) => print(x)))
  }

  total = timings.total
  for _ in 0..rounds {
    timings.add("3,000 tiny jobs", () => {
      sum_over(tinies, (x, y) => multiply(x, y) ^ divide(x, y) ^ print(x))
    })
  }

  for name, best in timings.best { Log.line("{best} {name}") }
  Log.line("{rounds} rounds took {total}, without the tiny jobs")
  Console.print("checksum {timings.checksum}")
}
