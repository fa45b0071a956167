// Runs each kind of job on numbers of a million digits, compares its answer with big's, and prints
// its times. To try another size, build this and give it a number of digits.
import big { Nat }
import pausable { Grouping, Job, Operand }
import random
import ../tests/plain
import ../tests/samples { random_word, repeated }

const budget = 1_000_000
const allowance = Int.max_value()

data Mismatch { job: Text, problem: Text }

fn operand(digits: Size, seed: Int) -> Operand {
  var rng = random.new(seed)
  size = digits * 1000 / 19_265 + 1  // A word holds about 19.265 digits.
  words = List.filled_by(size, _ => random_word(edit rng))
  Frozen.of(Nat.from_limbs(words).to_integer())
}

fn measure<Answer: Owned + Equal, E>(
  name: Str,
  expected: Answer?,
  start: fn() -> Job<Answer> fails E,
) {
  began = Clock.monotonic()
  var job = start(), slices = List<Duration>()
  starting = Clock.monotonic() - began
  while job.progress.is_running() {
    (before, slice_began) = (job.progress.operations, Clock.monotonic())
    spent = job.advance(budget).operations - before
    slices.push(Clock.monotonic() - slice_began)
    if spent > budget { fail Mismatch { job: name, problem: "it overspent" } }
  }

  answer = job.take_answer()
  total = Clock.monotonic() - began
  percent = 100 * job.progress.operations / job.progress.estimate
  Console.print("{name}: {total} in {slices.size} slices, {percent}% of the estimate")
  Console.print("  {starting} to start, and the longest slice took {slices.max() else 0s}")
  if answer != expected { fail Mismatch { job: name, problem: "its answer is wrong" } }
  if percent is not 80..=120 {
    fail Mismatch { job: name, problem: "its estimate is far off" }
  }
}

fn main() {
  digits = Env.args().first()?.to_int() else 1_000_000
  (a, b) = (operand(digits, 1), operand(digits, 2))
  (double, short, tiny) = (operand(2 * digits, 3), operand(digits / 100, 4), operand(30, 5))
  measure("multiply", a.mul(b.value), () => pausable.multiply(a, b, allowance))
  measure("square", a.mul(a.value), () => pausable.multiply(a, a, allowance))

  // Every 16-bit digit of these is as large as a transform allows, in parts as long as it allows.
  up = Frozen.of(repeated(0x7fff_7fff_7fff_7fff, 2 * 8191))
  down = Frozen.of(repeated(0x7fff_7fff_7fff_8000, 2 * 8191))
  measure(
    "multiply, largest digits",
    up.mul(down.value),
    () => pausable.multiply(up, down, allowance),
  )
  measure("multiply, lopsided", a.mul(short.value), () => pausable.multiply(a, short, allowance))
  measure("divide", double.div_rem_truncated(b.value), () => pausable.divide(double, b, allowance))
  measure(
    "divide, lopsided",
    a.div_rem_truncated(short.value),
    () => pausable.divide(a, short, allowance),
  )
  measure(
    "divide by two words",
    a.div_rem_truncated(tiny.value),
    () => pausable.divide(a, tiny, allowance),
  )
  text = Frozen.of(a.decimal())
  measure("print", text.value, () => pausable.to_decimal(a, allowance))
  threes = Grouping { size: 3, separator: :comma }
  measure("print in threes", plain.in_groups(text.value, 3, ","), () => {
    pausable.to_grouped_decimal(a, threes, allowance)
  })

  measure("read", pausable.Reading.number(a.value), () => pausable.from_decimal(text, allowance))
  Console.print("bytes to multiply: {pausable.memory_to_multiply(a, b)}")
  Console.print("bytes to divide: {pausable.memory_to_divide(double, b)}")
  Console.print("bytes to print: {pausable.memory_to_print(a)}")
  Console.print("bytes to print in threes: {pausable.memory_to_print_grouped(a, threes)}")
  Console.print("bytes to read: {pausable.memory_to_read(text)}")
}
