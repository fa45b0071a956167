// Times every call of some jobs on long numbers, with a small budget. Work that isn't charged for
// can leave no trace in memory, as when a task reads a whole number, but it makes a call slow.
//
// A call counts as slow only if it's slow in every run, so a busy machine doesn't fail this.
import big { Integer }
import pausable { Grouping, Job }
import ../tests/samples { repeated, word_power }

const words = 1_000_000
const budget = 50
const most_runs = 10
const allowance = Int.max_value()

data SlowCall { job: Text, operations: Int, time: Duration, limit: Duration }

// An eighth of the time that this machine takes to compare two of the numbers, which is still many
// times as long as an honest call.
fn time_limit() -> Duration {
  (a, b) = (repeated(7, words), repeated(7, words))
  var best = 1h
  for _ in 0..most_runs {
    began = Clock.monotonic()
    if a.compare(b) != 0 { panic("they're equal") }
    best = min(best, Clock.monotonic() - began)
  }

  best / 8
}

// Watches the job's first `most` operations.
fn watch<Answer: Owned>(name: Str, job: Job<Answer>, limit: Duration, most: Int = 20 * words) {
  var best = List.filled(most / budget, 1h)
  for _ in 0..most_runs {
    // A copy has already touched its memory, so the system doesn't stop a call to map it.
    var running = copy job
    for edit time in best {
      began = Clock.monotonic()
      running.advance(budget)
      time = min(time, Clock.monotonic() - began)
    }

    if best.all(time => time <= limit) {
      Console.print("{name}: the longest call took {best.max() else 0s}, of {limit} allowed")
      return
    }
  }

  call = best.find_where(time => time > limit) else panic("one was slow")
  fail SlowCall { job: name, operations: call * budget, time: best[call], limit }
}

fn product(a: Integer, b: Integer) -> Job<Integer> {
  pausable.multiply(Frozen.of(a), Frozen.of(b), allowance)
}

fn division(a: Integer, b: Integer) -> Job<big.Division> {
  pausable.divide(Frozen.of(a), Frozen.of(b), allowance)
}

fn reading(take text: Text) -> Job<pausable.Reading> {
  pausable.from_decimal(Frozen.of(text), allowance)
}

fn main() {
  limit = time_limit()
  (ones, sparse) = (repeated(u64.max_value(), words), word_power(words).add_int(1))
  watch("a square", product(ones, ones), limit)
  watch("nearly a square", product(ones, ones.sub(word_power(words - 2))), limit)
  watch("a long product", product(ones, word_power(words - 1).add_int(1)), limit)
  watch("a short factor", product(ones, repeated(3, 8)), limit)
  watch("a product by blocks", product(ones, repeated(3, 500)), limit)
  watch("a divisor of one word", division(ones, repeated(3, 1)), limit)
  watch("a short divisor", division(ones, repeated(3, 3)), limit)
  watch("a division by blocks", division(ones, repeated(3, 500)), limit)
  watch("a corrected guess", division(sparse.mul(word_power(1)).sub_int(1), sparse), limit)
  watch("an exact division", division(sparse.mul(word_power(6)), sparse), limit)
  watch("printing", pausable.to_decimal(Frozen.of(ones), allowance), limit)

  // The digits are set in groups at the job's very end.
  threes = Grouping { size: 3, separator: :comma }
  var grouped = pausable.to_grouped_decimal(Frozen.of(repeated(7, words / 5)), threes, allowance)
  var whole = copy grouped
  grouped.advance(whole.advance(Int.max_value()).operations - 10 * words)
  watch("printing in groups", grouped, limit, 10 * words)

  // These are checked and packed in the first 16 million operations.
  watch("reading digits", reading("7".repeat(8 * words)), limit)
  watch("reading groups", reading("7{",777".repeat(2 * words)}"), limit)
  watch("reading blanks", reading("{" ".repeat(8 * words)}7"), limit)
  watch("reading zeros", reading("{"0".repeat(8 * words)}7"), limit)
}
