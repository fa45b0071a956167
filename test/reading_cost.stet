// Compares what reading and printing cost, at a million digits and at ten million.
import pausable
import random
import ../tests/running { Mismatch, check, has_close_estimate, plenty, run_to_end }

fn compare_with_printing(count: Size) {
  var rng = random.new(count), digits = "1"
  for _ in 1..count { digits.push("0123456789"[rng.below(10)]) }
  text = Frozen.of(digits)
  began = Clock.monotonic()
  bytes = pausable.memory_to_read(text)
  var reading = pausable.from_decimal(text, bytes)
  :number(integer) = run_to_end(edit reading)
    else fail Mismatch { problem: "digits aren't a number" }
  operations = reading.progress.operations
  Console.print(
    "{count} digits: {Clock.monotonic() - began}, {operations} operations, {bytes} bytes"
  )

  number = Frozen.of(integer)
  var printing = pausable.to_decimal(number, plenty)
  check(run_to_end(edit printing) == text.value, "the number doesn't print as its text")
  check(operations <= 2 * printing.progress.operations, "reading takes too many operations")
  check(bytes <= 2 * pausable.memory_to_print(number), "reading takes too much memory")
  check(has_close_estimate(reading.progress), "the estimate is far off")
}

fn main() {
  compare_with_printing(1_000_000)
  compare_with_printing(10_000_000)
}
