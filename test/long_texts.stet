// Reads and prints texts of a million bytes and more, and compares what the two cost.
import big { Integer }
import pausable { Grouping, Job, Operand, Reading, from_decimal, memory_to_read }
import random
import ../tests/plain
import ../tests/running { has_close_estimate, plenty }

const million = 1_000_000

data Mismatch { problem: Text }

fn check(holds: Bool, problem: Str) {
  if not holds { fail Mismatch { problem } }
}

fn finish<Answer: Owned>(edit job: Job<Answer>) -> Answer {
  while job.advance(million).is_running() {}
  job.take_answer() else panic("nothing canceled this job")
}

fn started(text: Frozen<Text>) -> Job<Reading> { from_decimal(text, memory_to_read(text)) }

fn power(base: Int, exponent: Size) -> Integer { Integer.from_int(base).pow(exponent) }

fn read_back_a_power() {
  number = power(3, 2_097_152)
  var printing = pausable.to_decimal(Frozen.of(number), plenty)
  digits = finish(edit printing)
  check(digits.size == 1_000_596, "the power has the wrong number of digits")
  expected = Reading.number(number)

  // Wrapped lines are counted from the first digit, so the last is the short one.
  last_line = digits.size / 80 * 80
  wrapped = "{plain.in_groups(digits[..last_line], 80, "\n")}\n{digits[last_line..]}"
  for text in [digits, wrapped, plain.in_groups(digits, 3, ",")] {
    var job = started(Frozen.of(text))
    check(finish(edit job) == expected, "the power doesn't read back")
  }
}

fn grouped_in_least_memory(number: Operand, grouping: Grouping) -> Text {
  needed = pausable.memory_to_print_grouped(number, grouping)
  _ = pausable.to_grouped_decimal(number, grouping, needed - 1) catch pausable.OverAllowance(_) {
    var job = pausable.to_grouped_decimal(number, grouping, needed)
    return finish(edit job)
  }

  fail Mismatch { problem: "too small an allowance wasn't refused" }
}

fn print_a_power_in_groups() {
  number = Frozen.of(power(3, 2_097_152))
  digits = number.decimal()
  threes = grouped_in_least_memory(number, Grouping { size: 3, separator: :comma })
  check(threes.size == 1_334_127, "the threes have the wrong length")
  check(threes.starts_with("621,695,679,913"), "the threes begin wrongly")
  check(threes.ends_with("370,193,674,241"), "the threes end wrongly")
  check(threes == plain.in_groups(digits, 3, ","), "the threes are wrong")

  tens = grouped_in_least_memory(number, Grouping { size: 10, separator: :space })
  check(tens.size == 1_100_655, "the tens have the wrong length")
  check(tens.starts_with("621695 679913"), "the tens begin wrongly")
  check(tens.ends_with(" 0193674241"), "the tens end wrongly")
  check(tens == plain.in_groups(digits, 10, " "), "the tens are wrong")
}

// All of these texts have a million and one bytes.
fn started_in_least_memory(take characters: Text) -> Job<Reading> {
  text = Frozen.of(characters)
  needed = memory_to_read(Frozen.of("1".repeat(million + 1)))
  _ = from_decimal(text, needed - 1) catch _ { return from_decimal(text, needed) }
  fail Mismatch { problem: "too small an allowance wasn't refused" }
}

fn skip_a_million() {
  for skipped in [" ", "0"] {
    var job = started_in_least_memory("{skipped.repeat(million)}7")
    check(job.advance(100_000).is_running(), "skipping wasn't charged for")
    check(finish(edit job) == :number(Integer.from_int(7)), "what was skipped changed the number")
  }
}

fn find_mistakes() {
  sevens = "7".repeat(million)
  for (text, position, budget) in [("x{sevens}", 0, 100), ("{sevens}x", million, 2_000_100)] {
    var job = started_in_least_memory(text)
    check(job.advance(budget).fraction() == 1.0, "a mistake took too long to find")
    check(job.take_answer() == :mistake(position), "a mistake is in the wrong place")
  }
}

fn go_on_with_a_copy() {
  text = Frozen.of("9".repeat(million))
  var original = started(text)
  original.advance(50_000)
  var twin = copy original
  original.cancel()
  check(original.take_answer() is none, "a canceled job gave an answer")
  check(finish(edit twin) == :number(power(10, million).sub_int(1)), "the copy's answer is wrong")
  check(text.value == "9".repeat(million), "the text has changed")
}

fn compare_with_printing(count: Size) {
  var rng = random.new(count), digits = "1"
  for _ in 1..count { digits.push("0123456789"[rng.below(10)]) }
  text = Frozen.of(digits)
  began = Clock.monotonic()
  var reading = started(text)
  :number(integer) = finish(edit reading) else fail Mismatch { problem: "digits aren't a number" }
  (operations, bytes) = (reading.progress.operations, memory_to_read(text))
  Console.print(
    "{count} digits: {Clock.monotonic() - began}, {operations} operations, {bytes} bytes"
  )

  number = Frozen.of(integer)
  var printing = pausable.to_decimal(number, plenty)
  check(finish(edit printing) == text.value, "the number doesn't print as its text")
  check(operations <= 2 * printing.progress.operations, "reading takes too many operations")
  check(bytes <= 2 * pausable.memory_to_print(number), "reading takes too much memory")
  check(has_close_estimate(reading.progress), "the estimate is far off")
}

fn main() {
  read_back_a_power()
  print_a_power_in_groups()
  skip_a_million()
  find_mistakes()
  go_on_with_a_copy()
  compare_with_printing(million)
  compare_with_printing(10 * million)
}
