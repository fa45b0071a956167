// Reads and prints texts of a million bytes or so: in groups, past the largest transform, with long
// runs to skip, with mistakes, and by a copy of a job.
import big { Integer }
import pausable { Grouping, Job, Operand, OverAllowance, Reading, UnusableGrouping }
import ../tests/plain
import ../tests/running { Mismatch, check, plenty, run_to_end }
import ../tests/samples

const million = 1_000_000

// Starts a job in `needed` bytes, once it's been refused with one fewer.
fn in_least_memory<Answer: Owned>(
  needed: Int,
  start: fn(Int) -> Job<Answer> fails OverAllowance | UnusableGrouping,
) -> Job<Answer> {
  _ = start(needed - 1) catch OverAllowance(_) { return start(needed) }
  fail Mismatch { problem: "too small an allowance wasn't refused" }
}

// Every text needs the memory of a plain number of its length.
fn reading(text: Frozen<Text>) -> Job<Reading> {
  needed = pausable.memory_to_read(Frozen.of("1".repeat(text.size)))
  in_least_memory(needed, bytes => pausable.from_decimal(text, bytes))
}

fn grouped(number: Operand, grouping: Grouping) -> Text {
  needed = pausable.memory_to_print_grouped(number, grouping)
  var job = in_least_memory(needed, bytes => pausable.to_grouped_decimal(number, grouping, bytes))
  run_to_end(edit job)
}

fn power(base: Int, exponent: Size) -> Integer { Integer.from_int(base).pow(exponent) }

fn read_back_a_power() {
  number = power(3, 2_097_152)
  var printing = pausable.to_decimal(Frozen.of(number), plenty)
  digits = run_to_end(edit printing)
  check(digits.size == 1_000_596, "the power has the wrong number of digits")
  expected = Reading.number(number)

  // Wrapped lines are counted from the first digit, so the last is the short one.
  last_line = digits.size / 80 * 80
  wrapped = "{plain.in_groups(digits[..last_line], 80, "\n")}\n{digits[last_line..]}"
  for text in [digits, wrapped, plain.in_groups(digits, 3, ",")] {
    var job = reading(Frozen.of(text))
    check(run_to_end(edit job) == expected, "the power doesn't read back")
  }
}

fn print_a_power_in_groups() {
  number = Frozen.of(power(3, 2_097_152))
  digits = number.decimal()
  threes = grouped(number, Grouping { size: 3, separator: :comma })
  check(threes.size == 1_334_127, "the threes have the wrong length")
  check(threes.starts_with("621,695,679,913"), "the threes begin wrongly")
  check(threes.ends_with("370,193,674,241"), "the threes end wrongly")
  check(threes == plain.in_groups(digits, 3, ","), "the threes are wrong")

  tens = grouped(number, Grouping { size: 10, separator: :space })
  check(tens.size == 1_100_655, "the tens have the wrong length")
  check(tens.starts_with("621695 679913"), "the tens begin wrongly")
  check(tens.ends_with(" 0193674241"), "the tens end wrongly")
  check(tens == plain.in_groups(digits, 10, " "), "the tens are wrong")
}

// 1,536 leaves of 53 words are the most that printing merges by transforms alone.
fn print_past_the_largest_transform() {
  for size in [1536 * 53, 1536 * 53 + 1] {
    number = samples.number(size, :noise)
    var job = pausable.to_decimal(number, pausable.memory_to_print(number))
    check(run_to_end(edit job) == number.decimal(), "a long merge is wrong")
  }
}

fn skip_a_million() {
  for skipped in [" ", "0"] {
    var job = reading(Frozen.of("{skipped.repeat(million)}7"))
    check(job.advance(100_000).is_running(), "skipping wasn't charged for")
    check(
      run_to_end(edit job) == :number(Integer.from_int(7)),
      "what was skipped changed the number",
    )
  }
}

fn find_mistakes() {
  sevens = "7".repeat(million)
  for (text, position, budget) in [("x{sevens}", 0, 100), ("{sevens}x", million, 2_000_100)] {
    var job = reading(Frozen.of(text))
    check(job.advance(budget).fraction() == 1.0, "a mistake took too long to find")
    check(job.take_answer() == :mistake(position), "a mistake is in the wrong place")
  }
}

fn go_on_with_a_copy() {
  text = Frozen.of("9".repeat(million))
  var original = reading(text)
  original.advance(50_000)
  var twin = copy original
  original.cancel()
  check(original.take_answer() is none, "a canceled job gave an answer")
  check(
    run_to_end(edit twin) == :number(power(10, million).sub_int(1)),
    "the copy's answer is wrong",
  )
  check(text.value == "9".repeat(million), "the text has changed")
}

fn main() {
  read_back_a_power()
  print_a_power_in_groups()
  print_past_the_largest_transform()
  skip_a_million()
  find_mistakes()
  go_on_with_a_copy()
}
