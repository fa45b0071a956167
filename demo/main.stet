// A calculator's main loop. It works out a number of a million digits, prints it, reads it back
// and divides it, and draws a progress bar between slices, all on one thread.
import big { Integer }
import pausable { Job, Operand, Progress }
import system { Stdout }

const frame_budget = 2_000_000  // This takes under a millisecond.
const allowance = 8_000_000
const bar_width = 30

fn draw(label: Str, progress: Progress) {
  filled = (progress.fraction() * F64(bar_width)).to_int_clamped(0, bar_width)
  Stdout.write("\r{label.pad_end(10)} [{"#".repeat(filled).pad_end(bar_width)}] ")
  _ = Stdout.flush()
}

fn run<Answer: Owned>(label: Str, take job: Job<Answer>) -> Answer {
  while job.progress.is_running() { draw(label, job.advance(frame_budget)) }
  job.take_answer() else panic("nothing canceled this job")
}

fn square(number: Operand) -> Operand {
  Frozen.of(run("Squaring", pausable.multiply(number, number, allowance)))
}

fn show(name: Str, digits: Str) {
  ends = "{digits.first_bytes(12)}...{digits.last_bytes(12)}"
  Console.print("\n{name} = {ends} ({digits.size.with_commas()} digits)")
}

fn main() {
  var root = Frozen.of(Integer.from_int(3))
  for _ in 0..20 { root = square(root) }
  power = square(root)
  digits = Frozen.of(run("Printing", pausable.to_decimal(power, allowance)))
  show("3^2097152", digits.value)
  match run("Reading", pausable.from_decimal(digits, allowance)) {
    :number(found) =>
      Console.print("\nThose digits read back as the same number: {found == power.value}")
    :mistake(position) => Console.print("\nThose digits have a mistake at byte {position}")
  }

  // A copy carries on from where its original was, even after that's canceled.
  var division = pausable.divide(power, root, allowance)
  division.advance(frame_budget)
  saved = copy division
  division.cancel()
  quotient = Frozen.of(run("Dividing", saved).quotient)
  show("3^2097152 / 3^1048576", run("Printing", pausable.to_decimal(quotient, allowance)))

  _ = pausable.multiply(power, power, allowance: 1_000_000) catch refusal {
    Console.print("Squaring it again in 1 MB is refused: {refusal}")
  }
}
