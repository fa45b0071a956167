// Long arithmetic as jobs that advance by a budget of word operations, so that a huge calculation
// can share a thread with an interface.
//
//     var job = pausable.multiply(a, b, allowance: 16_000_000)
//     while job.advance(1_000_000).is_running() { draw_frame() }
//     product = job.take_answer()
//
// An allowance counts bytes as native code lays them out. In JavaScript, a job holds up to five
// times as many, plus 10,000.

pub module

import big { Division, Integer }
import ./engine/banks { Operands }
import ./engine/division
import ./engine/grouping as groups
import ./engine/machine { Machine }
import ./engine/memory { Arithmetic, Memory }
import ./engine/multiplication
import ./engine/needs { Needs }
import ./engine/printing
import ./engine/reading

const binary = Arithmetic {}
const decimal = Arithmetic { radix: :decimal }

// An operand, made by `Frozen.of(integer)`. A job shares it with you, so it's never copied.
pub type Operand = Frozen<Integer>

// What a text spells, which is `:number(integer)` or else `:mistake(position)`.
pub type Reading = reading.Reading

// How to set digits apart, as in `Grouping { size: 3, separator: :comma }`. Spaces can go between
// groups of any size from 1 up. Commas can only go between threes, so that the number reads back.
pub type Grouping = groups.Grouping

// Either `:comma` or `:space`.
pub type Separator = groups.Separator

// A job was refused, because it needs more memory than it was allowed. Both are in bytes.
pub data OverAllowance { needed: Int, allowance: Int }

OverAllowance is Shown {
  fn text(self) -> Text {
    "the job needs {@needed} bytes, but its allowance is {@allowance}"
  }
}

pub data DivisionByZero {}

DivisionByZero is Shown {
  fn text(self) -> Text { "can't divide by zero" }
}

pub data UnusableGrouping { grouping: Grouping }

UnusableGrouping is Shown {
  fn text(self) -> Text {
    match @grouping.separator {
      :comma => "groups with commas need a size of 3, and not {@grouping.size}"
      :space => "groups with spaces need a size of at least 1, and not {@grouping.size}"
    }
  }
}

pub type Status = running | finished | canceled

// `operations` counts the word operations that a job has spent so far, and `estimate` is about how
// many it takes in all. `has_finished` stays true if a finished job is then canceled.
pub data Progress { status: Status, has_finished: Bool, operations: Int, estimate: Int }

pub fn Progress.is_running(self) -> Bool { @status is :running }

// A number from 0 to 1 for a progress bar. It never goes back, and is only 1 when the job has
// finished, so it waits at 0.99 if the estimate was low.
pub fn Progress.fraction(self) -> F64 {
  claim (result == 1.0) == @has_finished

  if @has_finished { 1.0 } else { min(F64(@operations) / F64(max(@estimate, 1)), 0.99) }
}

// No work has been forgotten, the estimate hasn't moved, and a job that had finished still has.
spec fn Progress.has_kept_up_with(self, earlier: Progress) -> Bool {
  @operations >= earlier.operations
    and @estimate == earlier.estimate
    and (@has_finished or not earlier.has_finished)
}

// A calculation that only runs while you call `advance`. A copy of a job has its own scratch
// memory, and carries on independently from the same point.
pub type Job<Answer: Owned> {
  pub readonly progress: Progress,
  machine: Machine?,  // This is none once the job has been canceled, or has given up its answer.
  internal readonly collect: fn(edit Memory) -> Answer,
}
  claim if @progress.status is :running { @machine is not none }
  claim if @progress.status is :canceled { @machine is none }
  claim @progress.status is :canceled or @progress.has_finished == (@progress.status is :finished)
  claim if @machine is some(machine) { @progress.status == status_of(machine) }
  claim if @machine is some(machine) { machine.has_room() and machine.has_reserved_room() }
  claim every method { @progress.has_kept_up_with(old @progress) }

// The machine of a job on these operands, for the proofs in proved.stet.
internal spec fn Job.machine_on(self, a: Operand, b: Operand) -> Machine? {
  machine = try @machine
  if identical(machine.memory.banks.operands, :pair(a, b)) { machine } else { none }
}

internal spec fn Job.machine_on_text(self, text: Frozen<Text>) -> Machine? {
  machine = try @machine
  if identical(machine.memory.banks.operands, :text(text)) { machine } else { none }
}

// The bytes that `multiply` needs, which is the least allowance that it accepts.
pub fn memory_to_multiply(a: Operand, b: Operand) -> Int {
  multiplication.needs(binary, a.value, b.value).bytes()
}

// Starts a job that works out `a * b` in at most `allowance` bytes.
pub fn multiply(a: Operand, b: Operand, allowance: Int) -> Job<Integer> fails OverAllowance {
  claim fails == (memory_to_multiply(a, b) > allowance)
  claim terminates

  needs = multiplication.needs(binary, a.value, b.value)
  var machine = reserve(:pair(a, b), binary, needs, allowance)
  multiplication.start(edit machine.stack, binary, machine.memory.banks.operands)
  Job.new(machine, needs, multiplication.collect)
}

// The bytes that `divide` needs, which is the least allowance that it accepts.
pub fn memory_to_divide(dividend: Operand, divisor: Operand) -> Int {
  division.needs(binary, dividend.value, divisor.value).bytes()
}

// Starts a job that works out a quotient and a remainder in at most `allowance` bytes. As with `/`
// and `%` on an Int, the quotient is rounded toward zero, and the remainder has the dividend's
// sign.
pub fn divide(dividend: Operand, divisor: Operand, allowance: Int) -> Job<Division>
    fails OverAllowance | DivisionByZero {
  claim fails == (divisor.is_zero() or memory_to_divide(dividend, divisor) > allowance)
  claim terminates

  if divisor.is_zero() { fail DivisionByZero {} }
  needs = division.needs(binary, dividend.value, divisor.value)
  var machine = reserve(:pair(dividend, divisor), binary, needs, allowance)
  division.start(edit machine.stack, binary, machine.memory.banks)
  Job.new(machine, needs, division.collect)
}

// The bytes that `to_decimal` needs, which is the least allowance that it accepts.
pub fn memory_to_print(number: Operand) -> Int { printing.needs(decimal, number.value).bytes() }

// Starts a job that writes a number in decimal, such as "-1200", in at most `allowance` bytes.
pub fn to_decimal(number: Operand, allowance: Int) -> Job<Text> fails OverAllowance {
  claim fails == (memory_to_print(number) > allowance)
  claim terminates

  needs = printing.needs(decimal, number.value)
  var machine = reserve(:single(number), decimal, needs, allowance)
  printing.start(edit machine.stack, machine.memory.banks.operands)
  Job.new(machine, needs, printing.collect)
}

// The bytes that `to_grouped_decimal` needs, which is the least allowance that it accepts.
pub fn memory_to_print_grouped(number: Operand, grouping: Grouping) -> Int fails UnusableGrouping {
  claim fails == not (grouping.size == 3 or (grouping.size >= 1 and grouping.separator is :space))

  grouped_needs(number, grouping).bytes()
}

// Starts a job that writes a number in groups of digits, such as "-1,200", in at most `allowance`
// bytes. The groups are counted from the last digit, so only the first can be short.
pub fn to_grouped_decimal(number: Operand, grouping: Grouping, allowance: Int) -> Job<Text>
    fails OverAllowance | UnusableGrouping {
  claim if memory_to_print_grouped(number, grouping) returns needed {
    if needed > allowance { fails OverAllowance } else { succeeds }
  } else {
    fails UnusableGrouping
  }

  claim terminates

  needs = grouped_needs(number, grouping)
  var machine = reserve(:single(number), decimal, needs, allowance)
  printing.start(edit machine.stack, machine.memory.banks.operands, grouping)
  Job.new(machine, needs, printing.collect)
}

fn grouped_needs(number: Operand, grouping: Grouping) -> Needs {
  if not groups.is_usable(grouping) { fail UnusableGrouping { grouping } }
  printing.needs(decimal, number.value, grouping)
}

// The bytes that `from_decimal` needs, which is the least allowance that it accepts. It depends
// only on the text's length.
pub fn memory_to_read(text: Frozen<Text>) -> Int { reading.needs(binary, text.size).bytes() }

// Starts a job that reads a decimal number, such as "-1200" or "1,200", in at most `allowance`
// bytes. Spaces, tabs and line breaks are skipped, so split a list first, or "12 34" reads as 1234.
// If the text isn't a number, the answer is the position of the first byte with which no number
// could go on, or its length if it ends too soon.
pub fn from_decimal(text: Frozen<Text>, allowance: Int) -> Job<Reading> fails OverAllowance {
  claim fails == (memory_to_read(text) > allowance)
  claim terminates

  needs = reading.needs(binary, text.size)
  var machine = reserve(:text(text), binary, needs, allowance)
  reading.start(edit machine.stack, text.size)
  Job.new(machine, needs, reading.collect)
}

// The only place where a job takes memory.
fn reserve(
  take operands: Operands,
  arithmetic: Arithmetic,
  needs: Needs,
  allowance: Int,
) -> Machine {
  needed = needs.bytes()
  if needed > allowance { fail OverAllowance { needed, allowance } }
  Machine.new(operands, arithmetic, needs)
}

fn Job.new(
  take machine: Machine,
  needs: Needs,
  take collect: fn(edit Memory) -> Answer,
) -> Job<Answer> {
  proved require machine.has_room() and machine.has_reserved_room()

  Job { progress: progress_of(machine, 0, needs.cost.work), machine, collect }
}

fn progress_of(machine: Machine, operations: Int, estimate: Int) -> Progress {
  status = status_of(machine)
  Progress { status, has_finished: status is :finished, operations, estimate }
}

fn status_of(machine: Machine) -> Status {
  if machine.stack.is_empty() { :finished } else { :running }
}

// Does `budget` word operations, or fewer if that finishes the job. It does nothing to a job that
// has finished or been canceled.
pub fn Job.advance(edit self, budget: Int) -> ignorable Progress {
  require budget >= 0

  claim result == @progress
  claim 0 <= result.operations - old @progress.operations <= budget
  claim if result.is_running() { result.operations == old @progress.operations + budget }
  claim if old @progress.status is :canceled { result == old @progress }
  claim never allocates
  claim terminates

  if edit @machine is some(machine) {
    spent = machine.run(budget)
    @progress = progress_of(machine, @progress.operations + spent, @progress.estimate)
  }

  @progress
}

// Moves the answer out of a finished job, with no copying, and frees the scratch memory. Returns
// none and changes nothing if the job is running or canceled, or if its answer was already taken.
pub fn Job.take_answer(edit self) -> Answer? {
  claim (result is not none) == (old @progress.status is :finished and old @machine is not none)
  claim if result is none { identical(self, old self) }

  if @progress.status is not :finished { return none }
  var machine = try @machine.take()
  @collect(edit machine.memory)
}

// Ends the job for good and frees its memory, along with any answer that hasn't been taken.
pub fn Job.cancel(edit self) {
  claim @progress == Progress { ..old @progress, status: :canceled }

  @machine = none
  @progress.status = :canceled
}
