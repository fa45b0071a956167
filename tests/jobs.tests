// The rules that every kind of job keeps.
import big { Integer }
import pausable { DivisionByZero, Grouping, Job, Operand, OverAllowance, UnusableGrouping }
import sim
import ./running { Budget, check_slicing, finish, has_close_estimate, plenty }
import ./samples { Texture, number, small }

type Kind = product | quotient | decimal | grouped | reading
type Rule = slicing | copying | canceling | answering | estimate | allowance

const commas = Grouping { size: 3, separator: :comma }

// Each rule is tried on each kind of job, and has to leave the operands as they were.
fn try_rule(rule: Rule, sizes: (Size, Size) = (170, 80)) {
  (a, b) = (number(sizes.0, :noise, 1), number(sizes.1, :extremes, 2))
  match each(Kind.all) {
    :product =>
      check(rule, pausable.memory_to_multiply(a, b), bytes => pausable.multiply(a, b, bytes))
    :quotient => check(rule, pausable.memory_to_divide(a, b), bytes => pausable.divide(a, b, bytes))
    :decimal => check(rule, pausable.memory_to_print(a), bytes => pausable.to_decimal(a, bytes))
    :grouped => {
      grouping = each(commas, Grouping { size: each(1, Int.max_value()), separator: :space })
      needed = pausable.memory_to_print_grouped(a, grouping)
      check(rule, needed, bytes => pausable.to_grouped_decimal(a, grouping, bytes))
    }
    :reading => {
      text = Frozen.of(a.decimal())
      check(rule, pausable.memory_to_read(text), bytes => pausable.from_decimal(text, bytes))
      expect text.value == a.decimal()
    }
  }

  expect a == number(sizes.0, :noise, 1) and b == number(sizes.1, :extremes, 2)
}

fn check<Answer: Owned + Equal>(
  rule: Rule,
  needed: Int,
  start: fn(Int) -> Job<Answer> fails OverAllowance | DivisionByZero | UnusableGrouping,
) {
  match rule {
    :slicing => check_slicing(start(plenty), each_uneven_budgets())
    :copying => check_copying(start(plenty))
    :canceling => check_canceling(start(plenty))
    :answering => check_answering(start(plenty))
    :estimate => check_estimate(start(plenty))
    :allowance => {
      expect sim.bytes_allocated(() => {
        _ = start(needed - 1) catch _ { return }
      }) == 0

      expect start(needed - 1) fails OverAllowance { .. }
      expect needed * 9 / 10 - 96 <= sim.bytes_allocated(() => { _ = start(needed) }) <= needed
      check_takes_no_more(start(needed), needed)
    }
  }
}

test "the answer and the work are the same however a job is sliced" { try_rule(:slicing) }

// Budgets from 0 up to some largest one, in a scattered order.
fn each_uneven_budgets() -> List<Int> {
  largest = each(1, 2, 7, 100, 3000)
  List.filled_by(largest + 1, turn => turn * 37 % (largest + 1))
}

type Words = Int where 1 <= it <= 400

// Extreme words reach the corrections and long carries, where vector code hands over to single
// steps. The dividend leaves the largest remainder, which makes guesses too high.
test "slicing changes nothing for extreme words either" (
  sizes: (Words, Words),
  textures: (Texture, Texture),
  seed: u16,
  budget: Budget,
) {
  set_time_limit(120s)
  (a, b) = (number(sizes.0, textures.0, seed), number(sizes.1, textures.1, Int(seed) + 1))
  dividend = Frozen.of(a.mul(b.value).sub_int(1))
  slice = each(1, budget)
  check_slicing(pausable.multiply(a, each(a, b), plenty), [slice])
  check_slicing(pausable.divide(dividend, b, plenty), [slice])
  check_slicing(pausable.to_decimal(a, plenty), [slice])
  check_slicing(pausable.from_decimal(Frozen.of(a.decimal()), plenty), [slice])
}

test "a copy carries on from the same point, whatever happens to the original" {
  try_rule(:copying)
}

fn check_copying<Answer: Owned + Equal>(take job: Job<Answer>) {
  expected = finish(copy job)
  var copies = List<Job<Answer>>()
  while job.advance(997).is_running() { copies.push(copy job) }
  job.cancel()
  expect copies.size > 5
  for index, twin in copies { expect twin.progress.operations == 997 * (index + 1) }

  // The copies take turns, as jobs on one thread would.
  while copies.any(twin => twin.progress.is_running()) {
    for edit twin in copies { twin.advance(333) }
  }

  for edit twin in copies { expect twin.take_answer() == expected }
}

test "a copy of a finished job has its own answer, unless that was already taken" {
  var job = pausable.multiply(small(6), small(7), plenty)
  expect job.advance(0).is_running() and job.progress.operations == 0
  expect job.advance(1).status == :finished

  var early = copy job
  expect job.take_answer() == small(42).value
  expect early.take_answer() == small(42).value
  expect early.take_answer() is none

  var late = copy job
  expect late.progress.status == :finished and late.take_answer() is none
}

test "a canceled job does no more, and has no answer" { try_rule(:canceling) }

fn check_canceling<Answer: Owned>(take job: Job<Answer>) {
  before = job.advance(each(0, 1, 200, 5000, plenty))
  job.cancel()
  after = job.advance(plenty)
  expect after.status == :canceled and after.operations == before.operations
  expect job.take_answer() is none
}

test "a copy of a canceled job stays where that was canceled" {
  var job = pausable.multiply(number(100, :all_ones), small(3), plenty)
  expect job.advance(25).fraction() == 0.25
  job.cancel()
  job.cancel()

  var twin = copy job
  progress = twin.advance(1000)
  expect progress.status == :canceled and not progress.has_finished
  expect progress.operations == 25 and progress.fraction() == 0.25
  expect twin.take_answer() is none
}

test "canceling a job that has finished leaves its progress bar full" {
  var job = pausable.multiply(small(each(0, 6)), small(7), plenty)
  expect job.advance(plenty).fraction() == 1.0
  job.cancel()
  expect job.progress.fraction() == 1.0
}

type Call = advance(Budget) | finish | take_answer | cancel | go_on_with_copy
type FewWords = Int where 0 <= it <= 60

test "whatever is called, the bar never goes back, and is full just when all the work is done" (
  sizes: (FewWords, FewWords),
  calls: List<Call>,
) {
  (a, b) = (number(sizes.0, :noise, 1), number(sizes.1 + 1, :extremes, 2))
  match each(Kind.all) {
    :product => check_bar(pausable.multiply(a, b, plenty), calls)
    :quotient => check_bar(pausable.divide(a, b, plenty), calls)
    :decimal => check_bar(pausable.to_decimal(a, plenty), calls)
    :grouped => check_bar(pausable.to_grouped_decimal(a, commas, plenty), calls)
    :reading =>
      check_bar(pausable.from_decimal(Frozen.of(a.decimal() + each("", "x")), plenty), calls)
  }
}

fn check_bar<Answer: Owned>(take job: Job<Answer>, calls: [Call]) {
  var whole = copy job
  all_work = whole.advance(plenty).operations
  for call in calls {
    before = job.progress.fraction()
    match call {
      :advance(budget) => { job.advance(budget) }
      :finish => { job.advance(plenty) }
      :take_answer => { _ = job.take_answer() }
      :cancel => job.cancel()
      :go_on_with_copy => job = copy job
    }

    expect 0.0 <= before <= job.progress.fraction() <= 1.0
    expect (job.progress.fraction() == 1.0) == (job.progress.operations == all_work)
  }
}

test "the answer can be taken once, and only when the job has finished" { try_rule(:answering) }

fn check_answering<Answer: Owned + Equal>(take job: Job<Answer>) {
  expected = finish(copy job)
  while job.advance(500).is_running() { expect job.take_answer() is none }
  finished = job.progress
  expect job.advance(500) == finished
  expect job.take_answer() == expected
  expect job.take_answer() is none
  expect job.advance(500) == finished
}

fn answer_at_once<Answer: Owned>(take job: Job<Answer>) -> Answer? {
  expect job.progress.status == :finished
  expect job.progress.operations == 0 and job.progress.fraction() == 1.0
  job.take_answer()
}

test "a job with nothing to do has finished before it's advanced" {
  zero = Integer.from_int(0)
  expect answer_at_once(pausable.multiply(small(0), small(-7), plenty)) == zero
  expect answer_at_once(pausable.divide(small(0), small(-7), plenty))
    == big.Division { quotient: zero, remainder: zero }
  expect answer_at_once(pausable.from_decimal(Frozen.of(""), plenty)) == :mistake(0)
}

test "a long job's estimate is within a fifth of the work that it takes" {
  try_rule(
    :estimate,
    each((300, 1), (300, 2), (300, 31), (700, 40), (1000, 330), (1000, 500), (1000, 900)),
  )
}

fn check_estimate<Answer: Owned>(take job: Job<Answer>) {
  expect has_close_estimate(job.advance(plenty))
}

test "a job is refused unless it fits its allowance, and then stays within it" {
  try_rule(:allowance, each((0, 1), (1, 1), (3, 9), (170, 80), (600, 3), (600, 550)))
}

fn check_takes_no_more<Answer: Owned>(take job: Job<Answer>, needed: Int) {
  expect sim.bytes_allocated(() => { _ = finish(copy job) }) <= needed
  expect sim.bytes_allocated(() => { job.advance(plenty) }) == 0
  expect sim.bytes_allocated(() => { _ = job.take_answer() }) == 0
}

test "a refusal gives the job's memory figure, and the allowance that it was given" {
  allowance = each(215, 0, -1)
  expect pausable.memory_to_multiply(small(6), small(7)) == 216
  _ = pausable.multiply(small(6), small(7), allowance) catch refusal {
    expect refusal == OverAllowance { needed: 216, allowance }
    return
  }

  panic("it wasn't refused")
}

expect "{OverAllowance { needed: 900, allowance: 80 }}"
  == "the job needs 900 bytes, but its allowance is 80"
