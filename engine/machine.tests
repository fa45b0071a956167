import big { Integer }
import ../tests/machines { Calculation }
import ../tests/plain
import ../tests/samples
import ./grouping { Grouping }
import ./needs { Cost }
import ./span { Bank }

// Adds two numbers of five words, in passes of six and five operations and a ripple of one.
fn adder(a: Frozen<Integer>, b: Frozen<Integer>) -> Machine {
  needs = Needs { cost: Cost { stack_tasks: 2 }, answer_words: 6 }
  var machine = Machine.new(:pair(a, b), Arithmetic {}, needs)
  sum = Span { bank: :answer, size: 6 }
  machine.stack.schedule([
    :run(:assign(sum, Span { bank: :first_operand, size: 5 })),
    :run(:assign(span.empty, span.empty)),
    :run(:add(sum, :plus, Span { bank: :second_operand, size: 5 })),
  ])

  machine
}

test "a machine can pause after any operation" {
  (a, b) = (samples.number(5, :all_ones), samples.number(5, :noise))
  var machine = adder(a, b)
  pause = each(0..=12)
  expect machine.run(pause) == pause
  expect machine.stack.is_empty() == (pause == 12)
  expect machine.run(100) == 12 - pause
  expect machine.memory.banks.take_integer(:answer, false) == a.add(b.value)
}

fn noise(size: Size) -> Frozen<Integer> { samples.number(size, :noise) }

fn extremes(size: Size) -> Frozen<Integer> { samples.number(size, :extremes) }

// Machines that are ready for each kind of job, with numbers that reach every kind of pass between
// them. The small cycles bring in Karatsuba's method, and Barrett's without wrapping.
fn each_started() -> Machine {
  fives = Grouping { size: 5, separator: :space }
  pasted = Frozen.of(" -{plain.in_groups(noise(130).decimal(), 3, ",")}\n")
  (calculation, largest_cycle) = each(
    (Calculation.product(noise(105), extremes(55)), 256),
    (Calculation.product(noise(40), extremes(5)), 256),
    (Calculation.product(noise(70), noise(70)), 128),  // A square
    (Calculation.quotient(noise(105), extremes(55)), 256),
    (Calculation.quotient(noise(30), extremes(1)), 256),
    (Calculation.quotient(noise(30), extremes(2)), 256),
    (Calculation.quotient(noise(220), extremes(110)), 256),
    (Calculation.quotient(noise(200), extremes(100)), 128),
    (Calculation.printing(noise(170), none), 256),
    (Calculation.printing(noise(20), fives), 256),
    (Calculation.reading(pasted), 256),
  )

  machines.started(calculation, largest_cycle)
}

fn changes<T: Equal>(before: [T], after: [T]) -> Int {
  var count = 0
  for i, item in after { count += Int(item != before[i]) }
  count
}

// These two tests watch the memory, and don't trust the machine's count. Between them, they would
// notice work that wasn't charged for.
test "one operation writes at most three words" {
  set_time_limit(120s)
  var machine = each_started()
  while not machine.stack.is_empty() {
    before = copy machine.memory
    _ = machine.run(1)
    after = machine.memory
    var written = changes(before.text.characters, after.text.characters)
    for bank in [Bank.scratch, :answer, :remainder] {
      written += changes(before.banks.all_of(bank), after.banks.all_of(bank))
    }

    for i, held in before.lines {
      if held != after.lines[i] {
        written += changes(held.re, after.lines[i].re) + changes(held.im, after.lines[i].im)
      }
    }

    expect written <= 3 and after.checker.position <= before.checker.position + 1
  }
}

test "a budget gets a machine exactly as far as that many single operations do" {
  set_time_limit(120s)
  var machine = each_started()
  var stepped = copy machine
  budget = each(2, 61, 500, 9000)
  while not machine.stack.is_empty() {
    _ = machine.run(budget)
    for _ in 0..budget { _ = stepped.run(1) }
    expect machine.memory == stepped.memory and machine.stack.waiting() == stepped.stack.waiting()
    expect machine.cursor == stepped.cursor and machine.carry == stepped.carry
  }
}
