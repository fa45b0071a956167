import big { Integer }
import ../tests/samples
import ./grouping { Grouping }
import ./needs { Cost }
import ./span { Bank }

// Adds two numbers of five words, in passes of six and five operations and a ripple of one.
fn adder(a: Frozen<Integer>, b: Frozen<Integer>) -> Machine {
  needs = Needs { cost: Cost { stack_tasks: 2 }, answer_words: 6 }
  var machine = Machine.new(:pair(a, b), Arithmetic {}, needs)
  sum = Span { bank: :answer, size: 6 }
  machine.stack.schedule([
    :run(:assign(sum, Span { bank: :first_operand, size: 5 })),
    :run(:assign(span.empty, span.empty)),
    :run(:add(sum, :plus, Span { bank: :second_operand, size: 5 })),
  ])

  machine
}

test "a machine can pause after any operation" {
  (a, b) = (samples.number(5, :all_ones), samples.number(5, :noise))
  var machine = adder(a, b)
  pause = each(0..=12)
  expect machine.run(pause) == pause
  expect machine.stack.is_empty() == (pause == 12)
  expect machine.run(100) == 12 - pause
  expect machine.memory.banks.take_integer(:answer, false) == a.add(b.value)
}

type Kind = product | square | quotient | decimal | grouped | reading

// Machines that are ready for each kind of job, with numbers that reach every kind of pass between
// them. The small cycles bring in Karatsuba's method, and Barrett's without wrapping.
fn each_started() -> Machine {
  (kind, a_size, b_size, largest_cycle) = each(
    (Kind.product, 105, 55, 256),
    (Kind.product, 40, 5, 256),
    (Kind.square, 70, 70, 128),
    (Kind.quotient, 105, 55, 256),
    (Kind.quotient, 30, 1, 256),
    (Kind.quotient, 30, 2, 256),
    (Kind.quotient, 220, 110, 256),
    (Kind.quotient, 200, 100, 128),
    (Kind.decimal, 170, 1, 256),
    (Kind.grouped, 20, 1, 256),
    (Kind.reading, 130, 1, 256),
  )

  a = samples.number(a_size, :noise)
  b = if kind is :square { a } else { samples.number(b_size, :extremes) }
  arithmetic = Arithmetic {
    radix: if kind is :decimal | :grouped { :decimal } else { :binary },
    largest_cycle,
  }

  fives = Grouping { size: 5, separator: :space }
  pasted = Frozen.of(" -{samples.grouped(a.decimal())}\n")
  operands: Operands = if kind is :reading { :text(pasted) } else { :pair(a, b) }
  var machine = Machine.new(operands, arithmetic, match kind {
    :product | :square => multiplication.needs(arithmetic, a.value, b.value)
    :quotient => division.needs(arithmetic, a.value, b.value)
    :decimal => printing.needs(arithmetic, a.value)
    :grouped => printing.needs(arithmetic, a.value, fives)
    :reading => reading.needs(arithmetic, pasted.size)
  })

  match kind {
    :product | :square =>
      multiplication.start(edit machine.stack, arithmetic, machine.memory.banks.operands)
    :quotient => division.start(edit machine.stack, arithmetic, machine.memory.banks)
    :decimal => printing.start(edit machine.stack, machine.memory.banks.operands)
    :grouped => printing.start(edit machine.stack, machine.memory.banks.operands, fives)
    :reading => reading.start(edit machine.stack, pasted.size)
  }

  machine
}

fn changes<T: Equal>(before: [T], after: [T]) -> Int {
  var count = 0
  for i, item in after { count += Int(item != before[i]) }
  count
}

// These two tests watch the memory, and don't trust the machine's count. Between them, they would
// notice work that wasn't charged for.
test "one operation writes at most three words" {
  set_time_limit(120s)
  var machine = each_started()
  while not machine.stack.is_empty() {
    before = copy machine.memory
    _ = machine.run(1)
    after = machine.memory
    var written = changes(before.text.characters, after.text.characters)
    for bank in [Bank.scratch, :answer, :remainder] {
      written += changes(before.banks.all_of(bank), after.banks.all_of(bank))
    }

    for i, held in before.lines {
      if held != after.lines[i] {
        written += changes(held.re, after.lines[i].re) + changes(held.im, after.lines[i].im)
      }
    }

    expect written <= 3 and after.checker.position <= before.checker.position + 1
  }
}

test "a budget gets a machine exactly as far as that many single operations do" {
  set_time_limit(120s)
  var machine = each_started()
  var stepped = copy machine
  budget = each(2, 61, 500, 9000)
  while not machine.stack.is_empty() {
    _ = machine.run(budget)
    for _ in 0..budget { _ = stepped.run(1) }
    expect machine.memory == stepped.memory and machine.stack.waiting() == stepped.stack.waiting()
    expect machine.cursor == stepped.cursor and machine.carry == stepped.carry
  }
}
