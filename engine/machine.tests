import ../tests/samples
import ./needs { Cost }

// Adds two numbers of five words, in passes of six and five operations and a ripple of one.
fn adder(a: Frozen<Integer>, b: Frozen<Integer>) -> Machine {
  needs = Needs { cost: Cost { stack_tasks: 2 }, answer_words: [6, 0] }
  var machine = Machine.new([a, b], Arithmetic {}, needs)
  sum = Span { bank: :first_answer, size: 6 }
  machine.stack.schedule([
    :run(:assign(sum, Span { bank: :first_operand, size: 5 })),
    :run(:assign(span.empty, span.empty)),
    :run(:add(sum, :plus, Span { bank: :second_operand, size: 5 })),
  ])

  machine
}

test "a machine can pause after any operation" {
  (a, b) = (samples.number(5, :all_ones), samples.number(5, :noise))
  var machine = adder(a, b)
  pause = each(0..=12)
  expect machine.run(pause) == pause
  expect machine.stack.is_empty() == (pause == 12)
  expect machine.run(100) == 12 - pause
  expect machine.memory.banks.take_integer(:first_answer, false) == a.add(b.value)
}

// A machine that's ready for each kind of job, with numbers long enough for every plan.
fn each_started() -> Machine {
  (a, b) = (samples.number(105, :noise), samples.number(55, :extremes))
  kind = each("multiply", "divide", "print")
  arithmetic = if kind == "print" { Arithmetic { radix: :decimal } } else { Arithmetic {} }
  var machine = Machine.new([a, b], arithmetic, match kind {
    "multiply" => multiplication.needs(Arithmetic {}, a.value, b.value)
    "divide" => division.needs(arithmetic, a.value, b.value)
    else => printing.needs(arithmetic, a.value)
  })

  match kind {
    "multiply" => multiplication.start(edit machine.stack, Arithmetic {}, a.value, b.value)
    "divide" => division.start(edit machine.stack, arithmetic, machine.memory.banks)
    else => printing.start(edit machine.stack, a.value)
  }

  machine
}

fn changes<T: Equal>(before: [T], after: [T]) -> Int {
  var count = 0
  for i, item in after { count += Int(item != before[i]) }
  count
}

// These two tests watch the memory, and don't trust the machine's count. Between them, they would
// notice work that wasn't charged for.
test "one operation writes at most three words" {
  set_time_limit(120s)
  var machine = each_started()
  while not machine.stack.is_empty() {
    before = copy machine.memory
    _ = machine.run(1)
    after = machine.memory
    var written = changes(before.text.characters, after.text.characters)
    for i in 0..3 {
      written += changes(before.banks.lists[i], after.banks.lists[i])
    }

    for i, held in before.lines {
      if held != after.lines[i] {
        written += changes(held.re, after.lines[i].re) + changes(held.im, after.lines[i].im)
      }
    }

    expect written <= 3
  }
}

test "a budget gets a machine exactly as far as that many single operations do" {
  var machine = each_started()
  var stepped = copy machine
  budget = each(2, 61, 500)
  while not machine.stack.is_empty() {
    _ = machine.run(budget)
    for _ in 0..budget { _ = stepped.run(1) }
    expect machine.memory == stepped.memory and machine.stack.waiting() == stepped.stack.waiting()
    expect machine.cursor == stepped.cursor and machine.carry == stepped.carry
  }
}
