import ../tests/samples
import ./span { Span }

// Adds two numbers of five words, in three passes of six operations and one of five.
fn adder(a: Frozen<Integer>, b: Frozen<Integer>) -> Machine {
  needs = Needs { scratch_words: 11, stack_tasks: 4, output_words: [6, 0], estimated_work: 23 }
  var machine = Machine.new([a, b], needs)
  sum = Span { at: 0, size: 6 }
  addend = sum.next(5)
  machine.stack.schedule([
    :run(:load(sum, 0)),
    :run(:load(addend, 1)),
    :run(:assign(span.empty, span.empty)),
    :run(:add(sum, sum, addend)),
    :run(:store(0, sum)),
  ])

  machine
}

test "a machine can pause after any operation" {
  (a, b) = (samples.number(5, :all_ones), samples.number(5, :noise))
  var machine = adder(a, b)
  pause = each(0..=23)
  expect machine.run(pause) == pause
  expect machine.stack.is_empty() == (pause == 23)
  expect machine.run(100) == 23 - pause
  expect machine.memory.outputs[0].take_integer(false) == a.add(b.value)
}
