// The steps of reading a number from decimal text, and what they need.
//
// The whole text is checked first, so that a mistake never waits for arithmetic. Its digits are
// then packed into words at the start of the scratch memory, and converted to binary chunks, which
// merging.stet puts together.
part proofs/reading

import big { Integer }
import ./banks { Banks, Operands }
import ./memory { Arithmetic, Memory }
import ./merging { Level, levels_use }
import ./needs { Cost, Needs }
import ./packing
import ./powers { packed_digits, smallest }
import ./room { Use, use_of }
import ./room_terms { digits_per_word, first_chunk_words }
import ./span { Span }
import ./stack { Stack, Task }
import ./syntax

// A mistake's position counts the text's bytes from 0.
pub type Reading = number(Integer) | mistake(position: Size)

// The packed words that are enough for any text of `length` bytes.
fn most_words(length: Size) -> Size { length.ceil_div(packed_digits) }

pub fn start(edit stack: Stack, length: Size) {
  spec room = (old stack).room
  claim stack.waiting()
    == (old stack).waiting() + if length > 0 { [Task.check_text(length)] } else { [] }
  claim if needs(room.arithmetic, length) returns needed
      and (old stack).is_empty()
      and room.cost == needed.cost {
    stack.all_fit()
  }

  if length > 0 { stack.schedule([:check_text(length)]) }
}

pub fn collect(edit memory: Memory) -> Reading {
  claim match result {
    :number(_) => (old memory.checker).mistake() is none
    :mistake(position) => (old memory.checker).mistake() == position
  }

  if memory.checker.mistake() is some(position) { return :mistake(position) }
  :number(memory.banks.take_integer(:answer, memory.checker.is_negative))
}

// Checks the text's next bytes, at one operation each, and returns how many it did. If they end a
// number, it schedules converting that.
pub fn check_text(edit stack: Stack, edit memory: Memory, length: Size, budget: Int) -> Int {
  require budget > 0, memory.checker.position < length
  claim 1 <= result <= budget
  claim never uses Operands.bytes except [Banks.bytes]
  claim before Banks.bytes(_, _, count) { count <= budget }
  claim Banks.bytes.calls.size <= 1
  claim result == memory.checker.seen() - (old memory.checker).seen()
  spec text = (old memory).banks.operands.bytes()
  claim if (old memory.checker).has_checked(text) { memory.checker.has_checked(text) }
  claim if memory.checker.is_done(length) {
    memory.checker.mistake() is none or stack.waiting() == (old stack).waiting()
  } else {
    stack.waiting() == (old stack).waiting() + [Task.check_text(length)]
  }

  claim if (old stack).has_room_for(:check_text(length)) { stack.all_fit() }

  edit checker = memory.checker
  count = min(budget, length - checker.position)
  spent = checker.check(memory.banks.bytes(checker.position, count))
  prove if (old memory.checker).has_checked(text) { checker.has_checked(text) } by {
    syntax.checked_more(old memory.checker, checker, text, count)
  }

  if checker.stage is :mistaken { return spent }
  if checker.position < length {
    stack.schedule([:check_text(length)])
  } else if checker.mistake() is none {
    most = most_words(length)
    stack.schedule([:run(:pack(Span { size: most }, length)), :convert(most, most)])
  }

  spent
}

// Fewer words can need more memory to merge, and a job only knows its text's length when it
// reserves that. So it's ready for a few sizes, which step down by a quarter from the most that the
// text could have, and it pads the number with zeros to one of those.
fn step_down(size: Size) -> Size { size - size / 4 }

fn padded_size(most: Size, used: Size) -> Size {
  require smallest < used <= most
  claim used <= result and steps_down_to(most, result)

  var size = most
  while step_down(size) >= used {
    decreases size

    proof one_more_step(most, size)
    size = step_down(size)
  }

  size
}

// Skips the leading words that are zero, one at a time, and then schedules converting the others.
// All but the lowest `used` of the `most` words have been skipped.
pub fn plan_conversion(edit stack: Stack, banks: Banks, most: Size, used: Size) {
  spec room = (old stack).room
  spec fits = (old stack).has_room_for(:convert(most, used))
  claim if fits { stack.all_fit() }

  spec waiting = stack.waiting().size
  prove if fits {
    used <= most and room.holds(conversion_use(room.arithmetic, most), waiting)
  }

  number = Span { size: used }
  if used > 0 and banks.word(number, used - 1) == 0 {
    stack.schedule([:convert(most, used - 1)])
    return
  }

  answer = Span { bank: :answer, size: used }
  stack.schedule([:run(:assign(answer, number)), :trim(answer)])
  if used > smallest {
    level = Level.first(Span { size: padded_size(most, used) })
    prove if fits { room.fits(:level(level), waiting + behind_conversion) } by {
      step_is_covered(room.arithmetic, most, level.chunks.size)
    }

    stack.schedule([:level(level)])
  }

  plan_chunks(edit stack, number)
}

// Schedules converting the lowest chunk of `rest` to binary, and then the others.
pub fn plan_chunks(edit stack: Stack, rest: Span) {
  claim if (old stack).has_room_for(:chunks(rest)) { stack.all_fit() }

  if rest.size > smallest { stack.schedule([:chunks(rest.above(smallest))]) }
  stack.schedule([:run(:to_binary(rest.low(min(rest.size, smallest))))])
}

// The work is that of a text that's all digits.
pub fn needs(arithmetic: Arithmetic, length: Size) -> Needs {
  claim conversion_use(arithmetic, packed_words(length)).is_within(result.cost)

  most = most_words(length)
  converting = most / smallest * packing.length(smallest) + packing.length(most % smallest)
  var cost = Cost {
    scratch_words: most,
    stack_tasks: if most > smallest { 5 } else { 3 },
    work: 2 * length + converting + most + 2,
  }

  var size = most
  while size > smallest {
    invariant conversion_use(arithmetic, most)
      .is_within_either(cost, padded_use(arithmetic, size).above(0, behind_conversion))
    decreases size

    // Copying the answer and trimming it wait behind the merges.
    merges = merging.cost(arithmetic, Span { size }).within(Cost { stack_tasks: 2 })
    cost = cost.and_then(if size == most { merges } else { Cost { ..merges, work: 0 } })
    size = step_down(size)
  }

  Needs { cost, answer_words: most }
}
