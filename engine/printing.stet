// The steps of printing a number in decimal, and what they need.
//
// It takes no division. Each leaf of the number is converted to decimal by itself, which makes it a
// chunk, and merging.stet puts those together by decimal arithmetic. If the digits are wanted in
// groups, they're written as usual and then moved apart.
part proofs/printing

import big { Integer }
import ./banks { Operands, word_count }
import ./grouping { Grouping, separators }
import ./leaf { decimal_size }
import ./memory { Arithmetic, Memory }
import ./merging { Level, levels_use }
import ./needs { Cost, Needs }
import ./room { Use, use_of }
import ./room_terms { first_chunk_words, leaf_lines_end, leaf_words, words_in_decimal }
import ./span { Span }
import ./stack { Stack }
import ./text { word_digits }
import ./transform

// The chunks are side by side at the start of the scratch memory. Zero has a word too.
fn all_chunks(words: Size) -> Span {
  Span { size: max(words / leaf.words * leaf.decimal_words + decimal_size(words % leaf.words), 1) }
}

pub fn start(edit stack: Stack, operands: Operands, grouping: Grouping? = none) {
  spec room = (old stack).room
  claim if needs(room.arithmetic, operands.first(), grouping) returns needed
      and (old stack).is_made_for(needed.cost, room.arithmetic, operands) {
    stack.all_fit()
  }

  (number, _) = operands.spans()
  chunks = all_chunks(number.size)
  stack.schedule([:write_out(chunks, grouping)])
  if number.size > leaf.words { stack.schedule([:level(Level.first(chunks))]) }
  if number.size > 0 { plan_leaves(edit stack, number, 0) }
}

pub fn collect(edit memory: Memory) -> Text { memory.text.take_text() }

// Schedules converting the lowest leaf of `rest` to the chunk at index `at`, and then the others.
pub fn plan_leaves(edit stack: Stack, rest: Span, at: Size) {
  claim if (old stack).has_room_for(:leaves(rest, at)) { stack.all_fit() }

  source = rest.low(min(rest.size, leaf.words))
  if source.size < rest.size {
    stack.schedule([:leaves(rest.above(leaf.words), at + leaf.decimal_words)])
  }

  stack.schedule([:run(:leaf(Span { at, size: decimal_size(source.size) }, source))])
}

// Skips the leading words that are zero, one at a time, and then schedules the others' digits.
pub fn plan_write_out(edit stack: Stack, edit memory: Memory, number: Span, grouping: Grouping?) {
  claim if (old stack).has_room_for(:write_out(number, grouping)) { stack.all_fit() }

  top = memory.banks.word(number, number.size - 1)
  if top == 0 and number.size > 1 {
    stack.schedule([:write_out(number.low(number.size - 1), grouping)])
    return
  }

  digits = (number.size - 1) * word_digits + text.digit_count(top)
  count = characters(digits, grouping)
  memory.text.begin(memory.banks.operands.first().negative, count)
  if grouping is some(wanted) and count > digits {
    stack.schedule([:run(:separate(wanted, count))])
  }

  stack.schedule([:run(:spell(number, digits))])
}

// How many characters the digits take, with their separators.
fn characters(digits: Size, grouping: Grouping?) -> Size {
  if grouping is some(wanted) { digits + separators(digits, wanted) } else { digits }
}

pub fn needs(arithmetic: Arithmetic, integer: Integer, grouping: Grouping? = none) -> Needs {
  claim printing_use(arithmetic, word_count(integer)).is_within(result.cost)

  words = word_count(integer)
  (chunks, size) = (all_chunks(words), max(decimal_size(words), 1))
  var cost = Cost {
    scratch_words: chunks.size,
    lines: transform.workbench_lines + leaf.lines_for(min(words, leaf.words)),
    stack_tasks: 2,
    work: leaf.length(words % leaf.words) + word_digits * size,
  }

  if words >= leaf.words { cost.work += words / leaf.words * leaf.length(leaf.words) }
  if words > leaf.words {
    // The writing waits behind the merges.
    cost = cost.and_then(merging.cost(arithmetic, chunks).within(Cost { stack_tasks: 1 }))
  }

  count = characters(word_digits * size, grouping)
  if count > word_digits * size { cost.work += count }
  Needs { cost, text_bytes: 1 + count }
}
