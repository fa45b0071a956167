// What it means for a task to fit in the memory that its job reserved. This is only for proofs.
//
// It says what each task names, and how its plan stacks others, without using the `Cost` functions.
// Each plan proves that its tasks fit if it did, and each `Cost` proves that it's large enough. Its
// numbers are those of room_terms.stet, and not the code's own.
import ./banks { Operands, word_count }
import ./convolution { Blocks, Factor }
import ./division { Method }
import ./long_division { Layout }
import ./memory { Arithmetic }
import ./merging { levels_use, merge_use }
import ./multiplication { product_use }
import ./needs { Cost }
import ./pass { Pass }
import ./printing { leaves_use }
import ./reading { chunks_use, conversion_use, packed_words }
import ./reciprocal { reciprocal_use }
import ./reduction { Reduction, reduction_use }
import ./room_terms {
  convolution_tasks, correction_tasks, factor_tasks, leaf_lines_end, row_lines, rows_tasks,
  spectrum_row_words, workbench_end, wrapped_tasks,
}
import ./span { Span }
import ./stack { Task }
import ./transform { Spectrum }

// What a job reserved, and what its plans depend on.
pub data Room { cost: Cost, arithmetic: Arithmetic, a_size: Size, b_size: Size }

pub spec fn Room.is_for(self, operands: Operands) -> Bool {
  @a_size == word_count(operands.first()) and @b_size == word_count(operands.second())
}

// The most scratch words, lines and places on the stack that a task and those it schedules reach.
pub spec data Use { words: Int, lines: Int, tasks: Int }

pub spec fn use_of(words: Int, lines: Int, tasks: Int) -> Use { Use { words, lines, tasks } }

pub spec fn Use.or_else(self, other: Use) -> Use {
  use_of(max(@words, other.words), max(@lines, other.lines), max(@tasks, other.tasks))
}

// The same use, above some scratch words and waiting tasks.
pub spec fn Use.above(self, words: Int, tasks: Int) -> Use {
  use_of(@words + words, @lines, @tasks + tasks)
}

pub spec fn Use.is_within(self, cost: Cost) -> Bool {
  @words <= cost.scratch_words and @lines <= cost.lines and @tasks <= cost.stack_tasks
}

pub spec fn Use.is_within_either(self, cost: Cost, other: Use) -> Bool {
  @words <= max(cost.scratch_words, other.words)
    and @lines <= max(cost.lines, other.lines)
    and @tasks <= max(cost.stack_tasks, other.tasks)
}

pub spec fn reach(number: Span) -> Int {
  if number.bank is :scratch { number.at + number.size } else { 0 }
}

pub spec fn are_apart(a: Span, b: Span) -> Bool {
  a.bank != b.bank or a.at + a.size <= b.at or b.at + b.size <= a.at
}

// The factors are the same span or don't overlap, and all three spans are below the free words.
pub spec fn is_product(to: Span, a: Span, b: Span, free: Int) -> Bool {
  to.size == a.size + b.size
    and (a == b or are_apart(a, b))
    and max(reach(to), max(reach(a), reach(b))) <= free
}

// Where a spectrum ends, if it starts at line `at` and has a cycle of this many words.
pub spec fn lines_end(at: Int, cycle: Int) -> Int { at + cycle / spectrum_row_words * row_lines }

spec fn spectrum_end(x: Spectrum) -> Int { x.at + row_lines * x.rows }

// A block is transformed right after the workbench.
pub spec fn working_end(cycle: Int) -> Int { lines_end(workbench_end, cycle) }

// The lines that multiplying by a kept factor takes.
pub spec fn lines_with(factor: Factor) -> Int {
  max(working_end(factor.cycle), lines_end(factor.at, factor.cycle))
}

// Unless it's a square, the shorter factor is transformed first, and other blocks wait behind the
// first one's convolution.
pub spec fn transforms_use(cycle: Int, is_square: Bool) -> Use {
  if is_square {
    use_of(0, working_end(cycle), convolution_tasks)
  } else {
    use_of(0, lines_end(working_end(cycle), cycle), factor_tasks + convolution_tasks + 1)
  }
}

// The last block has no others waiting behind it.
pub spec fn blocks_use(blocks: Blocks) -> Use {
  is_last = blocks.factor.cycle - 1 - blocks.factor.size >= min(blocks.long.size, blocks.to.size)
  use_of(
    max(reach(blocks.to), reach(blocks.long)),
    lines_with(blocks.factor),
    if is_last { convolution_tasks } else { convolution_tasks + 1 },
  )
}

spec fn layout_reach(layout: Layout) -> Int {
  max(reach(layout.quotient), max(reach(layout.divisor), reach(layout.dividend)))
}

pub spec fn reduction_reach(step: Reduction) -> Int {
  max(reach(step.number), max(reach(step.divisor), reach(step.multiple)))
}

pub spec fn pass_use(pass: Pass) -> Use {
  match pass {
    :fill(a, _) | :move_up(a, _) | :spell(a, _) | :pack(a, _) | :to_binary(a) =>
      use_of(reach(a), 0, 1)
    :assign(a, b) | :add(a, _, b) | :subtract_multiple(a, b, _) | :divide_by_word(a, b, _) =>
      use_of(max(reach(a), reach(b)), 0, 1)
    :schoolbook(to, a, b) => use_of(max(reach(to), max(reach(a), reach(b))), 0, 1)
    :open(x, source) => use_of(reach(source), spectrum_end(x), 1)
    :forward(x) | :square(x) | :convolve_by_power(x) => use_of(0, spectrum_end(x), 1)
    :convolve(x, factor) => use_of(0, max(spectrum_end(x), spectrum_end(factor)), 1)
    :gather(x, target) => use_of(reach(target.to), spectrum_end(x), 1)
    :leaf(to, source) =>
      use_of(max(reach(to), reach(source)), leaf_lines_end(source.size, to.size), 1)
    :separate(_, _) => use_of(0, 0, 1)
  }
}

// Whether a task fits, with `waiting` others below it on the stack.
pub spec fn Room.fits(self, task: Task, waiting: Int) -> Bool {
  if task is :run(pass) { return @holds(pass_use(pass), waiting) }
  @is_well_formed(task) and @holds(@task_use(task), waiting)
}

spec fn Room.task_use(self, task: Task) -> Use {
  opaque

  match task {
    :run(pass) => pass_use(pass)
    :ripple(ripple) => use_of(reach(ripple.number), 0, 1)
    :trim(number) | :unwrap(number, _) => use_of(reach(number), 0, 1)
    // The digits are spelled, and then separated.
    :write_out(number, _) => use_of(reach(number), 0, 2)
    :compare_factors(_) => product_use(@arithmetic, @a_size, @a_size, false)
      .or_else(product_use(@arithmetic, @a_size, @a_size, true))
    :multiply(_, a, b, free) => product_use(@arithmetic, a.size, b.size, a == b).above(free, 0)
    :blocks(blocks) => blocks_use(blocks)
    :rows(layout) => use_of(layout_reach(layout), 0, rows_tasks)
    :correct(layout) | :settle(layout, _) => use_of(layout_reach(layout), 0, correction_tasks)
    :reduce_wrapped(wrapped) =>
      use_of(reduction_reach(wrapped.reduction), lines_with(wrapped.factor), wrapped_tasks)
    :reduce(step, free) =>
      reduction_use(@arithmetic, step.divisor.size, step.multiple.size).above(free, 0)
    :reciprocal(divisor, to) =>
      reciprocal_use(@arithmetic, divisor.size, to.size).above(reach(to), 0)
    :divide(method, left) => method.quotient_use(@arithmetic, @b_size, left)
    :leaves(rest, at) => leaves_use(rest.size, at)
    :level(level) => levels_use(@arithmetic, level.chunks.size, level.size)
    :merge(level, _, _) => merge_use(@arithmetic, level.chunks.size, level.size)
    :check_text(length) => conversion_use(@arithmetic, packed_words(length))
    :convert(most, _) => conversion_use(@arithmetic, most)
    :chunks(rest) => chunks_use(rest)
  }
}

// What a task's plan takes for granted about where its numbers are.
spec fn Room.is_well_formed(self, task: Task) -> Bool {
  opaque

  match task {
    :trim(answer) => answer.bank is not :scratch
    :compare_factors(_) => @a_size == @b_size
    :multiply(to, a, b, free) => is_product(to, a, b, free)
    :reduce(step, free) => are_apart(step.divisor, step.multiple) and reduction_reach(step) <= free
    :reciprocal(divisor, to) => divisor.bank is :second_operand and to.bank is :scratch
    :divide(method, left) => method.keeps_clear(@arithmetic, @b_size, left)
    :leaves(rest, _) => rest.bank is :first_operand
    :level(level) => level.is_well_formed()
    :merge(level, index, lowest) => level.can_merge(@arithmetic, index, lowest)
    :convert(most, used) => used <= most
    else => true
  }
}

pub spec fn Room.holds(self, used: Use, waiting: Int) -> Bool {
  used.above(0, waiting).is_within(@cost)
}

pub proof fn quotient_fits(room: Room, method: Method, left: Size, waiting: Int) {
  claim room.fits(:divide(method, left), waiting)
    == (method.keeps_clear(room.arithmetic, room.b_size, left)
      and room.holds(method.quotient_use(room.arithmetic, room.b_size, left), waiting))
}
