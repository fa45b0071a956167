// Runs a job's tasks, and is the one place where its budget is spent.
part proofs/machine

import ./banks { Banks, Operands, word_count }
import ./convolution
import ./division
import ./line
import ./long_division
import ./loops { has_divided, has_multiplied }
import ./memory { Arithmetic, Memory }
import ./merging
import ./multiplication
import ./needs { Needs }
import ./pass { Pass, Ripple }
import ./piece { Piece }
import ./printing
import ./reading
import ./reciprocal
import ./reduction
import ./room { Room }
import ./span { Span }
import ./stack { Stack, Task }
import ./text { TextOutput }
import ./worth { value }

// Only the top task can be partly done. `cursor` counts the operations of it that are, and `carry`
// is what they carried out.
pub type Machine {
  pub memory: Memory,
  pub stack: Stack,
  arithmetic: Arithmetic,
  cursor: Size = 0,
  carry: u64 = 0,
}

// Every task that's waiting fits in the memory that was reserved, and so will all that it
// schedules.
pub spec fn Machine.has_room(self) -> Bool {
  @stack.all_fit()
    and @stack.room.arithmetic == @arithmetic
    and @stack.room.is_for(@memory.banks.operands)
}

// The room that those proofs count on is what the machine really has.
pub spec fn Machine.has_reserved_room(self) -> Bool {
  reserved = @stack.room.cost
  @memory.banks.all_of(:scratch).size == reserved.scratch_words
    and @memory.lines.size == reserved.lines
    and @stack.capacity() == reserved.stack_tasks
}

// Reserves all the memory that the machine will ever have.
pub fn Machine.new(take operands: Operands, arithmetic: Arithmetic, needs: Needs) -> Machine {
  (a_size, b_size) = (word_count(operands.first()), word_count(operands.second()))
  stack = Stack.new(Room { cost: needs.cost, arithmetic, a_size, b_size })
  memory = Memory {
    banks: Banks(operands, needs),
    lines: List.filled(needs.cost.lines, line.zero),
    text: TextOutput { characters: List.filled(needs.text_bytes, 0) },
  }

  Machine { memory, stack, arithmetic }
}

// Works until the budget or the tasks run out, and returns how many operations it did.
pub fn Machine.run(edit self, budget: Int) -> Int {
  require budget >= 0

  claim 0 <= result <= budget
  claim result == budget or @stack.is_empty()
  claim if (old self).stack.is_empty() { @stack.is_empty() }
  claim identical(@memory.banks.operands, old @memory.banks.operands)
  claim if (old self).has_room() { @has_room() }
  claim if (old self).has_room() and (old self).has_reserved_room() { @has_reserved_room() }
  claim if (old self).is_checking() { @has_checked_since(old self, result) }
  claim if (old self).is_short_division() { @is_short_division() }
  claim if (old self).is_short_product() {
    @is_short_product() and @pairs_left() == (old self).pairs_left() - result
  }

  var left = budget
  while left > 0 and not @stack.is_empty() {
    // These are the claims above, for the `budget - left` operations that are done so far.
    invariant 0 <= left <= budget
    invariant if (old self).stack.is_empty() { @stack.is_empty() }
    invariant identical(@memory.banks.operands, old @memory.banks.operands)
    invariant if (old self).is_short_product() {
      @is_short_product() and @pairs_left() == (old self).pairs_left() - (budget - left)
    }

    invariant if (old self).is_checking() { @has_checked_since(old self, budget - left) }
    invariant if (old self).is_short_division() { @is_short_division() }
    invariant if (old self).has_room() { @has_room() }
    invariant if (old self).has_room() and (old self).has_reserved_room() { @has_reserved_room() }
    decreases left

    left -= @step(left)
  }

  budget - left
}

// Does at least one operation of the top task and at most `budget`, and returns how many it did.
fn Machine.step(edit self, budget: Int) -> Int {
  require budget > 0

  claim 1 <= result <= budget

  // Only the tasks that take a budget are given runs of words. The others ask for three at most.
  claim never uses Banks.all_of except [
    Banks.word,
    Pass.run,
    long_division.run,
    multiplication.compare_factors,
  ]
  claim Banks.word.calls.size <= 3
  claim multiplication.compare_factors never called
    or multiplication.compare_factors returned result
  claim never uses Operands.bytes except [Pass.run, reading.check_text]
  claim reading.check_text never called or reading.check_text returned result

  claim identical(@memory.banks.operands, old @memory.banks.operands)
  claim if (old self).has_room() { @has_room() }
  claim if (old self).has_room() and (old self).has_reserved_room() { @has_reserved_room() }
  claim if (old self).is_checking() { @has_checked_since(old self, result) }
  claim if (old self).is_short_division() { @is_short_division() }
  claim if (old self).is_short_product() {
    @is_short_product() and @pairs_left() == (old self).pairs_left() - result
  }

  task = @stack.pop()

  // Each arm is one call, whose claims go on from this step. A caller's release proves this
  // function again, and its search runs out if it has to look inside the arms.
  prove if (old self).has_room() { @stack.has_room_for(task) }

  // This spares that search the other arms.
  prove if (old self).is_short_division() {
    task is :run(_) | :ripple(_) | :trim(_) and @is_short_division_at(task)
  }

  match task {
    :run(pass) => return @continue_pass(pass, budget)
    :ripple(ripple) => @continue_ripple(ripple)
    :trim(answer) => @trim(answer)
    :compare_factors(matched) =>
      return multiplication.compare_factors(edit @stack, @memory.banks, matched, budget)
    :multiply(to, a, b, free) => multiplication.plan(edit @stack, @arithmetic, to, a, b, free)
    :blocks(blocks) => convolution.plan_blocks(edit @stack, blocks)
    :divide(method, left) => division.plan_block(edit @stack, @memory.banks, method, left)
    :settle(layout, matched) => division.plan_settle(edit @stack, @memory.banks, layout, matched)
    :rows(layout) => return long_division.run(edit @stack, edit @memory.banks, layout, budget)
    :correct(row) => long_division.plan_correction(edit @stack, @memory.banks, row)
    :reciprocal(divisor, to) => reciprocal.plan(edit @stack, @arithmetic, divisor, to)
    :reduce(step, free) => reduction.plan(edit @stack, @arithmetic, step, free)
    :reduce_wrapped(step) => reduction.plan_wrapped(edit @stack, @memory.banks, step)
    :unwrap(kept, lowest) => @unwrap(kept, lowest)
    :leaves(rest, at) => printing.plan_leaves(edit @stack, rest, at)
    :level(level) => merging.plan_level(edit @stack, @arithmetic, level)
    :merge(level, index, lowest) =>
      merging.plan_merge(edit @stack, @arithmetic, level, index, lowest)
    :write_out(number, grouping) =>
      printing.plan_write_out(edit @stack, edit @memory, number, grouping)
    :check_text(length) => return reading.check_text(edit @stack, edit @memory, length, budget)
    :convert(most, used) => reading.plan_conversion(edit @stack, @memory.banks, most, used)
    :chunks(rest) => reading.plan_chunks(edit @stack, rest)
  }

  1
}

fn Machine.continue_pass(edit self, pass: Pass, budget: Int) -> Int {
  claim 1 <= result <= budget
  claim if (old @stack).has_room_for(:run(pass)) { @stack.all_fit() }
  spec before = old @memory.banks
  claim if (old @stack).is_empty() and is_multiplying(before, pass, old @cursor, old @carry) {
    @is_short_product() and @pairs_left() == pairs(before) - old @cursor - result
  }

  claim if (old @stack).waiting() == [Task.trim(Span { bank: :remainder, size: 1 })]
      and before.all_of(:remainder) == [0]
      and @arithmetic.radix is :binary
      and is_dividing(before, pass, old @cursor, old @carry) {
    @is_short_division()
  }

  length = pass.length()
  count = min(budget, length - @cursor)
  @carry = pass.run(edit @memory, @arithmetic.radix, Piece {
    start: @cursor,
    end: @cursor + count,
    carry: @carry,
  })

  @cursor += count
  if @cursor < length {
    @stack.schedule([:run(pass)])
  } else {
    @resume(pass.ripple(@carry))
    (@cursor, @carry) = (0, 0)
  }

  count
}

fn Machine.continue_ripple(edit self, ripple: Ripple) {
  claim if (old @stack).has_room_for(:ripple(ripple)) { @stack.all_fit() }
  claim if (old self).is_short_division_at(:ripple(ripple)) { @is_short_division() }

  @resume(ripple.step(edit @memory, @arithmetic.radix))
}

fn Machine.unwrap(edit self, kept: Span, lowest: u64) {
  claim if (old @stack).has_room_for(:unwrap(kept, lowest)) { @stack.all_fit() }

  @resume(reduction.unwrap(@memory.banks, kept, lowest))
}

fn Machine.resume(edit self, ripple: Ripple?) {
  if ripple is some(rest) { @stack.schedule([:ripple(rest)]) }
}

// Cuts an answer's bank down to `answer`, and then drops its top zeros, one at a time.
fn Machine.trim(edit self, answer: Span) {
  claim if (old @stack).has_room_for(:trim(answer)) { @stack.all_fit() }
  claim if (old self).is_short_division_at(:trim(answer)) { @is_short_division() }

  ends_in_zero = @memory.banks.trim(answer)
  if ends_in_zero { @stack.schedule([:trim(answer.low(answer.size - 1))]) }
}
