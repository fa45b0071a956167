// The states that the simplest kinds of work go through, each of which is right so far.
part of machine

// A product that's left to schoolbook multiplication whole.
pub spec fn Machine.is_short_product(self) -> Bool {
  (banks, tasks) = (@memory.banks, @stack.waiting())
  (a, b) = (banks.all_of(:first_operand), banks.all_of(:second_operand))
  if banks.all_of(:answer).size != a.size + b.size { return false }
  if tasks.size == 0 { return value(banks.all_of(:answer)) == value(a) * value(b) }
  tasks.size == 1 and tasks[0] is :run(pass) and is_multiplying(banks, pass, @cursor, @carry)
}

spec fn is_multiplying(banks: Banks, pass: Pass, done: Size, carry: u64) -> Bool {
  :schoolbook(to, a, b) = pass else return false
  banks.is_all_of(to, :answer)
    and banks.is_operand(a)
    and banks.is_operand(b)
    and a.bank != b.bank
    and done < pairs(banks)
    and has_multiplied(
      banks.all_of(:answer),
      banks.all_of(a.bank),
      banks.all_of(b.bank),
      done,
      carry,
    )
}

spec fn pairs(banks: Banks) -> Int {
  banks.all_of(:first_operand).size * banks.all_of(:second_operand).size
}

// How many operations a short product still takes.
pub spec fn Machine.pairs_left(self) -> Int {
  claim if @is_short_product() { (result > 0) == not @stack.is_empty() }

  if @stack.is_empty() { 0 } else { pairs(@memory.banks) - @cursor }
}

// A division by one word. Its remainder is the pass's carry, then a ripple, and then an answer that
// may need trimming.
pub spec fn Machine.is_short_division(self) -> Bool { @is_short_division_by(@stack.waiting()) }

// The same, once `task` has been taken off the stack to be done.
spec fn Machine.is_short_division_at(self, task: Task) -> Bool {
  @is_short_division_by(@stack.waiting() + [task])
}

spec fn Machine.is_short_division_by(self, tasks: [Task]) -> Bool {
  banks = @memory.banks
  (dividend, divisor) = (banks.all_of(:first_operand), banks.all_of(:second_operand))
  remainder = banks.all_of(:remainder)
  if @arithmetic.radix is not :binary or divisor.size != 1 or remainder.size > 1 { return false }
  rest = value(dividend) - value(banks.all_of(:answer)) * divisor[0]
  is_settled = rest == (remainder.first() else 0) and rest < divisor[0]
  if tasks.size == 0 { return is_settled }
  :trim(kept) = tasks[0] else return false
  if kept.bank is not :remainder or kept.at != 0 or kept.size > remainder.size { return false }
  if tasks.size == 1 { return is_settled and (kept.size == 1 or rest == 0) }
  tasks.size == 2 and kept.size == 1 and remainder[0] == 0 and match tasks[1] {
    :ripple(ripple) =>
      ripple.number == kept and ripple.sign is :plus and ripple.amount == rest and rest < divisor[0]
    :run(pass) => is_dividing(banks, pass, @cursor, @carry)
    else => false
  }
}

spec fn is_dividing(banks: Banks, pass: Pass, done: Size, carry: u64) -> Bool {
  opaque

  :divide_by_word(to, source, by) = pass else return false
  banks.is_all_of(to, :answer)
    and banks.is_all_of(source, :first_operand)
    and banks.all_of(:second_operand) == [by]
    and has_divided(banks.all_of(:answer), banks.all_of(:first_operand), by, done, carry)
}

// A job that has checked its text rightly so far. It does nothing else until it has seen the whole
// text, and nothing at all after a mistake.
pub spec fn Machine.is_checking(self) -> Bool {
  (text, checker) = (@memory.banks.operands.bytes(), @memory.checker)
  checker.has_checked(text)
    and if checker.is_done(text.size) {
      checker.mistake() is none or @stack.is_empty()
    } else {
      @stack.waiting() == [Task.check_text(text.size)]
    }
}

// Since `before`, all of `spent` has gone to checking, unless there's no more to check.
pub spec fn Machine.has_checked_since(self, before: Machine, spent: Int) -> Bool {
  (length, checker) = (@memory.banks.operands.bytes().size, @memory.checker)
  @is_checking()
    and (checker.is_done(length) or checker.position == before.memory.checker.position + spent)
    and (checker.is_done(length) or not before.memory.checker.is_done(length))
}
