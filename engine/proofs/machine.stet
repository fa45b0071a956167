// The states that the two simplest kinds of job go through, each of which is right so far.
part of machine

// A product that's left to schoolbook multiplication whole.
pub spec fn Machine.is_short_product(self) -> Bool {
  banks = @memory.banks
  (a, b, product) = (banks.all_of(:first_operand), banks.all_of(:second_operand), banks.lists[1])
  if product.size != a.size + b.size { return false }
  if @stack.is_empty() { return value(product) == value(a) * value(b) }
  @stack.waiting().size == 1
    and @pairs_left() > 0
    and @stack.waiting()[0] is :run(:schoolbook(to, long, short))
    and banks.is_all_of(to, :first_answer)
    and ((banks.is_all_of(long, :first_operand)
        and banks.is_all_of(short, :second_operand)
        and has_multiplied(product, a, b, @cursor, @carry))
      or (banks.is_all_of(long, :second_operand)
        and banks.is_all_of(short, :first_operand)
        and has_multiplied(product, b, a, @cursor, @carry)))
}

// How many operations a short product still takes.
pub spec fn Machine.pairs_left(self) -> Int {
  banks = @memory.banks
  if @stack.is_empty() { return 0 }
  banks.all_of(:first_operand).size * banks.all_of(:second_operand).size - @cursor
}

// A division by one word. Its remainder is the pass's carry, then a ripple, and then an answer that
// may need trimming.
pub spec fn Machine.is_short_division(self) -> Bool {
  banks = @memory.banks
  (dividend, divisor) = (banks.all_of(:first_operand), banks.all_of(:second_operand))
  (quotient, remainder, tasks) = (banks.lists[1], banks.lists[2], @stack.waiting())
  if @arithmetic.radix is not :binary
      or divisor.size != 1
      or remainder.size > 1
      or quotient.size != dividend.size {
    return false
  }

  rest = value(dividend) - value(quotient) * divisor[0]
  is_settled = rest == (remainder.first() else 0) and rest < divisor[0]
  if tasks.size == 0 { return is_settled }
  :trim(kept) = tasks[0] else return false
  if kept.bank is not :second_answer or kept.at != 0 or kept.size > remainder.size { return false }
  if tasks.size == 1 { return is_settled and (kept.size == 1 or rest == 0) }
  tasks.size == 2 and kept.size == 1 and remainder[0] == 0 and match tasks[1] {
    :ripple(ripple) =>
      ripple.number == kept and ripple.sign is :plus and ripple.amount == rest and rest < divisor[0]
    :run(:divide_by_word(to, source, by)) => banks.is_all_of(to, :first_answer)
      and banks.is_all_of(source, :first_operand)
      and by == divisor[0]
      and has_divided(quotient, dividend, by, @cursor, @carry)
    else => false
  }
}
