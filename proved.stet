// This file is only here for its proofs, and the package's users can't import it. Each function
// cuts some work wherever `budgets` says, and claims a result that doesn't depend on them.
import big { Division, Integer }
import ./pausable { Job, Operand, Reading }
import ./engine/banks { word_count }
import ./engine/division
import ./engine/form { begins_a_number, digits_of, is_first_mistake, is_number }
import ./engine/grouping { Grouping, digits_so_far, has_separated, is_usable, separate, separators }
import ./engine/loops { Adder, Radix, Sign, has_divided, has_multiplied }
import ./engine/multiplication
import ./engine/packing { converting, has_packed }
import ./engine/piece { Piece }
import ./engine/syntax
import ./engine/worth { are_words, value, value_in, weight, weight_in }

// The piece of a pass that comes after `done` operations. If no budget is left, it's all the rest.
fn next_piece(budgets: [Size], turn: Int, done: Size, length: Size, carry: u64) -> Piece {
  require done < length
  claim result.start == done < result.end <= length and result.carry == carry

  budget = budgets.get(turn) else length
  Piece { start: done, end: (done + budget).clamp(done + 1, length), carry }
}

pub fn assign_in_pieces(edit to: [u64], source: [u64], budgets: [Size]) {
  claim every i in 0..to.size { to[i] == (source.get(i) else 0) }

  var done: Size = 0, turn = 0
  while done < to.size {
    piece = next_piece(budgets, turn, done, to.size, 0)
    loops.assign(edit to, source, piece)
    (done, turn) = (piece.end, turn + 1)
  }
}

pub fn move_up_in_pieces(edit number: [u64], by: Size, budgets: [Size]) {
  require by <= number.size
  claim every i in 0..number.size {
    number[i] == (old number)[if i < by { i } else { i - by }]
  }

  var done: Size = 0, turn = 0
  while done < number.size - by {
    invariant every i in 0..number.size {
      number[i] == (old number)[if i < number.size - done { i } else { i - by }]
    }

    piece = next_piece(budgets, turn, done, number.size - by, 0)
    loops.move_up(edit number, by, piece)
    (done, turn) = (piece.end, turn + 1)
  }
}

// Returns what's carried or borrowed past the top of `amount`.
pub fn add_in_pieces(
  edit to: [u64],
  amount: [u64],
  radix: Radix,
  sign: Sign,
  budgets: [Size],
) -> u64 {
  require amount.size <= to.size
  spec change = value_in(radix, amount) - weight_in(radix, amount.size) * result
  claim if are_words(radix, old to) and are_words(radix, amount) {
    are_words(radix, to)
      and result <= 1
      and value_in(radix, to)
        == value_in(radix, old to) + if sign is :plus { change } else { -change }
  }

  adder = Adder(radix, sign)
  var done: Size = 0, turn = 0, carry: u64 = 0
  while done < amount.size {
    invariant if adder.takes(old to, amount, 0) {
      adder.takes(to, amount, carry)
        and adder.before_adding(to, amount, done, carry) == value_in(radix, old to)
    }

    piece = next_piece(budgets, turn, done, amount.size, carry)
    (done, turn, carry) = (piece.end, turn + 1, loops.add(edit to, amount, adder, piece))
  }

  carry
}

pub fn subtract_multiple_in_pieces(edit to: [u64], a: [u64], factor: u64, budgets: [Size]) {
  require to.size == a.size + 1
  spec difference = value(old to) - value(a) * factor
  claim value(to) == difference or value(to) == difference + weight(to.size)

  var done: Size = 0, turn = 0, borrow: u64 = 0
  while done < to.size {
    invariant if done < to.size {
      loops.before_subtracting(to, a, factor, done, borrow) == value(old to)
    } else {
      value(to) == difference or value(to) == difference + weight(to.size)
    }

    piece = next_piece(budgets, turn, done, to.size, borrow)
    (done, turn, borrow) = (piece.end, turn + 1, loops.subtract_multiple(edit to, a, factor, piece))
  }
}

pub fn multiply_in_pieces(edit to: [u64], a: [u64], b: [u64], budgets: [Size]) {
  require a.size > 0, b.size > 0, to.size == a.size + b.size
  claim value(to) == value(a) * value(b)

  length: Size = a.size * b.size
  var done: Size = 0, turn = 0, carry: u64 = 0
  while done < length {
    invariant done <= length and has_multiplied(to, a, b, done, carry)

    piece = next_piece(budgets, turn, done, length, carry)
    (done, turn, carry) = (piece.end, turn + 1, loops.multiply(edit to, a, b, piece))
  }
}

// Returns the remainder.
pub fn divide_by_word_in_pieces(
  edit to: [u64],
  dividend: [u64],
  divisor: u64,
  budgets: [Size],
) -> u64 {
  require to.size == dividend.size, divisor > 0
  claim value(to) * divisor + result == value(dividend) and result < divisor

  var done: Size = 0, turn = 0, remainder: u64 = 0
  while done < to.size {
    invariant has_divided(to, dividend, divisor, done, remainder)

    piece = next_piece(budgets, turn, done, to.size, remainder)
    remainder = loops.divide_by_word(edit to, dividend, divisor, piece)
    (done, turn) = (piece.end, turn + 1)
  }

  remainder
}

// The two passes that turn a text's digits into a binary chunk.
pub fn read_digits_in_pieces(text: [u8], budgets: [Size]) -> List<u64> {
  claim value(result) == value_of_digits(digits_of(text), 10)

  var words = List.filled(text.size.ceil_div(19), u64(0))
  var done: Size = 0, turn = 0, count: u64 = 0
  while done < text.size {
    invariant has_packed(words, text, done, count)

    piece = next_piece(budgets, turn, done, text.size, count)
    (done, turn, count) = (piece.end, turn + 1, packing.pack(edit words, text, piece))
  }

  length = packing.length(words.size)
  proof packing.converting_ends(words, length)
  done = 0
  while done < length {
    invariant done <= length and converting(words, 1, done) == value_of_digits(digits_of(text), 10)

    piece = next_piece(budgets, turn, done, length, 0)
    packing.to_binary(edit words, piece)
    (done, turn) = (piece.end, turn + 1)
  }

  proof packing.converting_ends(words, length)
  words
}

// The pass that sets a number's digits in groups. They start at the end of their room, as printing
// leaves them.
pub fn separate_in_pieces(digits: [Ascii], grouping: Grouping, budgets: [Size]) -> List<Ascii> {
  require digits.size > 0, digits.all(byte => byte.is_digit()), is_usable(grouping)
  spec mark = if grouping.separator is :comma { ',' } else { ' ' }
  claim result.filter(byte => byte != mark) == digits

  // Counting from the end, a separator follows each full group, and the first group isn't empty.
  claim every i in 0..result.size {
    (result[i] == mark) == ((result.size - i) % (grouping.size + 1) == 0)
  }

  claim result[0] != mark

  // No grouping that's allowed makes a text that reading would find a mistake in.
  claim if digits[0] != '0' { is_number(result) }

  var text = List.filled(separators(digits.size, grouping), Ascii(0))
  text.extend(digits)
  var done: Size = 0, turn = 0
  while done < text.size {
    invariant done <= text.size and has_separated(text, grouping, done)
    invariant digits_so_far(text, grouping, done) == digits

    piece = next_piece(budgets, turn, done, text.size, 0)
    separate(edit text, grouping, piece)
    (done, turn) = (piece.end, turn + 1)
  }

  text
}

// A whole job, from its start to its answer, where one factor has at most 8 words.
pub fn short_product_in_slices(
  a: Operand,
  b: Operand,
  allowance: Int,
  budgets: [Size],
) -> Integer? {
  require 0 < min(word_count(a.value), word_count(b.value)) <= 8
  spec pairs = word_count(a.value) * word_count(b.value)
  claim if succeeds { (result is not none) == (budgets.sum() >= pairs) }
  claim if succeeds and result is some(product) {
    product.value() == a.value.value() * b.value.value()
  }

  var job = pausable.multiply(a, b, allowance)

  // These steps keep the search short.
  prove job.machine_on(a, b) is not none
  spec first = job.machine_on(a, b) else never
  prove first.is_short_product() and first.pairs_left() == pairs
  for turn, budget in budgets {
    invariant job.machine_on(a, b) is some(machine)
      and machine.is_short_product()
      and machine.pairs_left() == max(pairs - budgets[..turn].sum(), 0)

    job.advance(budget)
  }

  short_product_answer(job, a, b)
}

// This is apart from the job's start, which would make the search for its proof too long.
fn short_product_answer(take job: Job<Integer>, a: Operand, b: Operand) -> Integer? {
  proved require job.machine_on(a, b) is some(machine) and machine.is_short_product()
  proved require collects_product(job)
  claim (result is not none)
    == ((old job).machine_on(a, b) is some(machine) and machine.pairs_left() == 0)
  claim if result is some(product) { product.value() == a.value.value() * b.value.value() }

  product = try job.take_answer()
  proof worth.is_limbs_value(a.magnitude.limbs)
  product
}

fn collects_product(job: Job<Integer>) -> Bool { job.collect == multiplication.collect }

// The same for a divisor of one word.
pub fn short_division_in_slices(
  a: Operand,
  b: Operand,
  allowance: Int,
  budgets: [Size],
) -> Division? {
  require word_count(a.value) > 0, word_count(b.value) == 1
  claim if succeeds and result is some(answer) {
    is_division(answer, a.value.value(), b.value.value())
  }

  var job = pausable.divide(a, b, allowance)

  // These steps keep the search short.
  prove job.machine_on(a, b) is not none
  spec first = job.machine_on(a, b) else never
  prove first.stack.waiting().size == 2 and first.memory.banks.all_of(:remainder) == [0]
  prove first.is_short_division()
  for budget in budgets {
    invariant job.machine_on(a, b) is some(machine) and machine.is_short_division()

    job.advance(budget)
  }

  short_division_answer(job, a, b)
}

// This is apart from the job's start, which would make the search for its proof too long.
fn short_division_answer(take job: Job<Division>, a: Operand, b: Operand) -> Division? {
  proved require job.machine_on(a, b) is some(machine) and machine.is_short_division()
  proved require collects_division(job)
  claim if result is some(answer) { is_division(answer, a.value.value(), b.value.value()) }

  spec last = (job.machine_on(a, b) else never).memory.banks
  spec (quotient, remainder) = (last.all_of(:answer), last.all_of(:remainder))
  answer = try job.take_answer()
  proof worth.is_limbs_value(a.magnitude.limbs)
  prove value(remainder) == (remainder.first() else 0)
    and b.magnitude.value() == b.magnitude.limbs[0]

  // The banks hold the division of the magnitudes, and taking the answer only adds the signs.
  prove value(quotient) * b.magnitude.value() + value(remainder) == a.magnitude.value()
    and value(remainder) < b.magnitude.value()
  answer
}

fn collects_division(job: Job<Division>) -> Bool { job.collect == division.collect }

spec fn is_division(answer: Division, dividend: Int, divisor: Int) -> Bool {
  remainder = answer.remainder.value()
  answer.quotient.value() * divisor + remainder == dividend
    and max(remainder, -remainder) < max(divisor, -divisor)
    and (remainder == 0 or (remainder < 0) == (dividend < 0))
}

// A whole reading job, on any text.
pub fn mistakes_in_slices(text: Frozen<Text>, allowance: Int, budgets: [Size]) -> Reading? {
  spec bytes = text.bytes
  claim if succeeds and result is some(:mistake(position)) { is_first_mistake(bytes, position) }
  claim if succeeds and result is some(:number(_)) { is_number(bytes) }

  // A mistake is reported as soon as there's been an operation for each byte up to it.
  claim if succeeds and result is none and not is_number(bytes) {
    budgets.sum() < bytes.size and begins_a_number(bytes[..budgets.sum()])
  }

  var job = pausable.from_decimal(text, allowance)
  for turn, budget in budgets {
    invariant job.machine_on_text(text) is some(machine)
      and machine.is_checking()
      and (machine.memory.checker.is_done(bytes.size)
        or machine.memory.checker.position == budgets[..turn].sum())

    job.advance(budget)
  }

  spec checker = (job.machine_on_text(text) else never).memory.checker
  proof syntax.verdict_is_right(checker, bytes)
  answer = try job.take_answer()
  prove if answer is :mistake(position) {
    checker.mistake() == position
  } else {
    checker.mistake() is none
  }

  answer
}
