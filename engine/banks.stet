// A job's words. It reads its operands where they are, and builds its answers where they'll stay.
import big { Integer }
import ./needs { Needs }
import ./powers
import ./span { Bank, Span }
import ./worth { signed }

pub type Operands =
  | pair(first: Frozen<Integer>, second: Frozen<Integer>)
  | single(Frozen<Integer>)
  | text(Frozen<Text>)

const zero = Integer.from_int(0)

// The numbers in the banks `:first_operand` and `:second_operand`. One that a job wasn't given is
// zero, which has no words.
pub inline fn Operands.first(self) -> read Integer {
  match self {
    :pair(number, _) | :single(number) => number.value
    :text(_) => zero
  }
}

pub inline fn Operands.second(self) -> read Integer {
  if self is :pair(_, number) { number.value } else { zero }
}

// All the words of the first operand, and of the second.
pub fn Operands.spans(self) -> (Span, Span) {
  (
    Span { bank: :first_operand, size: word_count(@first()) },
    Span { bank: :second_operand, size: word_count(@second()) },
  )
}

// A job that wasn't given a text has no bytes.
pub fn Operands.bytes(self) -> [u8] {
  if self is :text(text) { text.bytes } else { [] }
}

// `lists` has the banks that can be written, in Bank's order. Other modules ask for one by name.
pub type Banks { pub readonly operands: Operands, lists: [List<u64>; 3] }

pub fn Banks.new(take operands: Operands, needs: Needs) -> Banks {
  Banks {
    operands,
    lists: [
      List.filled(needs.cost.scratch_words, 0),
      List.filled(needs.answer_words, 0),
      List.filled(needs.remainder_words, 0),
    ],
  }
}

// How many words a number's magnitude has. Zero has none.
pub fn word_count(number: Integer) -> Size { number.magnitude.limbs.size }

pub fn Banks.all_of(self, bank: Bank) -> [u64] {
  match bank {
    :first_operand => @operands.first().magnitude.limbs
    :second_operand => @operands.second().magnitude.limbs
    :powers => powers.all_words
    else => @lists[Int(bank)]
  }
}

pub spec fn Banks.is_all_of(self, number: Span, bank: Bank) -> Bool {
  number.bank == bank and number.at == 0 and number.size == @all_of(bank).size
}

pub spec fn Banks.is_operand(self, number: Span) -> Bool {
  @is_all_of(number, :first_operand) or @is_all_of(number, :second_operand)
}

pub fn Banks.words(self, number: Span) -> [u64] {
  claim result.size == number.size

  @all_of(number.bank)[number.at..number.end()]
}

// One word, which is all that a plan may ask for at a time.
pub fn Banks.word(self, number: Span, index: Int) -> u64 { @words(number)[index] }

// Part of the text that a job was given.
pub fn Banks.bytes(self, at: Size, count: Size) -> [u8] {
  claim result.size == count

  @operands.bytes()[at..at + count]
}

// Words to write, so they can't be an operand's.
pub fn Banks.place(self, number: Span) -> edit [u64] {
  @lists[Int(number.bank)][number.at..number.end()]
}

// Lets `work` edit `to` while it reads `source`, which mustn't overlap it.
pub inline fn Banks.lend<R: Owned>(
  edit self,
  to: Span,
  source: Span,
  work: fn(edit [u64], [u64]) -> R,
) -> R {
  @lend_with_two(to, source, span.empty, (target, words, _) => work(edit target, words))
}

pub inline fn Banks.lend_with_two<R: Owned>(
  edit self,
  to: Span,
  a: Span,
  b: Span,
  work: fn(edit [u64], [u64], [u64]) -> R,
) -> R {
  var list = @lists[Int(to.bank)].take()
  answer = list.edit_split(to.at, (below, rest) => {
    rest.edit_split(to.size, (target, above) => {
      work(edit target, @beside(a, to, below, above), @beside(b, to, below, above))
    })
  })

  swap(edit list, edit @lists[Int(to.bank)])
  answer
}

// Lets `work` edit two numbers in different banks while it reads `operand`, in the second operand.
pub inline fn Banks.lend_two<R: Owned>(
  edit self,
  a: Span,
  b: Span,
  operand: Span,
  work: fn(edit [u64], edit [u64], [u64]) -> R,
) -> R {
  words = @operands.second().magnitude.limbs[operand.at..operand.end()]
  @lists.edit_two(Int(a.bank), Int(b.bank), (first, second) => {
    work(edit first[a.at..a.end()], edit second[b.at..b.end()], words)
  })
}

// Lets `work` edit `to` while it reads the first `count` bytes of the text.
pub inline fn Banks.lend_with_text<R: Owned>(
  edit self,
  to: Span,
  count: Size,
  work: fn(edit [u64], [u8]) -> R,
) -> R {
  var list = @lists[Int(to.bank)].take()
  answer = work(edit list[to.at..to.end()], @bytes(0, count))
  swap(edit list, edit @lists[Int(to.bank)])
  answer
}

// Finds a number while `lent` is lent, and the rest of its bank is `below` and `above`.
inline fn Banks.beside(self, number: Span, lent: Span, below: [u64], above: [u64]) -> [u64] {
  if number.size == 0 { return below[..0] }
  if number.bank != lent.bank { return @words(number) }
  if number.at < lent.at { return below[number.at..number.end()] }
  above[number.at - lent.end()..number.end() - lent.end()]
}

// Cuts an answer's bank down to `answer`, and returns whether its top word is zero.
pub fn Banks.trim(edit self, answer: Span) -> Bool {
  edit words = @lists[Int(answer.bank)]
  words.truncate(answer.size)
  words.last() == 0
}

// Moves an answer out in constant time. It may have one zero word on top.
pub fn Banks.take_integer(edit self, bank: Bank, is_negative: Bool) -> Integer {
  claim identical(@operands, old @operands)
  claim every other: Bank { other == bank or @all_of(other) == (old self).all_of(other) }
  claim result.value() == signed(is_negative, (old self).all_of(bank))

  var limbs = @lists[Int(bank)].take()
  if limbs.last() == 0 { limbs.pop() }
  proof worth.is_limbs_value(limbs)
  Integer.from_sign_and_magnitude(is_negative, big.Nat { limbs })
}
