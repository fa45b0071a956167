// The lists of words that a job has. `answer` is for a product, a quotient or a number that's read.
// A job can only read its operands and the constant powers.
pub type Bank = scratch | answer | remainder | first_operand | second_operand | powers

// A number in a job's memory: `size` words of a bank from index `at` on, with the lowest first. It
// may have zeros at the top. Spans are positions and not borrows, so a paused job is plain data.
pub data Span { bank: Bank = :scratch, at: Size = 0, size: Size }

pub const empty = Span { size: 0 }

pub fn Span.end(self) -> Int { @at + @size }

// The lowest `count` words.
pub fn Span.low(self, count: Int) -> Span {
  require 0 <= count <= @size

  Span { ..self, size: count }
}

// All but the lowest `count` words.
pub fn Span.above(self, count: Int) -> Span {
  require 0 <= count <= @size

  Span { ..self, at: @at + count, size: @size - count }
}

// The highest `count` words.
pub fn Span.high(self, count: Size) -> Span { @above(@size - count) }

// The `size` words that come right after this span.
pub fn Span.next(self, size: Size) -> Span { Span { ..self, at: @end(), size } }
