// A number in a job's scratch memory: `size` words from index `at` on, with the lowest first. It
// may have zeros at the top. Spans are positions and not borrows, so a paused job is plain data.
pub data Span { at: Size, size: Size }

pub const empty = Span { at: 0, size: 0 }

pub fn Span.end(self) -> Int { @at + @size }

// The lowest `count` words.
pub fn Span.low(self, count: Int) -> Span {
  require 0 <= count <= @size

  Span { at: @at, size: count }
}

// All but the lowest `count` words.
pub fn Span.above(self, count: Int) -> Span {
  require 0 <= count <= @size

  Span { at: @at + count, size: @size - count }
}

// The highest `count` words.
pub fn Span.high(self, count: Int) -> Span { @above(@size - count) }

// The `size` words that come right after this span.
pub fn Span.next(self, size: Size) -> Span { Span { at: @end(), size } }
