// A piece is the part of a pass that one budget pays for.

// The operations `start..end` of a pass, and what the operations before them carried out.
pub data Piece { start: Size, end: Size, carry: u64 = 0 } where start < end

// A piece of a pass whose operations come in groups, which vector code can only do whole. That code
// does the groups `first..last`, and plain code does the operations before and after them, which
// are `start..head_end` and `tail_start..end`. Both leave the same numbers in memory.
pub data Cut { head_end: Size, first: Size, last: Size, tail_start: Size }

pub inline fn Piece.cut(self, group: Int) -> Cut {
  require group > 0

  (first, last) = (@start.ceil_div(group), @end / group)
  if first >= last {
    return Cut { head_end: @end, first: 0, last: 0, tail_start: @end }
  }

  Cut { head_end: first * group, first, last, tail_start: last * group }
}

// The same operations of a pass in which `count` more come first.
pub fn Piece.after(self, count: Size) -> Piece {
  Piece { ..self, start: @start + count, end: @end + count }
}

// A piece of a pass that has several stages, counted from the start of the next stage.
pub data Remaining { start: Int, end: Int }

// Moves past a stage of `length` operations, and returns the part of the piece that's in it.
pub inline fn Remaining.next(edit self, length: Size) -> Piece? {
  (start, end) = (max(@start, 0), min(@end, length))
  (@start, @end) = (@start - length, @end - length)
  if start < end { Piece { start, end } } else { none }
}
