// Fills a spectrum with a number's digits, and does its first sweep if that has radix 2.
//
// That goes by *columns*. A column is a row of the lower half and the same row of the upper half.
import ./butterfly
import ./digits
import ./line { Line }
import ./loops { Radix }
import ./piece { Piece, Remaining }
import ./roots
import ./sweep { Sweep, planes }
import ./transform { Rows }

const butterflies_length = planes * sweep.butterfly_length(2)
const column_length = 4 * digits.row_length + butterflies_length

// How many operations it takes for a spectrum of `rows` rows.
pub fn length(rows: Rows) -> Size {
  if transform.opens_by_halving(rows) {
    rows / 2 * column_length
  } else {
    2 * rows * digits.row_length
  }
}

pub fn run(edit lines: [Line], source: [u64], radix: Radix, piece: Piece) {
  if not transform.opens_by_halving(lines.size / planes) {
    digits.split(edit lines, source, radix, piece)
    return
  }

  cut = piece.cut(column_length)
  run_partly(edit lines, source, radix, piece.start, cut.head_end)
  run_columns(edit lines, source, radix, cut.first, cut.last)
  run_partly(edit lines, source, radix, cut.tail_start, piece.end)
}

fn run_partly(edit lines: [Line], source: [u64], radix: Radix, start: Size, end: Size) {
  if start >= end { return }
  rows = lines.size / planes
  for column in start / column_length..end.ceil_div(column_length) {
    var remaining = Remaining {
      start: start - column * column_length,
      end: end - column * column_length,
    }

    for quarter in 0..4 {
      part = remaining.next(digits.row_length) else continue
      digits.split(
        edit lines,
        source,
        radix,
        part.after((quarter * rows / 2 + column) * digits.row_length),
      )
    }

    part = remaining.next(butterflies_length) else continue
    Sweep.halving(rows).run(edit lines, part.after(column * butterflies_length))
  }
}

simd fn run_columns(edit lines: [Line], source: [u64], radix: Radix, first: Size, last: Size) {
  columns = lines.size / planes / 2
  root = roots.powers[0][3].spread(1)
  for column in first..last {
    var quarters = [[[0.0; 8]; 4]; 4]
    for quarter in 0..4 {
      group = quarter * columns + column
      if group <= source.size / line.lanes {
        quarters[quarter] = digits.of_group(source, radix, group)
      }
    }

    var lower = [line.zero; 4], upper = [line.zero; 4]
    for plane in 0..planes {
      a = Line { re: quarters[0][plane], im: quarters[2][plane] }
      b = Line { re: quarters[1][plane], im: quarters[3][plane] }
      (lower[plane], upper[plane]) = butterfly.mix(a, b.times(root))
    }

    store(edit lines, column, lower)
    store(edit lines, columns + column, upper)
  }
}

inline fn store(edit lines: [Line], row: Size, values: [Line; 4]) {
  edit part = lines[row * planes..row * planes + planes]
  for plane in 0..planes { part[plane] = values[plane] }
}
