// Multiplies polynomials by Fourier transforms in floating point.
//
// A *spectrum* of r rows holds a polynomial in t, modulo t^(64 r) + 1. Its *cycle* is 16 r words of
// four coefficients each. Those of the first half are the real parts of the rows, and those of the
// second half are the imaginary parts, which makes it a complex polynomial modulo t^(32 r) - i. A
// transform reduces that by the factors in roots.stet's tree, down to t^4 - r.
import ./butterfly { reversed }
import ./line { Line, lanes }
import ./piece { Piece, Remaining }
import ./roots { Node }
import ./sweep { Sweep, SweepRadix, planes }

pub const smallest_cycle = 128
pub const largest_cycle = 8 * roots.nodes

// These are always powers of two.
pub type Cycle = Int where smallest_cycle <= it <= largest_cycle
pub type Rows = Int where 8 <= it <= largest_cycle / (2 * lanes)

// Its lines start at index `at`. Part of a spectrum is one too, at a later node.
pub data Spectrum { at: Size, rows: Rows, node: Node = 1 }

// The first lines are a workbench for `multiply_steps`, and are zero between its rows.
pub const workbench_lines = planes

pub fn lines_for(cycle: Size) -> Size { cycle / planes }

pub fn Spectrum.new(at: Size, cycle: Cycle) -> Spectrum {
  Spectrum { at, rows: cycle / (2 * lanes) }
}

pub fn Spectrum.cycle(self) -> Cycle { 2 * lanes * @rows }

pub fn Spectrum.end(self) -> Size { @at + planes * @rows }

// Up to this many rows fit in the fastest cache, so they go through all their sweeps together.
const cached_rows = 64

// The radix of the first sweep. All the later ones have 8.
inline fn first_radix(rows: Size) -> SweepRadix { 2 << ((rows.trailing_zeros() + 2) % 3) }

fn Spectrum.child(self, index: Size, radix: SweepRadix) -> Spectrum {
  require index < radix

  rows = @rows >> radix.trailing_zeros()
  Spectrum { at: @at + planes * rows * index, rows, node: @node * radix + index }
}

// A sweep of radix 2 does so little with each line that it's not worth a pass over memory. It can
// only come first, so opening.stet does it as it fills the lines.
pub inline fn opens_by_halving(rows: Size) -> Bool { first_radix(rows) == 2 }

inline fn sweep_length(rows: Rows, radix: SweepRadix) -> Size {
  ((planes * rows) >> radix.trailing_zeros()) * sweep.butterfly_length(radix)
}

inline fn crossing_length(rows: Rows) -> Size { planes * rows / 8 * sweep.crossing_length }

// How many operations `forward` takes.
pub fn forward_length(rows: Rows) -> Size {
  inverse_length(rows) - (if opens_by_halving(rows) { sweep_length(rows, 2) } else { 0 })
}

fn inverse_length(rows: Rows) -> Size {
  later_sweeps = (rows.trailing_zeros() - 1) / 3
  sweep_length(rows, first_radix(rows))
    + later_sweeps * sweep_length(rows, 8)
    + crossing_length(rows)
}

// How many operations `convolve` takes.
pub fn convolve_length(rows: Rows) -> Size {
  forward_length(rows) + rows * row_length + inverse_length(rows)
}

// Transforms `x` in place, once it has been opened.
pub fn forward(edit lines: [Line], x: Spectrum, piece: Piece) {
  var remaining = Remaining { start: piece.start, end: piece.end }
  run(edit lines, x, none, edit remaining)
}

// Multiplies `x` by the polynomial whose transform is `factor`, or by itself if that's empty. It
// leaves the coefficients `8 * x.rows` times as large as they should be.
pub fn convolve(edit lines: [Line], x: Spectrum, factor: [Line], piece: Piece) {
  var remaining = Remaining { start: piece.start, end: piece.end }
  run(edit lines, x, factor, edit remaining)
}

// Transforms `x`. If there's a factor, multiplies by that and transforms back.
// allow(deep-input): The largest spectrum is only two sweeps from the cached ones.
fn run(edit lines: [Line], x: Spectrum, factor: [Line]?, edit remaining: Remaining) {
  decreases x.rows

  if x.rows <= cached_rows {
    run_cached(edit lines, x, factor, edit remaining)
    return
  }

  radix = first_radix(x.rows)
  if not opens_by_halving(x.rows) {
    run_sweep(edit lines, x, x.rows, radix, false, edit remaining)
  }

  child_rows = x.child(0, radix).rows
  length = if factor is none { forward_length(child_rows) } else { convolve_length(child_rows) }

  for index in 0..radix {
    piece = remaining.next(length) else continue
    var inner = Remaining { start: piece.start, end: piece.end }
    child = x.child(index, radix)
    part: [Line]? = if factor is some(all) and not all.is_empty() {
      all[child.at - x.at..child.end() - x.at]
    } else {
      factor
    }

    run(edit lines, child, part, edit inner)
  }

  if factor is not none {
    run_sweep(edit lines, x, x.rows, radix, true, edit remaining)
  }
}

fn run_cached(edit lines: [Line], x: Spectrum, factor: [Line]?, edit remaining: Remaining) {
  radix = first_radix(x.rows)
  if not opens_by_halving(x.rows) {
    run_sweep(edit lines, x, x.rows, radix, false, edit remaining)
  }

  if x.rows > 8 { run_sweep(edit lines, x, 8, 8, false, edit remaining) }
  run_crossing(edit lines, x, false, edit remaining)
  other = factor else return
  if remaining.next(x.rows * row_length) is some(piece) { multiply(edit lines, x, other, piece) }
  run_crossing(edit lines, x, true, edit remaining)
  if x.rows > 8 { run_sweep(edit lines, x, 8, 8, true, edit remaining) }
  run_sweep(edit lines, x, x.rows, radix, true, edit remaining)
}

// Sweeps over those nodes of `x` that have `node_rows` rows.
inline fn run_sweep(
  edit lines: [Line],
  x: Spectrum,
  node_rows: Rows,
  radix: SweepRadix,
  is_inverse: Bool,
  edit remaining: Remaining,
) {
  piece = remaining.next(sweep_length(x.rows, radix)) else return
  stride_bits = (planes * node_rows).trailing_zeros() - radix.trailing_zeros()
  node = x.node * (x.rows >> node_rows.trailing_zeros())
  Sweep { radix, stride_bits, node, is_inverse }.run(edit lines[x.at..x.end()], piece)
}

inline fn run_crossing(
  edit lines: [Line],
  x: Spectrum,
  is_inverse: Bool,
  edit remaining: Remaining,
) {
  piece = remaining.next(crossing_length(x.rows)) else return
  sweep.cross(edit lines[x.at..x.end()], x.node * x.rows, is_inverse, piece)
}

// In each lane, a row of a transform is a polynomial modulo t^4 - r. Multiplying two takes five
// steps for each coefficient, and two more to move it from the workbench.
const row_length = lanes * planes * 7

fn multiply(edit lines: [Line], x: Spectrum, factor: [Line], piece: Piece) {
  cut = piece.cut(row_length)
  if piece.start < cut.head_end {
    multiply_steps(edit lines, x, factor, piece.start, cut.head_end)
  }

  multiply_rows(edit lines, x, factor, cut.first, cut.last)
  if cut.tail_start < piece.end {
    multiply_steps(edit lines, x, factor, cut.tail_start, piece.end)
  }
}

// The r of each lane of a row.
inline fn row_root(x: Spectrum, row: Size) -> Line {
  root = roots.powers[(x.node * x.rows + row) / lanes][0]
  Line { re: root.re, im: root.im }.times(roots.eighths.spread(reversed[row % 8]))
}

inline fn factor_row(lines: [Line], x: Spectrum, factor: [Line], row: Size) -> [Line] {
  all = if factor.is_empty() { lines[x.at..] } else { factor }
  all[planes * row..planes * row + planes]
}

simd fn multiply_rows(edit lines: [Line], x: Spectrum, factor: [Line], first: Size, last: Size) {
  for row in first..last {
    at = x.at + planes * row
    root = row_root(x, row)
    var a = [line.zero; 4], b = [line.zero; 4]
    other = factor_row(lines, x, factor, row)
    for j in 0..planes { b[j] = other[j] }
    edit part = lines[at..at + planes]
    for j in 0..planes { a[j] = part[j] }
    for k in 0..planes {
      var total = line.zero
      for j in 0..planes {
        if j > k { total = total.plus_times(a[j], b[(k + planes - j) % planes]) }
      }

      if k < planes - 1 { total = total.times(root) }
      for j in 0..planes {
        if j <= k { total = total.plus_times(a[j], b[(k + planes - j) % planes]) }
      }

      part[k] = total
    }
  }
}

simd fn multiply_steps(edit lines: [Line], x: Spectrum, factor: [Line], start: Size, end: Size) {
  steps = row_length / lanes
  line.each_step(start, end, (step, first, last) => {
    (row, own_step) = (step / steps, step % steps)
    at = x.at + planes * row
    if own_step < 5 * planes {
      // The terms that wrap around come first, and then their sum is multiplied by r.
      (k, term) = (own_step / 5, own_step % 5)
      wrapped = planes - 1 - k
      total = if term == wrapped {
        lines[k].times(row_root(x, row))
      } else {
        j = if term < wrapped { k + 1 + term } else { term - wrapped - 1 }
        lines[k].plus_times(
          lines[at + j],
          factor_row(lines, x, factor, row)[(k + planes - j) % planes],
        )
      }

      lines[k].set_lanes(total, first, last)
    } else {
      k = own_step % planes
      total = lines[k]
      if own_step < 6 * planes {
        line.set_lanes(edit lines[at + k].re, total.re, first, last)
        line.set_lanes(edit lines[k].re, line.zero.re, first, last)
      } else {
        line.set_lanes(edit lines[at + k].im, total.im, first, last)
        line.set_lanes(edit lines[k].im, line.zero.im, first, last)
      }
    }
  })
}
