// A sweep is one stage of a transform. It splits each of some nodes of the tree in roots.stet into
// 2, 4 or 8 by multiplying its lines by powers of its root and running butterflies over them. An
// inverse sweep undoes that, but leaves the numbers 2, 4 or 8 times as large.
import ./butterfly { reversed }
import ./line { Lanes, Line, lanes }
import ./piece { Piece }
import ./roots { Node }

// Four transforms are interleaved, one for each digit of a word. A *row* is one line of each.
pub const planes = 4

pub type SweepRadix = Int where 2 <= it <= 8
type StrideBits = Int where 0 <= it < 32

// `radix` lines that are `2^stride_bits` apart make a butterfly. The first node is `node`.
pub data Sweep { radix: SweepRadix, stride_bits: StrideBits, node: Node, is_inverse: Bool }

// The first sweep of a transform of `rows` rows, if its radix is 2.
pub fn Sweep.halving(rows: Size) -> Sweep {
  Sweep { radix: 2, stride_bits: (planes * rows / 2).trailing_zeros(), node: 1, is_inverse: false }
}

// How many operations one butterfly takes, with its roots.
pub inline fn butterfly_length(radix: SweepRadix) -> Size {
  lanes * (radix - 1 + butterfly.step_count(radix))
}

// Takes `butterfly_length` operations for every `radix` lines.
pub fn Sweep.run(self, edit lines: [Line], piece: Piece) {
  match @radix {
    8 => @run_with<8>(edit lines, piece)
    4 => @run_with<4>(edit lines, piece)
    else => @run_with<2>(edit lines, piece)
  }
}

inline fn Sweep.run_with<n>(self, edit lines: [Line], piece: Piece) {
  cut = piece.cut(butterfly_length(n))
  if piece.start < cut.head_end { @run_steps<n>(edit lines, piece.start, cut.head_end) }
  if @is_inverse {
    inverse<n>(edit lines, @stride_bits, @node, cut.first, cut.last)
  } else {
    forward<n>(edit lines, @stride_bits, @node, cut.first, cut.last)
  }

  if cut.tail_start < piece.end { @run_steps<n>(edit lines, cut.tail_start, piece.end) }
}

// The powers of a node's root that a butterfly of `n` lines needs, in every lane.
inline fn spread_roots<n>(node: Size) -> [Line; 8] {
  powers = roots.powers[node / lanes]
  var spread = [line.zero; 8]
  for j in 1..n { spread[j] = powers[j * (8 / n) - 1].spread(node % lanes) }
  spread
}

simd fn forward<n>(
  edit lines: [Line],
  stride_bits: StrideBits,
  node: Node,
  first: Size,
  last: Size,
) {
  stride = 1 << stride_bits
  for block in first >> stride_bits..(last + stride - 1) >> stride_bits {
    powers = spread_roots<n>(node + block)
    edit part = lines[block * stride * n..(block + 1) * stride * n]
    for i in max(first - block * stride, 0)..min(last - block * stride, stride) {
      var x = [line.zero; 8]
      x[0] = part[i]
      for j in 1..n { x[j] = part[i + j * stride].times(powers[j]) }
      butterfly.transform<n>(edit x)
      for j in 0..n { part[i + j * stride] = x[j] }
    }
  }
}

simd fn inverse<n>(
  edit lines: [Line],
  stride_bits: StrideBits,
  node: Node,
  first: Size,
  last: Size,
) {
  stride = 1 << stride_bits
  for block in first >> stride_bits..(last + stride - 1) >> stride_bits {
    powers = spread_roots<n>(node + block)
    edit part = lines[block * stride * n..(block + 1) * stride * n]
    for i in max(first - block * stride, 0)..min(last - block * stride, stride) {
      var x = [line.zero; 8]
      for j in 0..n { x[reversed[j * (8 / n)]] = part[i + j * stride].mirrored() }
      butterfly.transform<n>(edit x)
      part[i] = x[0].mirrored()
      for j in 1..n {
        part[i + j * stride] = x[reversed[j * (8 / n)]].times(powers[j]).mirrored()
      }
    }
  }
}

simd fn Sweep.run_steps<n>(self, edit lines: [Line], start: Size, end: Size) {
  steps = butterfly_length(n) / lanes
  stride = 1 << @stride_bits
  line.each_step(start, end, (step, first, last) => {
    (block, i) = ((step / steps) >> @stride_bits, (step / steps) & (stride - 1))
    node = @node + block
    at = block * stride * n + i
    run_step<n>(edit lines[at..], stride, @is_inverse, step % steps, first, last, j => {
      roots.powers[node / lanes][j * (8 / n) - 1].spread(node % lanes)
    })
  })
}

// Does one step of the butterfly that starts at `lines[0]`, in the lanes `first..last`. The roots
// come before the butterfly's own steps, or after them if it's an inverse.
inline fn run_step<n>(
  edit lines: [Line],
  stride: Size,
  is_inverse: Bool,
  step: Size,
  first: Int,
  last: Int,
  root: fn(Int) -> Line,
) {
  own_steps = butterfly.step_count(n)
  j = if is_inverse { step - own_steps + 1 } else { step + 1 }
  if 1 <= j < n {
    edit x = lines[j * stride]
    power = root(j)
    x.set_lanes(
      if is_inverse { x.mirrored().times(power).mirrored() } else { x.times(power) },
      first,
      last,
    )
  } else {
    own_step = if is_inverse { step } else { step - (n - 1) }
    butterfly.steps[butterfly.steps.size - own_steps + own_step].run(
      edit lines,
      is_inverse,
      first,
      last,
      slot => {
        stride * (if is_inverse { reversed[slot * (8 / n)] } else { slot })
      },
    )
  }
}

// The last sweep has butterflies within lines. So it first transposes each eight rows, after which
// each lane is a node of its own, and the inverse transposes them back.

// How many operations the last sweep takes for every eight lines.
pub const crossing_length = butterfly_length(8) + lanes * lanes

// `node` is the node of the first row.
pub fn cross(edit lines: [Line], node: Size, is_inverse: Bool, piece: Piece) {
  cut = piece.cut(crossing_length)
  if piece.start < cut.head_end {
    cross_steps(edit lines, node, is_inverse, piece.start, cut.head_end)
  }

  if is_inverse {
    cross_inverse(edit lines, node, cut.first, cut.last)
  } else {
    cross_forward(edit lines, node, cut.first, cut.last)
  }

  if cut.tail_start < piece.end {
    cross_steps(edit lines, node, is_inverse, cut.tail_start, piece.end)
  }
}

// The first line of the last sweep's butterfly.
inline fn crossing_at(index: Size) -> Size { index / planes * (8 * planes) + index % planes }

const crossing_span = 7 * planes + 1

simd fn cross_forward(edit lines: [Line], node: Size, first: Size, last: Size) {
  for index in first..last {
    powers = roots.powers[node / lanes + index / planes]
    at = crossing_at(index)
    edit part = lines[at..at + crossing_span]
    var x = [line.zero; 8]
    for j in 0..8 { x[j] = part[j * planes] }
    transpose(edit x)
    for j in 1..8 {
      power = Line { re: powers[j - 1].re, im: powers[j - 1].im }
      x[j] = x[j].times(power)
    }

    butterfly.transform<8>(edit x)
    for j in 0..8 { part[j * planes] = x[j] }
  }
}

simd fn cross_inverse(edit lines: [Line], node: Size, first: Size, last: Size) {
  for index in first..last {
    powers = roots.powers[node / lanes + index / planes]
    at = crossing_at(index)
    edit part = lines[at..at + crossing_span]
    var x = [line.zero; 8], y = [line.zero; 8]
    for j in 0..8 { x[reversed[j]] = part[j * planes].mirrored() }
    butterfly.transform<8>(edit x)
    y[0] = x[0].mirrored()
    for j in 1..8 {
      power = Line { re: powers[j - 1].re, im: powers[j - 1].im }
      y[j] = x[reversed[j]].times(power).mirrored()
    }

    transpose(edit y)
    for j in 0..8 { part[j * planes] = y[j] }
  }
}

inline fn transpose(edit x: [Line; 8]) {
  var re = [[0.0; 8]; 8], im = [[0.0; 8]; 8]
  for j in 0..8 { (re[j], im[j]) = (x[j].re, x[j].im) }
  (re, im) = (transposed(re), transposed(im))
  for j in 0..8 { x[j] = Line { re: re[j], im: im[j] } }
}

inline fn transposed(x: [Lanes; 8]) -> [Lanes; 8] {
  var out = [[0.0; 8]; 8]
  for j in 0..8 {
    for k in 0..8 { out[j][k] = x[k][j] }
  }

  out
}

simd fn cross_steps(edit lines: [Line], node: Size, is_inverse: Bool, start: Size, end: Size) {
  steps = crossing_length / lanes
  line.each_step(start, end, (step, first, last) => {
    (index, own_step) = (step / steps, step % steps)
    edit part = lines[crossing_at(index)..]
    j = if is_inverse { own_step - (steps - 8) } else { own_step }
    if 0 <= j < 8 {
      // Line j swaps its real parts with the later lines, and its imaginary ones with the earlier.
      for k in max(first, j + 1)..min(last, lanes) {
        (part[j * planes].re[k], part[k * planes].re[j]) =
          (part[k * planes].re[j], part[j * planes].re[k])
      }

      for k in max(first, 0)..min(last, j) {
        (part[j * planes].im[k], part[k * planes].im[j]) =
          (part[k * planes].im[j], part[j * planes].im[k])
      }
    } else {
      butterfly_step = if is_inverse { own_step } else { own_step - 8 }
      run_step<8>(edit part, planes, is_inverse, butterfly_step, first, last, power => {
        roots.powers[node / lanes + index / planes][power - 1]
      })
    }
  })
}
