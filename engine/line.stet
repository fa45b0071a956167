// Eight complex numbers side by side, which is the unit that a transform's vector code works on.

pub const lanes = 8

pub type Lanes = [F64; 8]
pub data Line { re: Lanes, im: Lanes }

pub const zero = Line { re: [0.0; 8], im: [0.0; 8] }

// These keep each loop to one statement on whole rows, since the compiler then makes it one
// instruction.
pub inline fn sum(a: Lanes, b: Lanes) -> Lanes {
  var out = [0.0; 8]
  for k in 0..lanes { out[k] = a[k] + b[k] }
  out
}

pub inline fn difference(a: Lanes, b: Lanes) -> Lanes {
  var out = [0.0; 8]
  for k in 0..lanes { out[k] = a[k] - b[k] }
  out
}

pub inline fn product(a: Lanes, b: Lanes) -> Lanes {
  var out = [0.0; 8]
  for k in 0..lanes { out[k] = a[k] * b[k] }
  out
}

// Returns `base + a * b`, rounded once.
pub inline fn plus_product(base: Lanes, a: Lanes, b: Lanes) -> Lanes {
  var out = [0.0; 8]
  for k in 0..lanes { out[k] = a[k].mul_add(b[k], base[k]) }
  out
}

// Returns `base - a * b`, rounded once.
pub inline fn minus_product(base: Lanes, a: Lanes, b: Lanes) -> Lanes {
  var out = [0.0; 8]
  for k in 0..lanes { out[k] = (-a[k]).mul_add(b[k], base[k]) }
  out
}

// The line that has this one's number at `lane` in all its lanes.
pub inline fn Line.spread(self, lane: Int) -> Line {
  Line { re: [@re[lane]; 8], im: [@im[lane]; 8] }
}

// Exchanges the real and imaginary parts. Doing that before and after a step has the same effect as
// replacing i with -i in it.
pub inline fn Line.mirrored(self) -> Line { Line { re: @im, im: @re } }

pub inline fn Line.times(self, other: Line) -> Line {
  Line {
    re: minus_product(product(@re, other.re), @im, other.im),
    im: plus_product(product(@im, other.re), @re, other.im),
  }
}

// Returns `self + a * b`.
pub inline fn Line.plus_times(self, a: Line, b: Line) -> Line {
  Line {
    re: minus_product(plus_product(@re, a.re, b.re), a.im, b.im),
    im: plus_product(plus_product(@im, a.im, b.re), a.re, b.im),
  }
}

// Copies the lanes `first..last` of `value`, and leaves the others.
pub inline fn set_lanes(edit to: Lanes, value: Lanes, first: Int, last: Int) {
  var out = to
  for k in 0..lanes {
    out[k] = if (first <= k) & (k < last) { value[k] } else { out[k] }
  }

  to = out
}

pub inline fn Line.set_lanes(edit self, value: Line, first: Int, last: Int) {
  set_lanes(edit @re, value.re, first, last)
  set_lanes(edit @im, value.im, first, last)
}

// Calls `step` for each step that the operations `start..end` reach, with the lanes that they reach
// in it. Each step is one operation for each lane.
pub inline fn each_step(start: Size, end: Size, step: fn(Size, Int, Int)) {
  if start >= end { return }
  for index in start / lanes..end.ceil_div(lanes) {
    step(index, start - index * lanes, end - index * lanes)
  }
}
