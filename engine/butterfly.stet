// A butterfly is a Fourier transform of 2, 4 or 8 lines, in each lane by itself. It's written
// twice: as vector code that does it all in registers, and as a list of steps that can stop after
// any lane. Both round every number in the same way.
import ./line { Lanes, Line, difference, minus_product, plus_product, sum }

const half_sqrt_two = 0.7071067811865476

// The numbers from 0 to 7 with their three bits reversed, which is the order of the results.
pub const reversed: [Size; 8] = [0, 4, 2, 6, 1, 5, 3, 7]

// Transforms the first `n` lines of `x`.
pub inline fn transform<n>(edit x: [Line; 8]) {
  if n == 8 {
    for j in 0..4 { (x[j], x[j + 4]) = mix(x[j], x[j + 4]) }
    for j in 4..6 { (x[j], x[j + 2]) = mix_turned(x[j], x[j + 2]) }
    (x[4], x[5]) = mix_scaled(x[4], skewed(x[5]))
    (x[6], x[7]) = mix_turned_scaled(x[6], skewed(x[7]))
  }

  if n >= 4 {
    for j in 0..2 { (x[j], x[j + 2]) = mix(x[j], x[j + 2]) }
    (x[2], x[3]) = mix_turned(x[2], x[3])
  }

  (x[0], x[1]) = mix(x[0], x[1])
}

// Returns a ± b.
pub inline fn mix(a: Line, b: Line) -> (Line, Line) {
  (
    Line { re: sum(a.re, b.re), im: sum(a.im, b.im) },
    Line { re: difference(a.re, b.re), im: difference(a.im, b.im) },
  )
}

// Returns a ± i b.
inline fn mix_turned(a: Line, b: Line) -> (Line, Line) {
  (
    Line { re: difference(a.re, b.im), im: sum(a.im, b.re) },
    Line { re: sum(a.re, b.im), im: difference(a.im, b.re) },
  )
}

// Returns a ± b / sqrt(2).
inline fn mix_scaled(a: Line, b: Line) -> (Line, Line) {
  scale = [half_sqrt_two; 8]
  (
    Line { re: plus_product(a.re, b.re, scale), im: plus_product(a.im, b.im, scale) },
    Line { re: minus_product(a.re, b.re, scale), im: minus_product(a.im, b.im, scale) },
  )
}

// Returns a ± i b / sqrt(2).
inline fn mix_turned_scaled(a: Line, b: Line) -> (Line, Line) {
  scale = [half_sqrt_two; 8]
  (
    Line { re: minus_product(a.re, b.im, scale), im: plus_product(a.im, b.re, scale) },
    Line { re: plus_product(a.re, b.im, scale), im: minus_product(a.im, b.re, scale) },
  )
}

// Returns (1 + i) a.
inline fn skewed(a: Line) -> Line { Line { re: difference(a.re, a.im), im: sum(a.re, a.im) } }

pub type Slot = Int where 0 <= it < 8

// Each step writes two words in a lane. A turn multiplies by i, and a skew by 1 + i. A mix replaces
// the real or the imaginary parts of `a` and `b` with a ± scale b.
pub type Step =
  | turn(Slot)
  | skew(Slot)
  | mix_re(a: Slot, b: Slot, scale: F64)
  | mix_im(a: Slot, b: Slot, scale: F64)

fn mixing(a: Slot, b: Slot, scale: F64 = 1.0) -> List<Step> {
  [:mix_re(a, b, scale), :mix_im(a, b, scale)]
}

// A butterfly of 2 or 4 lines is the last few of these.
pub const steps: List<Step> = mixing(0, 4)
  + mixing(1, 5)
  + mixing(2, 6)
  + mixing(3, 7)
  + [Step.turn(6), :turn(7)]
  + mixing(4, 6)
  + mixing(5, 7)
  + [Step.skew(5), :skew(7), :turn(7)]
  + mixing(4, 5, half_sqrt_two)
  + mixing(6, 7, half_sqrt_two)
  + mixing(0, 2)
  + mixing(1, 3)
  + [Step.turn(3)]
  + mixing(2, 3)
  + mixing(0, 1)

pub inline fn step_count(size: Int) -> Size {
  if size == 8 { 30 } else if size == 4 { 9 } else { 2 }
}

expect step_count(8) == steps.size

// Does a step in the lanes `first..last`, to the lines that `place` finds. If `is_mirrored`, it
// treats their real parts as imaginary, and the other way around.
pub inline fn Step.run(
  self,
  edit lines: [Line],
  is_mirrored: Bool,
  first: Int,
  last: Int,
  place: fn(Slot) -> Size,
) {
  match self {
    :turn(slot) | :skew(slot) => {
      edit a = lines[place(slot)]
      factor = Line {
        re: [if self is :skew(_) { 1.0 } else { 0.0 }; 8],
        im: [if is_mirrored { -1.0 } else { 1.0 }; 8],
      }

      a.set_lanes(a.times(factor), first, last)
    }
    :mix_re(a, b, scale) | :mix_im(a, b, scale) => {
      (i, j) = (place(a), place(b))
      if (self is :mix_re(_, _, _)) != is_mirrored {
        (x, y) = (lines[i].re, lines[j].re)
        line.set_lanes(edit lines[i].re, plus_product(x, y, [scale; 8]), first, last)
        line.set_lanes(edit lines[j].re, minus_product(x, y, [scale; 8]), first, last)
      } else {
        (x, y) = (lines[i].im, lines[j].im)
        line.set_lanes(edit lines[i].im, plus_product(x, y, [scale; 8]), first, last)
        line.set_lanes(edit lines[j].im, minus_product(x, y, [scale; 8]), first, last)
      }
    }
  }
}
