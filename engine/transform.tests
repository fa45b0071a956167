import random
import ./piece { pieces }

fn coefficient(lines: [Line], x: Spectrum, index: Size) -> F64 {
  word = index / planes % (lanes * x.rows)
  held = lines[x.at + word / lanes * planes + index % planes]
  if index < 2 * x.cycle() { held.re[word % lanes] } else { held.im[word % lanes] }
}

// Returns two spectra of small whole numbers, and their lines.
fn filled(cycle: Size) -> (List<Line>, Spectrum, Spectrum) {
  x = Spectrum.new(workbench_lines, cycle)
  y = Spectrum.new(x.end(), cycle)
  var rng = random.new(cycle), lines = List.filled(y.end(), line.zero)
  for edit held in lines[x.at..] {
    for k in 0..lanes {
      (held.re[k], held.im[k]) = (F64(rng.below(99)), F64(rng.below(99)))
    }
  }

  (lines, x, y)
}

fn convolved(take lines: List<Line>, x: Spectrum, y: Spectrum, stride: Size) -> List<Line> {
  var out = lines
  for opened in if y == x { [x][..] } else { [x, y][..] } {
    if not opens_by_halving(opened.rows) { continue }
    halving = Sweep.halving(opened.rows)
    for piece in pieces(sweep_length(x.rows, 2), stride) {
      halving.run(edit out[opened.at..opened.end()], piece)
    }
  }

  if y != x {
    for piece in pieces(forward_length(y.rows), stride) { forward(edit out, y, piece) }
  }

  factor: List<Line> = if y == x { [] } else { copy out[y.at..y.end()] }
  for piece in pieces(convolve_length(x.rows), stride) { convolve(edit out, x, factor, piece) }
  out
}

test "a convolution of any size is the plain product of its polynomials" {
  (before, x, other) = filled(smallest_cycle << each(0..8))
  y = each(x, other)
  after = convolved(before, x, y, Size.max_items())
  size = planes * x.cycle()
  for index in [0, 1, 2, 3, 37, size / 2 - 1, size / 2, size - 1] {
    var expected = 0.0
    for j in 0..size {
      term = coefficient(before, x, j) * coefficient(before, y, (index + size - j) % size)
      expected += if j <= index { term } else { -term }
    }

    expect (coefficient(after, x, index) / F64(lanes * x.rows) - expected).abs() < 0.001
  }
}

test "single steps leave the same numbers as the vector code does" {
  (cycle, stride) = each((128, 1), (256, 7), (512, 23), (2048, 45), (1024, 1001), (8192, 9973))
  (before, x, other) = filled(cycle)
  y = each(x, other)
  expect convolved(before, x, y, stride) == convolved(before, x, y, Size.max_items())
}
