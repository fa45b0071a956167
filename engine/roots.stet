// The roots of unity that transforms multiply by, which are worked out when the program is built.
//
// They belong to the nodes of a binary tree. Node 1 stands for the polynomial t^n - i. If node k is
// t^m - r, its children 2k and 2k + 1 are that polynomial's two factors, t^(m/2) ∓ sqrt(r).
import ./line { Line, lanes }

// The tree has the nodes below this.
pub const nodes = 2048

pub type Node = Int where 1 <= it < nodes

// Angles are in these parts of a quarter turn.
const quarter = 4 * nodes

// With w as the eighth root of node k's r, `powers[k / 8][j - 1]` has w^j in lane `k % 8`.
pub const powers: List<[Line; 7]> = all_powers()

// The eighth roots of 1.
pub const eighths = all_eighths()

const sines: List<F64> = List.filled_by(quarter + 1, sine)

fn all_eighths() -> Line {
  var all = line.zero
  for k in 0..lanes { (all.re[k], all.im[k]) = look_up(k * quarter / 2) }
  all
}

fn all_powers() -> List<[Line; 7]> {
  var all = List.filled(nodes / lanes, [line.zero; 7])
  for node in 1..nodes {
    for j in 1..8 {
      edit power = all[node / lanes][j - 1]
      (power.re[node % lanes], power.im[node % lanes]) = look_up(j * node_angle(node) / 8)
    }
  }

  all
}

fn node_angle(node: Node) -> Int {
  var angle = quarter
  for bit in reverse 0..node.bit_width() - 1 {
    angle = angle / 2 + 2 * quarter * ((node >> bit) & 1)
  }

  angle
}

// The cosine and the sine of any angle, from the sines of the first quarter turn.
fn look_up(angle: Size) -> (F64, F64) { (look_up_sine(angle + quarter), look_up_sine(angle)) }

fn look_up_sine(angle: Size) -> F64 {
  within_half = angle % (2 * quarter)
  size = sines[min(within_half, 2 * quarter - within_half)]
  if angle / (2 * quarter) % 2 == 0 { size } else { -size }
}

const fraction_bits = 62
const half_pi: i128 = 0x6487_ed51_10b4_611a

// `F64.sin` isn't close enough for the bound on a transform's error, so this sums Taylor's series
// in fixed point. The result is within 0.55 / 2^53 of the truth.
fn sine(angle: Int) -> F64 {
  x = half_pi * angle / quarter
  square = (x * x) >> fraction_bits
  var sum = x, term = x
  for n in 1..13 {
    term = -((term * square) >> fraction_bits) / (2 * n * (2 * n + 1))
    sum += term
  }

  F64(Int(sum)) / F64(1 << fraction_bits)
}
