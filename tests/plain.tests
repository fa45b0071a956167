// The plainest way to work out each kind of answer, which the tests compare the jobs with.
import big { Integer, Nat }
import u128 { U128 }

pub fn multiply(a: Integer, b: Integer) -> Integer {
  (x, y) = (a.magnitude.limbs, b.magnitude.limbs)
  var words = List.filled(x.size + y.size, u64(0))
  for row, factor in y {
    var carry: u64 = 0
    for i, word in x {
      sum = u128.mul_wide(word, factor)
        .wrapping_add(U128 { low: words[row + i] })
        .wrapping_add(U128 { low: carry })
      (words[row + i], carry) = (sum.low, sum.high)
    }

    words[row + x.size] = carry
  }

  Integer.from_sign_and_magnitude(a.negative != b.negative, Nat.from_limbs(words))
}
