import big { Integer }

// The sine, times 2^128, from a longer series with a longer π.
fn close_sine(angle: Int) -> Integer {
  long_half_pi =
    Integer.parse_radix("1921fb54442d18469898cc51701b839a2", 16, 33) else panic("it's hex")
  x = long_half_pi.mul_int(angle).shr(quarter.trailing_zeros())
  var sum = x, term = x
  for n in 1..20 {
    divisor = Integer.from_int(-2 * n * (2 * n + 1))
    term =
      (term.mul(x).mul(x).shr(256).div_rem_truncated(divisor) else panic("it isn't 0")).quotient
    sum = sum.add(term)
  }

  sum
}

test "every sine is within 0.55 / 2^53 of the truth" {
  set_time_limit(120s)
  for angle, found in sines {
    scaled = Integer.from_float(found.ldexp(128)) else panic("it's finite")
    error = scaled.sub(close_sine(angle)).abs().to_float() else panic("it's small")
    expect error.ldexp(53 - 128) <= 0.55
  }
}
