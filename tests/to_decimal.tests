import big { Integer }
import pausable { to_decimal }
import ./running { Budget, finish, plenty }
import ./samples { Texture, Words, number, small }

expect finish(to_decimal(small(0), plenty)) == "0"

test "a small number prints as an Int does" (n: Int) {
  expect finish(to_decimal(small(n), plenty), 1) == "{n}"
}

test "the digits agree with big's" (size: Words, texture: Texture, seed: u16, budget: Budget) {
  n = Frozen.of(number(size * each(1, 3), texture, seed).neg())
  expect finish(to_decimal(n, plenty), budget) == n.decimal()
}

test "the largest number of each size has room for its digits" {
  for size in 1..=150 {
    n = number(size, :all_ones)
    expect finish(to_decimal(n, plenty)) == n.decimal()
  }
}

test "runs of zeros and nines survive being split" {
  digits = each(1, 18, 19, 20, 38, 303, 304, 305, 608, 4864, 9000)
  power = Integer.from_int(10).pow(digits)
  expect finish(to_decimal(Frozen.of(power.sub_int(1)), plenty)) == "9".repeat(digits)
  expect finish(to_decimal(Frozen.of(power.add_int(7)), plenty)) == "1{"0".repeat(digits - 1)}7"
  expect finish(to_decimal(Frozen.of(power), plenty)) == "1{"0".repeat(digits)}"
}

test "a job keeps its number after the caller lets go of it" {
  var n = Frozen.of(Integer.from_int(10).pow(3000))
  var job = to_decimal(n, plenty)
  job.advance(100)
  n = small(1)
  expect finish(job) == "1{"0".repeat(3000)}" and n == small(1)
}

test "the estimate holds just past a power of two, where the splits are least even" {
  var job = to_decimal(number(2021, :noise), plenty)
  progress = job.advance(plenty)
  expect (progress.estimate - progress.operations).abs() <= progress.operations / 10
}
