import big { Integer }
import pausable { to_decimal }
import ./running { Budget, finish, plenty }
import ./samples { Texture, Words, number, small }

const leaf_words = 53

expect finish(to_decimal(small(0), plenty)) == "0"

test "a small number prints as an Int does" (n: Int) {
  expect finish(to_decimal(small(n), plenty), 1) == "{n}"
}

test "the digits agree with big's" (size: Words, texture: Texture, seed: u16, budget: Budget) {
  n = Frozen.of(number(size * each(1, 3), texture, seed).neg())
  expect finish(to_decimal(n, plenty), budget) == n.decimal()
}

test "the largest number of each size has room for its digits" {
  for size in 1..=150 {
    n = number(size, :all_ones)
    expect finish(to_decimal(n, plenty)) == n.decimal()
  }
}

// Each of these is the most words that printing takes in some way, and one more takes another. Up
// to three leaves are merged at the first level, and each doubling of that adds a level. Past 24
// leaves, a level's power has to be worked out.
fn each_size_at_a_change() -> Size { leaf_words * each(1, 2, 3, 6, 12, 24, 48, 96) + each(0, 1) }

test "the digits agree with big's at the sizes where the method changes" {
  n = number(each_size_at_a_change(), each(Texture.all_ones, :lone_bit, :noise))
  expect finish(to_decimal(n, pausable.memory_to_print(n)), 1000) == n.decimal()
}

fn check_runs(digits: Size) {
  power = Integer.from_int(10).pow(digits)
  expect finish(to_decimal(Frozen.of(power.sub_int(1)), plenty)) == "9".repeat(digits)
  expect finish(to_decimal(Frozen.of(power.add_int(7)), plenty)) == "1{"0".repeat(digits - 1)}7"
  expect finish(to_decimal(Frozen.of(power), plenty)) == "1{"0".repeat(digits)}"
}

test "runs of zeros and nines survive being converted and merged" {
  check_runs(each(1, 18, 19, 20, 38, 303, 304, 305, 608, 4864, 9000))
}

// A decimal word has 16 digits, and a chunk has 1024. The others are the largest powers of ten that
// fit in 1, 2, 3 and 24 leaves.
test "so do runs that end at the edge of a word, a chunk or a leaf" {
  check_runs(each(16, 1024, 1021, 2042, 3063, 24_506) + each(-1, 0, 1))
}

test "a job keeps its number after the caller lets go of it" {
  var n = Frozen.of(Integer.from_int(10).pow(3000))
  var job = to_decimal(n, plenty)
  job.advance(100)
  n = small(1)
  expect finish(job) == "1{"0".repeat(3000)}" and n == small(1)
}

fn check_estimate(size: Size) {
  var job = to_decimal(number(size, :noise), plenty)
  progress = job.advance(plenty)
  expect (progress.estimate - progress.operations).abs() <= progress.operations / 10
}

test "the estimate is within a tenth at the sizes where the method changes" {
  check_estimate(each_size_at_a_change())
}

test "the estimate is within a tenth when the last leaf is short and has no partner" {
  check_estimate(38 * leaf_words + 7)
}
