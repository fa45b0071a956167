// What a product's tasks are, and what they use in the terms of room.stet. This is only for proofs.
part of multiplication

spec fn schoolbook_task(to: Span, a: Span, b: Span) -> Task {
  if a.size >= b.size { :run(:schoolbook(to, a, b)) } else { :run(:schoolbook(to, b, a)) }
}

// What a product uses, with its scratch words counted from where the free ones begin.
pub spec fn product_use(
  arithmetic: Arithmetic,
  a_size: Size,
  b_size: Size,
  is_square: Bool,
) -> Use {
  claim result.words >= 0 and result.lines >= 0 and result.tasks >= 1
  decreases max(a_size, b_size)

  (long, short) = (max(a_size, b_size), min(a_size, b_size))
  chosen = chosen_method(arithmetic, long, short, is_square) else return use_of(0, 0, 1)
  match chosen {
    :schoolbook => use_of(0, 0, 1)
    :transforms(cycle) => transforms_use(cycle, is_square)
    :lopsided(half) => lopsided_use(
      product_use(arithmetic, half, short, false),
      product_use(arithmetic, long - half, short, false),
      short,
    )
    :karatsuba(half) => karatsuba_use(
      product_use(arithmetic, half + 1, half + 1, is_square),
      product_use(arithmetic, half, half, is_square),
      product_use(arithmetic, long - half, short - half, is_square),
      half,
    )
  }
}

pub spec fn is_by_transforms(arithmetic: Arithmetic, long: Size, short: Size) -> Bool {
  chosen_method(arithmetic, long, short, false) is some(:transforms(_))
}

// Behind the low product wait a copy, the high product and an addition, and behind the high one
// only that addition.
spec fn lopsided_use(low: Use, high: Use, short: Int) -> Use {
  low.above(0, 3).or_else(high.above(short, 1))
}

// Karatsuba's method is three products and then three additions. Each of the two sums that come
// before those is a copy and an addition.
const karatsuba_additions = 3
const sum_tasks = 2

spec fn karatsuba_use(middle: Use, low: Use, high: Use, half: Int) -> Use {
  products = middle.above(0, 2 + karatsuba_additions)
    .or_else(low.above(0, 1 + karatsuba_additions))
    .or_else(high.above(0, karatsuba_additions))
  sums = use_of(0, 0, 2 * sum_tasks + 3 + karatsuba_additions)
  products.or_else(sums).above(2 * (half + 1), 0)
}

// To a proof, this is none if `method` doesn't return.
fn chosen_method(arithmetic: Arithmetic, long: Size, short: Size, is_square: Bool) -> Method? {
  if short <= long { method(arithmetic, long, short, is_square) } else { none }
}
