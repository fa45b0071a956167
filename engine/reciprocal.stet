// The steps of finding the divisor's reciprocal by Newton's method, and what they need.
//
// With B = 2^64 and a divisor D of d words, a reciprocal of k + 1 words is less than B^(d + k) / D,
// by at most 6. It's built at the start of the scratch memory, which has to be zero, from its top
// words down. The steps work in the remainder's bank, which is still zero too.
import ./convolution
import ./long_division { Layout }
import ./memory { Arithmetic }
import ./multiplication
import ./needs { Cost }
import ./pass { Ripple }
import ./reduction { Reduction, Wrapped }
import ./room { Use, transforms_use, use_of }
import ./room_terms { factor_tasks, rows_tasks, wrapped_tasks }
import ./span { Span }
import ./stack { Stack }

// Up to this many words, long division is faster.
const newton_words = 40

// How many of the divisor's top words a reciprocal depends on. Leaving out the others raises it by
// less than 1.
fn top_size(divisor: Size, size: Size) -> Size { min(divisor, size + 1) }

// The size of the reciprocal that one of `size` words is refined from.
fn rough_size(size: Size) -> Size { (size + 1) / 2 + 1 }

// How many words of the remainder's bank it takes.
pub fn bank_words(divisor: Size, size: Size) -> Size { top_size(divisor, size) + size }

// Schedules finding `reciprocal`, which is the top words of one that ends where free scratch
// begins.
pub fn plan(edit stack: Stack, arithmetic: Arithmetic, whole_divisor: Span, reciprocal: Span) {
  spec room = (old stack).room
  spec fits = room.arithmetic == arithmetic
    and (old stack).has_room_for(:reciprocal(whole_divisor, reciprocal))
  claim if fits { stack.all_fit() }

  spec waiting = stack.waiting().size
  prove if fits {
    whole_divisor.bank is :second_operand
      and reciprocal.bank is :scratch
      and room.holds(
        reciprocal_use(arithmetic, whole_divisor.size, reciprocal.size).above(reciprocal.end(), 0),
        waiting,
      )
  }

  divisor = whole_divisor.high(top_size(whole_divisor.size, reciprocal.size))
  stack.schedule([:ripple(Ripple { number: reciprocal, sign: :minus, amount: 2 })])
  prove if fits { stack.all_fit() }
  if reciprocal.size <= newton_words {
    dividend = Span { bank: :remainder, size: divisor.size + reciprocal.size }
    stack.schedule([
      :run(:fill(dividend.low(dividend.size - 1), u64.max_value())),
      :rows(Layout { quotient: reciprocal, divisor, dividend }),
    ])

    return
  }

  // `rough * divisor` falls short of a power of B. That shortfall times `rough` is what `rough`
  // lacks.
  rough = reciprocal.high(rough_size(reciprocal.size))
  power = Span { bank: :remainder, size: divisor.size + rough.size }
  shortfall = power.low(divisor.size + 1).high(shortfall_size(divisor.size, reciprocal.size))
  product = reciprocal.next(rough.size + shortfall.size)

  stack.schedule([
    :multiply(product, rough, shortfall, product.end()),
    :run(:add(reciprocal, :plus, product.high(reciprocal.size - rough.size + 2))),
  ])

  prove if fits { stack.all_fit() }
  step = Reduction { number: power, divisor, multiple: rough }
  if reduction.wrap_cycle(arithmetic, divisor.size, rough.size, 1) is some(cycle) {
    factor = convolution.beside_working(cycle, divisor.size)
    stack.schedule([:reduce_wrapped(Wrapped(step, factor))])
    prove if fits { stack.all_fit() }
    convolution.schedule_factor(edit stack, factor, divisor)
  } else {
    prove if fits {
      room.fits(:reduce(step, reciprocal.end()), waiting + behind_reducing)
    }

    stack.schedule([:reduce(step, reciprocal.end())])
  }

  prove if fits {
    stack.all_fit() and room.fits(:reciprocal(whole_divisor, rough), waiting + behind_rough)
  }

  stack.schedule([
    :reciprocal(whole_divisor, rough),
    :run(:fill(power.low(power.size - 1), 0)),
    :run(:fill(power.high(1), 1)),
  ])
}

// The shortfall's lower words would change the reciprocal by less than 1.
fn shortfall_size(divisor: Size, size: Size) -> Size {
  min(divisor + 1, size - rough_size(size) + 2)
}

// The cost of `plan`, apart from the reciprocal's own words.
// allow(deep-input): Each level has about half as many words.
pub fn cost(arithmetic: Arithmetic, whole_divisor: Size, size: Size) -> Cost {
  claim reciprocal_use(arithmetic, whole_divisor, size).is_within(result)
  decreases size

  divisor = top_size(whole_divisor, size)
  if size <= newton_words {
    work = divisor + size + size * long_division.row_length(divisor)
    return Cost { stack_tasks: 1 + long_division.stack_tasks, work }
  }

  (rough, shortfall) = (rough_size(size), shortfall_size(divisor, size))
  reducing = if reduction.wrap_cycle(arithmetic, divisor, rough, 1) is some(cycle) {
    convolution.factor_cost(convolution.beside_working(cycle, divisor))
      .and_then(reduction.wrapped_cost(divisor, rough, cycle))
  } else {
    reduction.cost(arithmetic, divisor, rough)
  }

  holding = Cost { scratch_words: rough + shortfall, stack_tasks: 0, work: divisor + size }

  cost(arithmetic, whole_divisor, rough)
    .within(Cost { stack_tasks: 5 })
    .and_then(reducing)
    .and_then(multiplication.cost(arithmetic, rough, shortfall, false).within(holding))
    .within(Cost { stack_tasks: 3 })
}

// Roughly how long it takes, as a number of a transform's operations.
pub fn time(whole_divisor: Size, size: Size) -> Int {
  if size <= newton_words {
    return long_division.time(size, top_size(whole_divisor, size))
  }

  long_division.time(newton_words * 3 / 4, min(whole_divisor, newton_words * 3 / 4))
    + 4 * convolution.time(convolution.cycle_above(size + 2), 1) * size / max(size, 80)
}

// For the proofs, these count the tasks that can wait behind each step of `plan`, from the last
// step back. Behind the product are its addition and the final ripple, and behind the reduction is
// the product too. Behind the rough reciprocal are also two fills, the divisor's transform and the
// reduction.
const behind_product = 2
const behind_reducing = 1 + behind_product
const behind_rough = 2 + factor_tasks + 1 + behind_reducing

// What `plan` uses, with its scratch words counted from the end of the reciprocal.
pub spec fn reciprocal_use(arithmetic: Arithmetic, whole_divisor: Size, size: Size) -> Use {
  claim result.words >= 0 and result.lines >= 0 and result.tasks >= 1
  decreases size

  // The final ripple waits behind long division.
  if size <= newton_words { return use_of(0, 0, rows_tasks + 1) }
  (divisor, rough) = (min(whole_divisor, size + 1), (size + 1) / 2 + 1)
  shortfall = min(divisor + 1, size - rough + 2)
  reducing = if reduction.wrap_cycle(arithmetic, divisor, rough, 1) is some(cycle) {
    use_of(0, transforms_use(cycle, false).lines, wrapped_tasks)
  } else {
    reduction.reduction_use(arithmetic, divisor, rough)
  }

  reciprocal_use(arithmetic, whole_divisor, rough)
    .above(0, behind_rough)
    .or_else(reducing.above(0, behind_reducing))
    .or_else(
      multiplication.product_use(arithmetic, rough, shortfall, false)
        .above(rough + shortfall, behind_product)
    )
}
