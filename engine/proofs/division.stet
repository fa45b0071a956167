// What a division's tasks use, in the terms of room.stet. This is only for proofs.
part of division

// The trimming waits behind the blocks. Behind the reciprocal are also its own transform, the
// divisor's, and the task for the blocks.
const behind_blocks = 1
const behind_reciprocal = 2 * factor_tasks + 1 + behind_blocks

// A block brings down the dividend's words by a move and a copy, and then makes its estimate.
// Behind that wait copying it to the quotient, the reduction, and settling.
const bringing_down_tasks = 2
const behind_reducing = 1
const behind_estimate = 2 + behind_reducing

// The reciprocal, and the top of the dividend that it multiplies, have this many more words than a
// block.
const guard_words = 2

// What a whole division uses, if its divisor has at least two words.
spec fn division_use(arithmetic: Arithmetic, quotient: Size, divisor: Size) -> Use {
  method = chosen_method(arithmetic, quotient, divisor) else return use_of(0, 0, 1)
  blocks = method.quotient_use(arithmetic, divisor, quotient).above(0, behind_blocks)

  // No job has a reciprocal whose size isn't a Size.
  if method.is_long or method.block + guard_words > largest_size { return blocks }
  inverse = method.block + guard_words
  blocks.or_else(
    reciprocal.reciprocal_use(arithmetic, divisor, inverse).above(inverse, behind_reciprocal)
  )
}

// To a proof, this is none if `Method.new` doesn't return.
fn chosen_method(arithmetic: Arithmetic, quotient: Size, divisor: Size) -> Method? {
  if quotient > 0 { Method(arithmetic, quotient, divisor) } else { none }
}

// What finding the quotient's lowest `left` words uses. Any other blocks wait behind the first.
pub spec fn Method.quotient_use(self, arithmetic: Arithmetic, divisor: Size, left: Size) -> Use {
  used = if @is_long {
    use_of(0, 0, rows_tasks)
  } else {
    @blocks_use(arithmetic, divisor, left).or_else(use_of(0, @kept_end(), 0))
  }

  used.above(0, if left > @block { 1 } else { 0 })
}

// The transforms that later blocks need are apart, and above all the lines that a block works in.
pub spec fn Method.keeps_clear(self, arithmetic: Arithmetic, divisor: Size, left: Size) -> Bool {
  if @is_long { return true }
  var free_line = @blocks_use(arithmetic, divisor, left).lines
  if @divisor is some(kept) {
    if kept.at < free_line { return false }
    free_line = lines_end(kept.at, kept.cycle)
  }

  if @reciprocal is some(kept) { free_line <= kept.at } else { true }
}

spec fn Method.kept_end(self) -> Int {
  max(
    if @divisor is some(kept) { lines_end(kept.at, kept.cycle) } else { 0 },
    if @reciprocal is some(kept) { lines_end(kept.at, kept.cycle) } else { 0 },
  )
}

// The first block may be shorter than the others.
spec fn Method.blocks_use(self, arithmetic: Arithmetic, divisor: Size, left: Size) -> Use {
  opaque

  if left <= @block or @block == 0 { return @barrett_use(arithmetic, divisor, min(left, @block)) }
  @barrett_use(arithmetic, divisor, (left - 1) % @block + 1)
    .or_else(@barrett_use(arithmetic, divisor, @block))
}

// What a block of `size` words uses, apart from the kept transforms.
spec fn Method.barrett_use(self, arithmetic: Arithmetic, divisor: Size, size: Size) -> Use {
  opaque

  // No job gets this far, since the reciprocal's size wouldn't be a Size.
  if max(size, @block) + guard_words > largest_size { return use_of(0, 0, 0) }
  (top, inverse) = (size + guard_words, @block + guard_words)
  estimating = @estimate_use(arithmetic, top, inverse).above(top + inverse, behind_estimate)
  reducing = @reduce_use(arithmetic, divisor, size).above(0, behind_reducing)
  estimating.or_else(reducing).above(inverse, 0)
}

// The estimate is a convolution or a product's plan, with the dividend's words brought down first.
spec fn Method.estimate_use(self, arithmetic: Arithmetic, top: Size, inverse: Size) -> Use {
  if @reciprocal is some(kept) {
    return use_of(0, working_end(kept.cycle), bringing_down_tasks + convolution_tasks)
  }

  multiplication.product_use(arithmetic, top, inverse, false)
    .or_else(use_of(0, 0, bringing_down_tasks + 1))
}

spec fn Method.reduce_use(self, arithmetic: Arithmetic, divisor: Size, size: Size) -> Use {
  if @divisor is some(kept) { return use_of(0, working_end(kept.cycle), wrapped_tasks) }
  reduction.reduction_use(arithmetic, divisor, size)
}

// If all the blocks fit, then the first one does, and so do the others.
proof fn first_block_fits(room: Room, method: Method, left: Size, size: Size, waiting: Int) {
  require size == if left <= method.block { left } else { (left - 1) % method.block + 1 }

  spec fits = room.fits(:divide(method, left), waiting)
  spec below = if size < left { waiting + 1 } else { waiting }
  claim if fits and size < left { room.fits(:divide(method, left - size), waiting) }
  claim if fits and method.is_long { room.holds(use_of(0, 0, rows_tasks), below) }
  claim if fits and not method.is_long {
    room.holds(method.barrett_use(room.arithmetic, room.b_size, size), below)
      and method.kept_end() <= room.cost.lines
  }

  quotient_fits(room, method, left, waiting)
  if size < left {
    prove left - size >= method.block and (left - size - 1) % method.block + 1 == method.block
  }
}

proof fn block_parts(method: Method, arithmetic: Arithmetic, divisor: Size, size: Size) {
  require size <= method.block, method.block + guard_words <= largest_size

  spec inverse = method.block + guard_words
  spec top = size + guard_words
  spec estimating =
    method.estimate_use(arithmetic, top, inverse).above(top + 2 * inverse, behind_estimate)
  claim method.barrett_use(arithmetic, divisor, size) == estimating.or_else(
    method.reduce_use(arithmetic, divisor, size).above(inverse, behind_reducing)
  )
}

// The tasks that divide `size` words by one word, with the first to run last.
spec fn short_tasks(size: Size, divisor: u64) -> [Task] {
  (quotient, dividend) = (Span { bank: :answer, size }, Span { bank: :first_operand, size })
  [:trim(Span { bank: :remainder, size: 1 }), :run(:divide_by_word(quotient, dividend, divisor))]
}
