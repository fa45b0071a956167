// The steps that put a number together from *chunks*, which are parts of it that have each been
// converted to the job's radix, and what they need.
//
// Pairs of chunks are merged into `low + high * power`, where the power is the one that lay between
// them. The chunks double in size at each level, and the power is squared.
part proofs/merging

import ./convolution { Factor }
import ./loops { Radix }
import ./memory { Arithmetic }
import ./multiplication
import ./needs { Cost }
import ./pass { Gather }
import ./powers { largest_known }
import ./room { Use, transforms_use, use_of, working_end }
import ./room_terms {
  convolution_tasks, factor_tasks, first_chunk_words, largest_known_chunk, leaf_words,
  words_in_decimal,
}
import ./span { Span }
import ./stack { Stack }

// A level at which `chunks` are each `size` words long, apart from the last.
pub data Level { chunks: Span, size: Size }

pub fn Level.first(chunks: Span) -> Level { Level { chunks, size: powers.smallest } }

fn Level.count(self) -> Size {
  claim result == chunk_count(@chunks.size, @size)

  @chunks.size.ceil_div(@size)
}

fn Level.next(self) -> Level { Level { ..self, size: 2 * @size } }

// The powers that aren't constants come after the chunks, each with the room of a chunk.
fn Level.power(self, radix: Radix) -> Span {
  if @size <= largest_known { return powers.known(radix, @size) }
  Span { at: @chunks.end() + @size - 2 * largest_known, size: powers.size_for(radix, @size) }
}

// The transform of a power that isn't a constant, if its level fits in one.
fn Level.factor(self, radix: Radix) -> Factor {
  convolution.beside_working(2 * @size, @power(radix).size)
}

// Where the scratch memory after this level's power begins.
fn Level.free(self) -> Size { @chunks.end() + 2 * max(@size - largest_known, 0) }

fn Level.fits_transform(self, arithmetic: Arithmetic) -> Bool {
  2 * @size <= arithmetic.largest_cycle
}

// When only a few chunks are left, it's faster to finish by Horner's rule, with this level's power.
// That takes in a chunk by merging it with the one above, then that with the next, and so on up.
fn Level.is_last(self, arithmetic: Arithmetic) -> Bool {
  claim result == is_last_level(arithmetic, @chunks.size, @size)

  most = if @next().fits_transform(arithmetic) {
    3
  } else if @fits_transform(arithmetic) {
    12
  } else {
    2
  }

  @count() <= most
}

// Schedules working out a level's power, its merges, and then the next level.
pub fn plan_level(edit stack: Stack, arithmetic: Arithmetic, level: Level) {
  spec room = (old stack).room
  spec fits = room.arithmetic == arithmetic and (old stack).has_room_for(:level(level))
  claim if fits { stack.all_fit() }

  spec waiting = stack.waiting().size
  prove if fits {
    level.is_well_formed()
      and room.holds(levels_use(arithmetic, level.chunks.size, level.size), waiting)
  }

  prove if fits {
    level.count() >= 2
      and room.holds(one_level_use(arithmetic, level.chunks.size, level.size), waiting)
  }

  if level.is_last(arithmetic) {
    prove if fits {
      room.fits(:merge(level, level.count() - 2, level.count() - 2), waiting)
    }

    stack.schedule([:merge(level, level.count() - 2, level.count() - 2)])
  } else {
    prove if fits {
      room.fits(:merge(level, 0, 0), waiting + 1) and room.fits(:level(level.next()), waiting)
    }

    stack.schedule([:merge(level, 0, 0), :level(level.next())])
  }

  prove if fits { stack.all_fit() }
  if level.size <= largest_known { return }
  power = level.power(arithmetic.radix)
  if level.fits_transform(arithmetic) {
    convolution.schedule_factor(edit stack, level.factor(arithmetic.radix), power)
  }

  root = Level { ..level, size: level.size / 2 }.power(arithmetic.radix)
  square = Span { ..power, size: 2 * root.size }
  prove root.size == power_words(arithmetic.radix, level.size / 2) and 2 * root.size <= level.size
  prove if fits {
    stack.all_fit()
      and room.fits(:multiply(square, root, root, level.free()), waiting + behind_squaring)
  }

  stack.schedule([:multiply(square, root, root, level.free())])
}

// Schedules merging chunk `index` with the one above it, and then the level's other merges. At the
// last level, `lowest` is the chunk that's being taken in.
pub fn plan_merge(
  edit stack: Stack,
  arithmetic: Arithmetic,
  level: Level,
  index: Size,
  lowest: Size,
) {
  spec room = (old stack).room
  spec fits =
    room.arithmetic == arithmetic and (old stack).has_room_for(:merge(level, index, lowest))
  claim if fits { stack.all_fit() }

  spec waiting = stack.waiting().size
  prove if fits {
    level.can_merge(arithmetic, index, lowest)
      and room.holds(merge_use(arithmetic, level.chunks.size, level.size), waiting)
  }

  if not level.is_last(arithmetic) {
    if index + 3 < level.count() { stack.schedule([:merge(level, index + 2, 0)]) }
  } else if index + 2 < level.count() {
    stack.schedule([:merge(level, index + 1, lowest)])
  } else if lowest > 0 {
    stack.schedule([:merge(level, lowest - 1, lowest - 1)])
  }

  prove if fits { stack.all_fit() }
  rest = level.chunks.above(index * level.size)
  pair = rest.low(min(rest.size, 2 * level.size))
  high = pair.above(level.size)
  if level.fits_transform(arithmetic) {
    target = Gather { to: pair, kept: level.size, sign: :plus }
    if level.size <= largest_known {
      convolution.schedule_by_power(edit stack, high, 2 * level.size, target)
    } else {
      convolution.schedule_convolution(edit stack, high, level.factor(arithmetic.radix), target)
    }
  } else {
    // A chunk is less than the power, so it's no longer.
    power = level.power(arithmetic.radix)
    factor = high.low(min(high.size, power.size))
    product = Span { at: level.free(), size: factor.size + power.size }
    prove power.size == power_words(arithmetic.radix, level.size) <= level.size
    prove if fits {
      room.holds(long_merge_use(arithmetic, level.size, high.size).above(level.free(), 1), waiting)
    } by {
      pair_is_last_or_whole(level.chunks.size, level.size, index)
      unfold merge_use(arithmetic, level.chunks.size, level.size) 1
    }

    prove if fits {
      room.fits(:multiply(product, factor, power, product.end()), waiting + behind_product + 1)
    }

    stack.schedule([
      :multiply(product, factor, power, product.end()),
      :run(:assign(high, span.empty)),
      :run(:add(pair, :plus, product)),
    ])
  }
}

// The cost of all the levels, with the chunks' own words.
pub fn cost(arithmetic: Arithmetic, chunks: Span) -> Cost {
  claim if chunks.at == 0 {
    levels_use(arithmetic, chunks.size, first_chunk_words).is_within(result)
  }

  var level = Level.first(chunks)
  var total = level_cost(arithmetic, level)
  while not level.is_last(arithmetic) {
    invariant if chunks.at == 0 {
      one_level_use(arithmetic, chunks.size, level.size).is_within(total)
        and levels_use(arithmetic, chunks.size, first_chunk_words)
          .is_within_either(total, levels_use(arithmetic, chunks.size, level.size))
    }

    // This shows a caller who adds the package that the loop ends.
    invariant level.chunks == chunks and level.size > 0
    decreases chunks.size - level.size

    level = level.next()
    total = total.and_then(level_cost(arithmetic, level))
  }

  total
}

fn level_cost(arithmetic: Arithmetic, level: Level) -> Cost {
  claim if level.chunks.at == 0 {
    one_level_use(arithmetic, level.chunks.size, level.size).is_within(result)
  }

  count = level.count()
  var cost = if level.fits_transform(arithmetic) {
    cycle = 2 * level.size
    merges = if level.is_last(arithmetic) { count * (count - 1) / 2 } else { count / 2 }
    merging = Cost {
      lines: convolution.working(cycle).end(),
      stack_tasks: 3,
      work: merges * convolution.block_work(cycle),
    }

    if level.size <= largest_known {
      merging
    } else {
      merging.and_then(convolution.factor_cost(level.factor(arithmetic.radix)))
    }
  } else {
    last_high = min(level.chunks.size - (count / 2 * 2 - 1) * level.size, level.size)
    last = long_merge_cost(arithmetic, level, last_high)
    if count < 4 {
      last
    } else {
      long_merge_cost(arithmetic, level, level.size).times(count / 2 - 1).and_then(last)
    }
  }

  if level.size > largest_known {
    root = powers.size_for(arithmetic.radix, level.size / 2)
    squaring = multiplication.cost(arithmetic, root, root, true)
    cost = cost.and_then(squaring.within(Cost { stack_tasks: 2 }))
  }

  // The other merges and the next level wait behind all of that.
  cost.within(Cost { scratch_words: level.free(), stack_tasks: 2 })
}

fn long_merge_cost(arithmetic: Arithmetic, level: Level, high_size: Size) -> Cost {
  claim long_merge_use(arithmetic, level.size, high_size).is_within(result)

  power_size = level.power(arithmetic.radix).size
  factor_size = min(high_size, power_size)
  holding = Cost { scratch_words: factor_size + power_size, stack_tasks: 2, work: 3 * factor_size }
  multiplication.cost(arithmetic, factor_size, power_size, false).within(holding)
}
