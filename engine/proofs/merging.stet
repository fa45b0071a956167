// What merging's tasks use, in the terms of room.stet. This is only for proofs.
part of merging

// The words of the power between chunks of `size` words. In binary, each word of a chunk stands for
// 19 digits, which fill less than 127/128 of one. In decimal, a chunk stands for whole leaves.
spec fn power_words(radix: Radix, size: Int) -> Int {
  if radix is :binary {
    size - size / 128
  } else {
    words_in_decimal(size / first_chunk_words * leaf_words)
  }
}

// A level has at least two chunks, and they start the scratch memory.
pub spec fn Level.is_well_formed(self) -> Bool {
  @chunks.bank is :scratch and @chunks.at == 0 and 0 < @size < @chunks.size and is_chunk_size(@size)
}

// The first level's chunks are doubled three times up to the largest known power. Above that, it's
// enough to know that half of one is a multiple of that size.
spec fn is_chunk_size(size: Int) -> Bool {
  size == first_chunk_words
    or size == 2 * first_chunk_words
    or size == 4 * first_chunk_words
    or size == largest_known_chunk
    or (size >= 2 * largest_known_chunk and size % (2 * largest_known_chunk) == 0)
}

// Where there's no transform, only a chunk at an even index takes in the next.
pub spec fn Level.can_merge(self, arithmetic: Arithmetic, index: Size, lowest: Size) -> Bool {
  @is_well_formed()
    and (2 * @size <= arithmetic.largest_cycle
      or (lowest == 0 and index % 2 == 0 and index + 2 <= chunk_count(@chunks.size, @size)))
}

spec fn chunk_count(chunks: Int, size: Int) -> Int {
  if size > 0 { (chunks + size - 1) / size } else { 0 }
}

// A pair of chunks takes a cycle of twice their size. Horner's rule finishes up to 3 chunks if the
// next level would still fit in a transform, and up to 12 if this is the last level that does.
spec fn is_last_level(arithmetic: Arithmetic, chunks: Int, size: Int) -> Bool {
  claim result or 2 * size < chunks

  most = if 4 * size <= arithmetic.largest_cycle {
    3
  } else if 2 * size <= arithmetic.largest_cycle {
    12
  } else {
    2
  }

  chunk_count(chunks, size) <= most
}

// The powers that have been worked out come after the chunks, and each has twice the last's room.
spec fn free_words(chunks: Int, size: Int) -> Int {
  chunks + 2 * max(size - largest_known_chunk, 0)
}

// What any of a level's merges uses, with one task for the others waiting behind it.
pub spec fn merge_use(arithmetic: Arithmetic, chunks: Size, size: Size) -> Use {
  opaque

  claim result.words >= free_words(chunks, size) and result.lines >= 0 and result.tasks >= 1
  claim if 2 * size <= arithmetic.largest_cycle { result == short_merge_use(chunks, size) }

  if 2 * size <= arithmetic.largest_cycle { return short_merge_use(chunks, size) }

  // With under four chunks, the last pair is the only one. Otherwise there are whole pairs too.
  count = chunk_count(chunks, size)
  last = long_merge_use(arithmetic, size, chunks - (count / 2 * 2 - 1) * size)
  merges = if count < 4 { last } else { last.or_else(long_merge_use(arithmetic, size, size)) }
  merges.above(free_words(chunks, size), 1)
}

// The same, for a merge that's one convolution. A power that isn't constant keeps its transform.
spec fn short_merge_use(chunks: Size, size: Size) -> Use {
  lines = if size <= largest_known_chunk {
    working_end(2 * size)
  } else {
    transforms_use(2 * size, false).lines
  }

  use_of(free_words(chunks, size), lines, convolution_tasks + 1)
}

// Behind a long merge's product wait clearing the high chunk, and adding the product in.
const behind_product = 2

// Behind the squaring of a power wait its transform, the level's merges and the next level.
const behind_squaring = factor_tasks + 2

spec fn long_merge_use(arithmetic: Arithmetic, size: Size, high: Int) -> Use {
  claim result.words >= 0 and result.lines >= 0 and result.tasks >= 1 + behind_product

  factor = max(min(high, power_words(arithmetic.radix, size)), 0)
  multiplication.product_use(arithmetic, factor, power_words(arithmetic.radix, size), false)
    .above(factor + power_words(arithmetic.radix, size), behind_product)
}

// What one level uses, with the next one waiting.
spec fn one_level_use(arithmetic: Arithmetic, chunks: Size, size: Size) -> Use {
  merging = merge_use(arithmetic, chunks, size).above(0, 1)
  if size <= largest_known_chunk { return merging }
  root = power_words(arithmetic.radix, size / 2)
  squaring = multiplication.product_use(arithmetic, root, root, true)
  merging.or_else(squaring.above(free_words(chunks, size), behind_squaring))
}

// What a level and all those after it use.
pub spec fn levels_use(arithmetic: Arithmetic, chunks: Size, size: Size) -> Use {
  decreases max(chunks - size, 0)

  this = one_level_use(arithmetic, chunks, size)
  if size == 0 or is_last_level(arithmetic, chunks, size) { return this }
  this.or_else(levels_use(arithmetic, chunks, 2 * size))
}

// The pair at `index` is either the last, or has two whole chunks.
proof fn pair_is_last_or_whole(chunks: Size, size: Size, index: Size) {
  require size > 0, index % 2 == 0, index + 2 <= chunk_count(chunks, size)

  spec count = chunk_count(chunks, size)
  claim index + 1 == count / 2 * 2 - 1 or (count >= 4 and (index + 2) * size <= chunks)
}
