// What reading's tasks use, in the terms of room.stet. This is only for proofs.
part of reading

pub spec fn packed_words(length: Int) -> Int { (length + digits_per_word - 1) / digits_per_word }

// If there's more than one chunk, the others wait behind the first.
pub spec fn chunks_use(rest: Span) -> Use {
  use_of(room.reach(rest), 0, if rest.size > first_chunk_words { 2 } else { 1 })
}

// The next size that a number may be padded to, which is a quarter less.
spec fn next_step(size: Size) -> Size { size - size / 4 }

// What merging uses, at this size or at any that it steps down to.
spec fn padded_use(arithmetic: Arithmetic, size: Size) -> Use {
  decreases size

  if size <= first_chunk_words { return use_of(0, 0, 0) }
  levels_use(arithmetic, size, first_chunk_words).or_else(padded_use(arithmetic, next_step(size)))
}

// Copying the answer and trimming it wait behind the conversion.
const behind_conversion = 2

// What converting a number of up to `most` packed words uses. If there's more than one chunk, the
// others and the first level wait behind the first.
pub spec fn conversion_use(arithmetic: Arithmetic, most: Size) -> Use {
  chunks = use_of(most, 0, if most > first_chunk_words { 3 } else { 1 })
  chunks.or_else(padded_use(arithmetic, most)).above(0, behind_conversion)
}

spec fn steps_down_to(from: Size, to: Size) -> Bool {
  decreases from

  from == to or (from > first_chunk_words and steps_down_to(next_step(from), to))
}

proof fn one_more_step(from: Size, to: Size) {
  require steps_down_to(from, to), to > first_chunk_words
  claim steps_down_to(from, next_step(to))
  decreases from

  if from != to { one_more_step(next_step(from), to) }
}

proof fn step_is_covered(arithmetic: Arithmetic, from: Size, to: Size) {
  require steps_down_to(from, to), to > first_chunk_words

  spec covered = padded_use(arithmetic, from)
  claim covered.or_else(levels_use(arithmetic, to, first_chunk_words)) == covered

  decreases from

  if from != to { step_is_covered(arithmetic, next_step(from), to) }
}
