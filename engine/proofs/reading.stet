// What reading's tasks use, in the terms of room.stet. This is only for proofs.
part of reading

pub spec fn packed_words(length: Int) -> Int { (length + 18) / 19 }

pub spec fn chunks_use(rest: Span) -> Use {
  use_of(room.reach(rest), 0, if rest.size > 64 { 2 } else { 1 })
}

// What merging uses, at this size or at any that it steps down to.
spec fn padded_use(arithmetic: Arithmetic, size: Size) -> Use {
  decreases size

  if size <= 64 { return use_of(0, 0, 0) }
  levels_use(arithmetic, size, 64).or_else(padded_use(arithmetic, size - size / 4))
}

// What converting a number of up to `most` packed words uses.
pub spec fn conversion_use(arithmetic: Arithmetic, most: Size) -> Use {
  use_of(most, 0, if most > 64 { 3 } else { 1 }).or_else(padded_use(arithmetic, most)).above(0, 2)
}

spec fn steps_down_to(from: Size, to: Size) -> Bool {
  decreases from

  from == to or (from > 64 and steps_down_to(from - from / 4, to))
}

proof fn one_more_step(from: Size, to: Size) {
  require steps_down_to(from, to), to > 64
  claim steps_down_to(from, to - to / 4)
  decreases from

  if from != to { one_more_step(from - from / 4, to) }
}

proof fn step_is_covered(arithmetic: Arithmetic, from: Size, to: Size) {
  require steps_down_to(from, to), to > 64

  spec covered = padded_use(arithmetic, from)
  claim covered.or_else(levels_use(arithmetic, to, 64)) == covered

  decreases from

  if from != to { step_is_covered(arithmetic, from - from / 4, to) }
}
