// What printing's tasks use, in the terms of room.stet. This is only for proofs.
part of printing

// The words of all the chunks that a number's leaves become. The last leaf may be short.
spec fn chunk_words(words: Int) -> Int {
  words / leaf_words * first_chunk_words + words_in_decimal(words % leaf_words)
}

// What converting `words` words to the chunks from index `at` on uses. If there's more than one
// leaf, the others wait behind the first.
pub spec fn leaves_use(words: Size, at: Size) -> Use {
  longest = min(words, leaf_words)
  use_of(
    at + chunk_words(words),
    leaf_lines_end(longest, words_in_decimal(longest)),
    if words > leaf_words { 2 } else { 1 },
  )
}

// What printing a number of `words` words uses. Zero has a word and a task too. The writing waits
// behind the leaves, and so does the first level if there's anything to merge.
spec fn printing_use(arithmetic: Arithmetic, words: Size) -> Use {
  leaves = leaves_use(words, 0).or_else(use_of(1, 0, 1))
  if words <= leaf_words { return leaves.above(0, 1) }
  merges = levels_use(arithmetic, chunk_words(words), first_chunk_words)
  leaves.above(0, 2).or_else(merges.above(0, 1))
}
