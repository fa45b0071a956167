// What printing's tasks use, in the terms of room.stet. This is only for proofs.
part of printing

spec fn chunk_words(words: Int) -> Int { words / 53 * 64 + decimal_words(words % 53) }

spec fn leaf_lines(words: Int) -> Int { 4 + 4 * ((words + 7) / 8 + (decimal_words(words) + 7) / 8) }

pub spec fn leaves_use(words: Size, at: Size) -> Use {
  use_of(at + chunk_words(words), leaf_lines(min(words, 53)), if words > 53 { 2 } else { 1 })
}
