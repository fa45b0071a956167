// The sizes and the counts of tasks that the proofs of room are stated in. This is only for proofs.
//
// The code has each of these too, and they're repeated here on purpose. If the two shared a
// constant, a slip in it would change a plan, its `Cost` and its `Use` together, and go unnoticed.

// No `Size` is larger.
pub const largest_size = 1 << 56

// A *row* is a line for each of a word's four digits. It holds eight words of a leaf, or sixteen of
// a spectrum, which uses the imaginary parts too.
pub const row_lines = 4
pub const leaf_row_words = 8
pub const spectrum_row_words = 16

// The first row is a transform's workbench, so everything else comes after it.
pub const workbench_end = row_lines

// A whole leaf has this many words, and becomes a chunk of the first level when it's printed.
pub const leaf_words = 53
pub const first_chunk_words = 64

// Chunks of up to this many words are merged by a constant power, which takes no room.
pub const largest_known_chunk = 512

// A text's digits are packed this many to a word.
pub const digits_per_word = 19

// A factor is opened and transformed. A convolution opens a number, convolves it and gathers it.
pub const factor_tasks = 2
pub const convolution_tasks = 3

// A reduction that wraps folds the number's top words in, convolves, and then unwraps.
pub const wrapped_tasks = 1 + convolution_tasks + 1

// A correction changes the quotient and the remainder, and checks again. In long division, the
// other rows wait behind it.
pub const correction_tasks = 3
pub const rows_tasks = correction_tasks + 1

// The decimal words that are enough for this many binary ones, at 1.20412 each, rounded up.
pub spec fn words_in_decimal(words: Int) -> Int { words + (words * 20_412 + 99_999) / 100_000 }

// Where a leaf's lines end. After the workbench come the rows for its `words`, and then those for
// the decimal words that they're `converted` to.
pub spec fn leaf_lines_end(words: Int, converted: Int) -> Int {
  workbench_end + row_lines * (leaf_rows(words) + leaf_rows(converted))
}

spec fn leaf_rows(words: Int) -> Int { (words + leaf_row_words - 1) / leaf_row_words }
