// Sets a number's digits in groups, once they've been written side by side.
part proofs/grouping

import ./piece { Piece }

pub table Separator | character: Ascii {
  comma             | ','
  space             | ' '
}

pub data Grouping { size: Int, separator: Separator }

// Whatever is printed has to read back, and reading only takes commas between groups of three.
pub fn is_usable(grouping: Grouping) -> Bool {
  if grouping.separator is :comma { grouping.size == 3 } else { grouping.size >= 1 }
}

// How many separators go between `digits` digits.
pub fn separators(digits: Size, grouping: Grouping) -> Size {
  require digits > 0, grouping.size > 0

  (digits - 1) / grouping.size
}

// `text` starts with its digits at its end, and room for the separators before them. This moves
// each digit forward to its place, and takes one operation for each character that it writes.
pub fn separate(edit text: [Ascii], grouping: Grouping, piece: Piece) {
  require grouping.size > 0, piece.end <= text.size
  spec is_valid = has_separated(old text, grouping, piece.start)
  spec original = digits_so_far(old text, grouping, piece.start)
  claim if is_valid {
    has_separated(text, grouping, piece.end)
      and digits_so_far(text, grouping, piece.end) == original
  }

  // What's left to write is some digits, and then whole groups that each follow a separator.
  left = text.size - piece.start
  var digits = left % (grouping.size + 1), groups = left / (grouping.size + 1)
  for at in piece.start..piece.end {
    invariant 0 <= digits <= grouping.size and groups >= 0
    invariant text.size - at == groups * (grouping.size + 1) + digits
    invariant if is_valid {
      has_separated(text, grouping, at) and digits_so_far(text, grouping, at) == original
    }

    if digits > 0 {
      text[at] = text[at + groups]
      digits -= 1
    } else {
      text[at] = grouping.separator.character
      (digits, groups) = (grouping.size, groups - 1)
    }
  }
}
