// What a text holds while its digits are being set in groups. This is only for proofs.
part of grouping

// The first `done` characters are in their places, and the digits that haven't moved are at the
// end.
pub spec fn has_separated(text: [Ascii], grouping: Grouping, done: Int) -> Bool {
  require grouping.size > 0, 0 <= done <= text.size

  every i in 0..done {
    if (text.size - i) % (grouping.size + 1) == 0 {
      text[i] == grouping.separator.character
    } else {
      '0' <= text[i] <= '9'
    }
  } and every i in unmoved(text, grouping, done)..text.size { '0' <= text[i] <= '9' }
}

// Where the digits that haven't moved begin. There's room before them for the other separators.
spec fn unmoved(text: [Ascii], grouping: Grouping, done: Int) -> Int {
  require grouping.size > 0, 0 <= done <= text.size
  claim done <= result <= text.size

  done + (text.size - done) / (grouping.size + 1)
}

pub spec fn digits_so_far(text: [Ascii], grouping: Grouping, done: Int) -> [Ascii] {
  require grouping.size > 0, 0 <= done <= text.size

  text[..done].filter(byte => byte != grouping.separator.character)
    + text[unmoved(text, grouping, done)..]
}
