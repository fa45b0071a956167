// Which texts are numbers, and where the others go wrong, for claims about reading. It's written
// from the rules in README.md and not from syntax.stet's stages. None of this is built.

pub spec fn without_blanks(text: [u8]) -> [u8] {
  text.filter(byte => byte != ' ' and byte != '\t' and byte != '\r' and byte != '\n')
}

pub spec fn unsigned(marks: [u8]) -> [u8] {
  if marks.size > 0 and (marks[0] == '+' or marks[0] == '-') { marks[1..] } else { marks }
}

pub spec fn are_digits(marks: [u8]) -> Bool {
  every mark in marks { '0' <= mark <= '9' }
}

// These are the first of `total` marks that are grouped by commas, so every fourth from the end is
// one. They don't begin with a comma or a zero.
pub spec fn begin_groups(marks: [u8], total: Int) -> Bool {
  total % 4 != 0 and (marks.size == 0 or marks[0] != '0') and every i in 0..marks.size {
    if i % 4 == total % 4 { marks[i] == ',' } else { '0' <= marks[i] <= '9' }
  }
}

pub spec fn is_number(text: [u8]) -> Bool {
  marks = unsigned(without_blanks(text))
  marks.size > 0 and (are_digits(marks) or begin_groups(marks, marks.size))
}

pub spec fn begins_a_number(text: [u8]) -> Bool {
  any ending: List<u8> { is_number(text + ending) }
}

pub spec fn is_first_mistake(text: [u8], position: Int) -> Bool {
  not is_number(text)
    and 0 <= position <= text.size
    and begins_a_number(text[..position])
    and (position == text.size or not begins_a_number(text[..position + 1]))
}

pub spec fn digits_of(text: [u8]) -> [u8] { text.filter(byte => '0' <= byte <= '9') }
