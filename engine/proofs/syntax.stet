// Lemmas that tie the stages to the rules in form.stet.
part of syntax

spec fn stage_after(stage: Stage, bytes: [u8]) -> Stage {
  last = bytes.last() else return stage
  next(stage_after(stage, bytes[..bytes.size - 1]), last)
}

spec fn stage_of(text: [u8]) -> Stage { stage_after(:start, text) }

proof fn joined(first: [u8], second: [u8]) {
  claim stage_of(first + second) == stage_after(stage_of(first), second)

  if second.size > 0 { joined(first, second[..second.size - 1]) }
}

pub proof fn checked_more(earlier: Checker, later: Checker, text: [u8], count: Size) {
  spec at = earlier.position

  require earlier.has_checked(text), earlier.stage is not :mistaken, at + count <= text.size
  require later.follows(earlier, text[at..at + count])

  claim later.has_checked(text)

  joined(text[..at], text[at..at + count][..later.position - at])
}

// What a stage says of a text's marks, which are its bytes that aren't blank.
spec fn describes(stage: Stage, all: [u8]) -> Bool {
  marks = unsigned(all)
  size = marks.size
  match stage {
    :start => all.size == 0
    :signed => all.size == 1 and size == 0
    :one => size == 1 and are_digits(marks) and marks[0] != '0'
    :two => size == 2 and are_digits(marks) and marks[0] != '0'
    :three => size == 3 and are_digits(marks) and marks[0] != '0'
    :ungrouped => size > 0 and are_digits(marks) and (size > 3 or marks[0] == '0')
    :three_to_go => size > 1 and begin_groups(marks, size + 3)
    :two_to_go => size > 2 and begin_groups(marks, size + 2)
    :one_to_go => size > 3 and begin_groups(marks, size + 1)
    :grouped => size > 4 and begin_groups(marks, size)
    :mistaken => not are_digits(marks)
      and not begin_groups(marks, 1)
      and not begin_groups(marks, 2)
      and not begin_groups(marks, 3)
  }
}

proof fn next_describes(stage: Stage, all: [u8], mark: u8) {
  require describes(stage, all), mark is not (' ' | '\t' | '\r' | '\n')
  claim describes(next(stage, mark), all + [mark]) by { cases stage }

  marks = unsigned(all + [mark])
  prove if all.size > 0 { marks == unsigned(all) + [mark] }
  prove if begin_groups(marks, 1) and marks.size > 1 { marks[1] == ',' }
  prove if begin_groups(marks, 2) and marks.size > 2 { marks[2] == ',' }
  prove if begin_groups(marks, 3) and marks.size > 3 { marks[3] == ',' }
  prove if stage is :grouped { marks[(marks.size - 1) % 4] == ',' }
}

proof fn stage_describes(text: [u8]) {
  claim describes(stage_of(text), without_blanks(text))

  if text.last() is some(last) {
    before = text[..text.size - 1]
    stage_describes(before)
    if last is not (' ' | '\t' | '\r' | '\n') {
      next_describes(stage_of(before), without_blanks(before), last)
    }
  }
}

proof fn complete_is_number(text: [u8]) {
  claim stage_of(text).is_complete == is_number(text) by { stage_describes(text) }
}

proof fn stays_mistaken(text: [u8], ending: [u8]) {
  require stage_of(text) is :mistaken
  claim stage_of(text + ending) is :mistaken
}

proof fn one_more_byte(text: [u8], byte: u8) {
  claim stage_of(text + [byte]) == next(stage_of(text), byte)
}

proof fn ends_a_number(text: [u8], ending: List<u8>) {
  claim if stage_of(text + ending).is_complete { begins_a_number(text) }

  complete_is_number(text + ending)
}

proof fn mistaken_is_hopeless(text: [u8]) {
  claim (stage_of(text) is :mistaken) == not begins_a_number(text)

  if stage_of(text) is :mistaken {
    prove every ending: List<u8> { not is_number(text + ending) } by {
      stays_mistaken(text, ending)
      complete_is_number(text + ending)
    }
  } else {
    one_more_byte(text, '1')

    // No stage lacks more than three digits.
    ends_a_number(text, [])
    ends_a_number(text, ['1'])
    ends_a_number(text, ['1', '1'])
    ends_a_number(text, ['1', '1', '1'])
  }
}

pub proof fn verdict_is_right(checker: Checker, text: [u8]) {
  require checker.has_checked(text)
  claim begins_a_number(text[..checker.position])
  claim if checker.is_done(text.size) {
    if checker.mistake() is some(position) {
      is_first_mistake(text, position)
    } else {
      is_number(text)
    }
  }

  complete_is_number(text)
  if checker.stage is :mistaken {
    (start, rest) = (text[..checker.position + 1], text[checker.position + 1..])
    mistaken_is_hopeless(start)
    stays_mistaken(start, rest)
  }
}
