import ../tests/plain

fn checked(text: [u8], stride: Int) -> Checker {
  var checker = Checker {}, looked_at = 0
  for bytes in text.chunks(stride) {
    looked_at += checker.check(bytes)
    if checker.stage is :mistaken { break }
  }

  expect looked_at == min(checker.position + 1, text.size)
  checker
}

fn compare_with_plain(text: [u8]) {
  expected = plain.first_mistake(text)
  for stride in [1, 2, 100] {
    checker = checked(text, stride)
    expect checker.mistake() == expected
    if expected is none { expect checker.is_negative == text.has('-') }
  }
}

// Tries each way to go on with up to `more` bytes, until there's a mistake.
fn try_endings(text: [u8], more: Int) {
  max_depth 10

  compare_with_plain(text)
  if more == 0 or (plain.first_mistake(text) else text.size) < text.size { return }
  for byte in "07,- ".bytes { try_endings(text + [byte], more - 1) }
}

test "every short text has the mistake that the plain rules give it" {
  set_time_limit(120s)
  try_endings(each("", "+1,23"), 7)
}

test "any byte at any stage has the mistake that the plain rules give it" {
  start = each("", "+", "1", "12", "123", "1234", "0", "1,", "1,2", "1,23", "1,234")
  for byte in 0..256 {
    for ending in ["", "5", ",567"] { compare_with_plain(concat([start, [u8(byte)], ending])) }
  }
}
