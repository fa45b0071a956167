import ../tests/plain

const alphabet = "abcdefghijklmnopqrstuvwxyz"

// Letters stand in for the digits, so that each can be told from the others.
test "digits are moved into their groups, wherever the work is cut" {
  digits = alphabet[..each(1..=26)]
  (separator, mark) = each((Separator.comma, ","), (Separator.space, " "))
  grouping = Grouping { size: each(1, 2, 3, 5, 25), separator }
  room = "?".repeat(separators(digits.size, grouping))
  for cut in 0..room.size + digits.size {
    var text = "{room}{digits}".bytes.map(byte => Ascii(byte))
    if cut > 0 { separate(edit text, grouping, Piece { start: 0, end: cut }) }
    separate(edit text, grouping, Piece { start: cut, end: text.size })
    expect Text.of(text) == plain.in_groups(digits, grouping.size, mark)
  }
}
