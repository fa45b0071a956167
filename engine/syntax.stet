// Checks that a text is a decimal number, a byte at a time.

// How much of a number there has been, apart from blanks. One whose first group is `one`, `two` or
// `three` digits long so far may go on with or without commas.
pub table Stage | is_complete: Bool {
  start         | false
  signed        | false
  one           | true
  two           | true
  three         | true
  ungrouped     | true
  three_to_go   | false
  two_to_go     | false
  one_to_go     | false
  grouped       | true
  mistaken      | false
}

table next(stage: Stage, byte: u8) -> Stage {
  _                                  | ' ' or '\t' or '\r' or '\n' => stage
  :start                             | '+' or '-'                  => :signed
  :start or :signed                  | '0'                         => :ungrouped
  :start or :signed                  | '1'..='9'                   => :one
  :one                               | '0'..='9'                   => :two
  :two                               | '0'..='9'                   => :three
  :three or :ungrouped               | '0'..='9'                   => :ungrouped
  :one or :two or :three or :grouped | ','                         => :three_to_go
  :three_to_go                       | '0'..='9'                   => :two_to_go
  :two_to_go                         | '0'..='9'                   => :one_to_go
  :one_to_go                         | '0'..='9'                   => :grouped
  _                                  | _                           => :mistaken
}

// The bytes before `position` are the start of a number. If the stage is `mistaken`, the byte at
// `position` can't follow them.
pub data Checker { position: Size = 0, stage: Stage = :start, is_negative: Bool = false }

// Checks the text's next bytes, up to a mistake, and returns how many it looked at.
pub fn Checker.check(edit self, bytes: [u8]) -> Size {
  var stage = @stage, count: Size = 0
  for byte in bytes {
    stage = next(stage, byte)
    if stage is :mistaken { break }
    if byte == '-' { @is_negative = true }
    count += 1
  }

  (@position, @stage) = (@position + count, stage)
  count + Int(stage is :mistaken)
}

// The position of the first mistake, once there's no more to check.
pub fn Checker.mistake(self) -> Size? {
  if @stage.is_complete { none } else { @position }
}
