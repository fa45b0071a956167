// Checks that a text is a decimal number, a byte at a time.
part proofs/syntax

import ./form {
  are_digits, begin_groups, begins_a_number, is_first_mistake, is_number, unsigned, without_blanks,
}

// How much of a number there has been, apart from blanks. One whose first group is `one`, `two` or
// `three` digits long so far may go on with or without commas.
pub table Stage | is_complete: Bool {
  start         | false
  signed        | false
  one           | true
  two           | true
  three         | true
  ungrouped     | true
  three_to_go   | false
  two_to_go     | false
  one_to_go     | false
  grouped       | true
  mistaken      | false
}

table next(stage: Stage, byte: u8) -> Stage {
  _                                  | ' ' or '\t' or '\r' or '\n' => stage
  :start                             | '+' or '-'                  => :signed
  :start or :signed                  | '0'                         => :ungrouped
  :start or :signed                  | '1'..='9'                   => :one
  :one                               | '0'..='9'                   => :two
  :two                               | '0'..='9'                   => :three
  :three or :ungrouped               | '0'..='9'                   => :ungrouped
  :one or :two or :three or :grouped | ','                         => :three_to_go
  :three_to_go                       | '0'..='9'                   => :two_to_go
  :two_to_go                         | '0'..='9'                   => :one_to_go
  :one_to_go                         | '0'..='9'                   => :grouped
  _                                  | _                           => :mistaken
}

// The bytes before `position` are the start of a number. If the stage is `mistaken`, the byte at
// `position` can't follow them.
pub data Checker { position: Size = 0, stage: Stage = :start, is_negative: Bool = false }

// How many bytes it has looked at.
pub spec fn Checker.seen(self) -> Int { @position + Int(@stage is :mistaken) }

// This is where `earlier` gets to by checking some of `bytes`.
pub spec fn Checker.follows(self, earlier: Checker, bytes: [u8]) -> Bool {
  passed = @position - earlier.position
  seen = @seen() - earlier.position
  0 <= passed
    and seen <= bytes.size
    and stage_after(earlier.stage, bytes[..passed]) is not :mistaken
    and @stage == stage_after(earlier.stage, bytes[..seen])
    and @is_negative == (earlier.is_negative or bytes[..passed].has('-'))
}

pub spec fn Checker.has_checked(self, text: [u8]) -> Bool { @follows(Checker {}, text) }

pub spec fn Checker.is_done(self, length: Int) -> Bool {
  @stage is :mistaken or @position >= length
}

// Checks the text's next bytes, up to a mistake, and returns how many it looked at.
pub fn Checker.check(edit self, bytes: [u8]) -> Size {
  require @stage is not :mistaken

  // This shows a caller who adds the package that the machine's loop ends.
  claim min(bytes.size, 1) <= result <= bytes.size

  claim @follows(old self, bytes)
  claim result == @seen() - old @position
  claim @stage is :mistaken or result == bytes.size

  var stage = @stage
  for at, byte in bytes {
    // There has been no mistake before `at`.
    invariant stage == stage_after(@stage, bytes[..at]) and stage is not :mistaken

    stage = next(stage, byte)
    if stage is :mistaken {
      (@position, @stage) = (@position + at, stage)
      return at + 1
    }

    if byte == '-' { @is_negative = true }
  }

  (@position, @stage) = (@position + bytes.size, stage)
  bytes.size
}

// The position of the first mistake, once there's no more to check.
pub fn Checker.mistake(self) -> Size? {
  if @stage.is_complete { none } else { @position }
}
