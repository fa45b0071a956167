// The plainest way to work out each kind of answer, which the tests compare the jobs with.
import big { Division, Integer, Nat }
import u128 { U128 }

pub fn to_decimal(number: Integer) -> Text {
  var words = copy number.magnitude.limbs, text = ""
  while not words.is_empty() {
    var remainder: u64 = 0
    for i in reverse 0..words.size {
      (words[i], remainder) = remainder.div_wide(words[i], u64(10).pow(19))
    }

    if words.last() == 0 { words.pop() }
    text = remainder.zero_pad(if words.is_empty() { 1 } else { 19 }) + text
  }

  if number.negative { "-{text}" } else if text.is_empty() { "0" } else { text }
}

// Cuts groups off the end of a printed number, until what's left is no longer than one.
pub fn in_groups(printed: Str, size: Int, separator: Str) -> Text {
  require printed.is_ascii()

  sign = if printed.starts_with("-") { "-" } else { "" }
  var rest = printed[sign.size..], groups = List<Str>()
  while rest.size > size {
    groups.push(rest[rest.size - size..])
    rest = rest[..rest.size - size]
  }

  groups.push(rest)
  "{sign}{groups.reversed().join(separator)}"
}

pub fn divide(a: Integer, b: Integer) -> Division {
  found = a.magnitude.long_div_rem(b.magnitude) else panic("the tests don't divide by zero here")
  Division {
    quotient: Integer.from_sign_and_magnitude(a.negative != b.negative, found.quotient),
    remainder: Integer.from_sign_and_magnitude(a.negative, found.remainder),
  }
}

pub fn multiply(a: Integer, b: Integer) -> Integer {
  (x, y) = (a.magnitude.limbs, b.magnitude.limbs)
  var words = List.filled(x.size + y.size, u64(0))
  for row, factor in y {
    var carry: u64 = 0
    for i, word in x {
      sum = u128.mul_wide(word, factor)
        .wrapping_add(U128 { low: words[row + i] })
        .wrapping_add(U128 { low: carry })
      (words[row + i], carry) = (sum.low, sum.high)
    }

    words[row + x.size] = carry
  }

  Integer.from_sign_and_magnitude(a.negative != b.negative, Nat.from_limbs(words))
}

fn without_blanks(text: [u8]) -> List<u8> { text.filter(byte => not " \t\r\n".has(byte)) }

fn is_number(text: [u8]) -> Bool {
  all = without_blanks(text)
  unsigned = if all.starts_with("+") or all.starts_with("-") { all[1..] } else { all[..] }
  groups = unsigned.split(',').list()
  if groups.any(group => group.is_empty() or not group.all(byte => byte.is_digit())) {
    return false
  }

  groups.size == 1
    or (groups[0].size <= 3 and groups[0][0] != '0' and groups[1..].all(group => group.size == 3))
}

// No start of a number lacks more than a group of digits.
pub fn first_mistake(text: [u8]) -> Size? {
  for at in 0..text.size {
    if not ["", "1", "11", "111"].any(ending => is_number(concat([text[..at + 1], ending]))) {
      return at
    }
  }

  if is_number(text) { none } else { text.size }
}
