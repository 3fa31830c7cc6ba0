// A telephone number. It's a list of digits, since it may begin with 0.
import ./keypad { Digit }

pub const fewest_digits = 2
pub const most_digits = 7

pub type Number = List<Digit> where fewest_digits <= it.size <= most_digits

// Reads a number as people write it, with or without spaces and hyphens.
pub fn read(text: Str) -> Number? {
  claim every meant: Number {
    if text == written(meant) { result == some(meant) }
  }

  var digits = List<Digit>()
  for at, byte in text.bytes {
    invariant every meant: Number {
      if text == written(meant) { digits == meant[..at] }
    }

    if byte is ' ' | '-' { continue }
    digits.push(try Digit.of(try byte.to_digit(10)))
  }

  Number.of(digits)
}

pub fn written(digits: [Digit]) -> Text {
  claim result.size == digits.size and every i, digit in digits { result[i] == '0' + digit }

  digits.map(digit => "{digit}").join("")
}

// Records are kept under a number's text, so no two numbers may share one.
pub proof fn is_written_apart(first: [Digit], second: [Digit]) {
  claim if written(first) == written(second) { first == second }
}

expect read("007") == some([0, 0, 7])
expect read(" 867-53 09") == some([8, 6, 7, 5, 3, 0, 9])
expect ["", "4", "4-", "12345678", "12a", "+44", "1.5", "٤٢"].all(text => read(text) is none)

test "a number reads back as it was written" (number: Number) {
  expect read(written(number)) == some(number)
}
