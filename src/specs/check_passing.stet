// What it means for a value to pass a check. These definitions are only used in claims, and share
// nothing with the code that verifies one.
import ../checks { Check, Method, Weight }

pub spec fn is_digit(char: Char) -> Bool { '0' <= char <= '9' }

pub spec fn all_digits(chars: [Char]) -> Bool {
  every char in chars { is_digit(char) }
}

spec fn digit_value(digit: Char) -> Int { Int(digit) - Int('0') }

// Returns the whole number that's written, with 10 to 35 in place of A to Z.
pub spec fn written_number(chars: [Char]) -> Int {
  last = chars.last() else return 0
  rest = written_number(chars[..chars.size - 1])
  if is_digit(last) {
    rest * 10 + digit_value(last)
  } else {
    rest * 100 + 10 + Int(last) - Int('A')
  }
}

// Works leftwards from the last digit, doubling every second one.
pub spec fn luhn_total(digits: [Char], doubles_last: Bool) -> Int {
  last = digits.last() else return 0
  term = if doubles_last { 2 * digit_value(last) } else { digit_value(last) }
  luhn_total(digits[..digits.size - 1], not doubles_last) + if term > 9 { term - 9 } else { term }
}

// Works leftwards from the last digit and the weight at `at`, repeating the weights.
pub spec fn weighted_total(digits: [Char], weights: [Weight], at: Int) -> Int {
  require 0 <= at < weights.size
  decreases digits.size

  last = digits.last() else return 0
  next = if at == 0 { weights.size - 1 } else { at - 1 }
  weighted_total(digits[..digits.size - 1], weights, next) + digit_value(last) * weights[at]
}

pub spec fn satisfies(method: Method, chars: [Char]) -> Bool {
  match method {
    :iban => chars.size >= 5
      and all_digits(chars[2..4])
      and 2 <= written_number(chars[2..4]) <= 98
      and written_number(chars[4..] + chars[..4]) % 97 == 1
    :luhn => all_digits(chars) and luhn_total(chars, false) % 10 == 0
    :weights(weights, modulus) =>
      all_digits(chars) and weighted_total(chars, weights, weights.size - 1) % modulus == 0
  }
}

// Positions count from 1.
pub spec fn is_in_range(check: Check, position: Int) -> Bool {
  position >= check.from and if check.to is some(to) { position <= to } else { true }
}

pub spec fn covered(check: Check, value: [Char]) -> [Char] {
  end = if check.to is some(to) { min(to, value.size) } else { value.size }
  if check.from <= end { value[check.from - 1..end] } else { [] }
}

pub spec fn passes(check: Check, value: [Char]) -> Bool {
  covered(check, value) == [] or satisfies(check.method, covered(check, value))
}
