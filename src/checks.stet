// Verifies the check digits in a value.
import ./characters { Kind, all_storable, is_storable }
import ./specs/check_passing {
  all_digits, is_in_range, luhn_total, passes, satisfies, weighted_total, written_number,
}

pub type Weight = Int where 0 <= it <= 999
pub type Weights = List<Weight> where it.size > 0
pub type Modulus = Int where 2 <= it <= 999

pub type Method = iban | luhn | weights(Weights, Modulus)

// Positions count the value's characters from 1, and both ends are included.
pub data Check { method: Method, from: Int = 1, to: Int? = none } where 1 <= from <= (to else from)

pub fn Check.covers(self, position: Int) -> Bool {
  claim result == is_in_range(self, position)

  @from <= position <= (@to else position)
}

fn is_number(chars: [Char]) -> Bool { chars.all(char => Kind.digit.accepts(char)) }

// A to Z are worth 10 to 35.
fn worth(char: Char) -> Int {
  require is_storable(char)

  if char is '0'..='9' { Int(char) - '0' } else { Int(char) - 'A' + 10 }
}

// Divides as it goes, since the whole number is too long for an Int.
fn remainder_by_97(chars: [Char]) -> Int {
  claim result == written_number(chars) % 97

  var remainder = 0
  for at, char in chars {
    invariant written_number(chars[..at]) >= 0 and remainder == written_number(chars[..at]) % 97

    shift = if worth(char) < 10 { 10 } else { 100 }
    remainder = (remainder * shift + worth(char)) % 97
  }

  remainder
}

fn passes_iban(chars: [Char]) -> Bool {
  claim result == satisfies(:iban, chars)

  chars.size >= 5
    and is_number(chars[2..4])
    and 2 <= worth(chars[2]) * 10 + worth(chars[3]) <= 98
    and remainder_by_97(chars[4..] + chars[..4]) == 1
}

fn luhn_sum(digits: [Char]) -> Int {
  proved require all_digits(digits)
  claim result == luhn_total(digits, false)

  var sum = 0, is_doubled = false
  for at, digit in reverse digits {
    invariant 0 <= sum <= 9 * (digits.size - at)
    invariant luhn_total(digits[..at], is_doubled) + sum == luhn_total(digits, false)

    term = if is_doubled { 2 * worth(digit) } else { worth(digit) }
    sum += if term > 9 { term - 9 } else { term }
    is_doubled = not is_doubled
  }

  sum
}

fn weighted_sum(digits: [Char], weights: Weights) -> Int {
  proved require all_digits(digits)
  claim result == weighted_total(digits, weights, weights.size - 1)

  var sum = 0, weight_at = weights.size - 1
  for at, digit in reverse digits {
    invariant 0 <= weight_at < weights.size and 0 <= sum <= 9 * 999 * (digits.size - at)
    invariant weighted_total(digits[..at], weights, weight_at) + sum
      == weighted_total(digits, weights, weights.size - 1)

    sum += worth(digit) * weights[weight_at]
    weight_at = (weight_at - 1).floor_mod(weights.size)
  }

  sum
}

pub fn Check.accepts(self, value: [Char]) -> Bool {
  proved require all_storable(value)
  claim result == passes(self, value)
  claim never panics

  if value.size < @from { return true }
  covered = value.first_items(@to else value.size)[@from - 1..]
  match @method {
    :iban => passes_iban(covered)
    :luhn => is_number(covered) and luhn_sum(covered) % 10 == 0
    :weights(weights, modulus) =>
      is_number(covered) and weighted_sum(covered, weights) % modulus == 0
  }
}
