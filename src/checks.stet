// Verifies the check digits in a value.
import ./characters { Kind, is_storable }

pub type Weight = Int where 0 <= it <= 999
pub type Weights = List<Weight> where it.size > 0
pub type Modulus = Int where 2 <= it <= 999

pub type Method = iban | luhn | weights(Weights, Modulus)

// Positions count the value's characters from 1, and both ends are included.
pub data Check { method: Method, from: Int = 1, to: Int? = none } where 1 <= from <= (to else from)

pub fn Check.covers(self, position: Int) -> Bool { @from <= position <= (@to else position) }

fn is_number(chars: [Char]) -> Bool { chars.all(char => Kind.digit.accepts(char)) }

// A to Z are worth 10 to 35.
fn worth(char: Char) -> Int {
  require is_storable(char)

  if char is '0'..='9' { Int(char) - '0' } else { Int(char) - 'A' + 10 }
}

// Divides as it goes, since the whole number is too long for an Int.
fn remainder_by_97(chars: [Char]) -> Int {
  var remainder = 0
  for char in chars {
    shift = if worth(char) < 10 { 10 } else { 100 }
    remainder = (remainder * shift + worth(char)) % 97
  }

  remainder
}

fn passes_iban(chars: [Char]) -> Bool {
  chars.size >= 5
    and is_number(chars[2..4])
    and 2 <= worth(chars[2]) * 10 + worth(chars[3]) <= 98
    and remainder_by_97(chars[4..] + chars[..4]) == 1
}

fn luhn_sum(digits: [Char]) -> Int {
  var sum = 0, is_doubled = false
  for digit in reverse digits {
    term = if is_doubled { 2 * worth(digit) } else { worth(digit) }
    sum += if term > 9 { term - 9 } else { term }
    is_doubled = not is_doubled
  }

  sum
}

fn weighted_sum(digits: [Char], weights: Weights) -> Int {
  var sum = 0
  for at, digit in digits {
    from_right = digits.size - 1 - at
    sum += worth(digit) * weights[weights.size - 1 - from_right % weights.size]
  }

  sum
}

pub fn Check.accepts(self, value: [Char]) -> Bool {
  if value.size < @from { return true }
  covered = value.first_items(@to else value.size)[@from - 1..]
  match @method {
    :iban => passes_iban(covered)
    :luhn => is_number(covered) and luhn_sum(covered) % 10 == 0
    :weights(weights, modulus) =>
      is_number(covered) and weighted_sum(covered, weights) % modulus == 0
  }
}
