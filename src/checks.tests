import ./field_file
import ./tests/support/model

fn Check.takes(self, value: Str) -> Bool { @accepts(value.replace(" ", "").char_list()) }

const iban = Check { method: :iban }
const luhn = Check { method: :luhn }
const routing = Check { method: :weights([3, 7, 1], 10) }
const norwegian = Check { method: :weights([5, 4, 3, 2, 7, 6, 5, 4, 3, 2, 1], 11) }

test "published numbers pass, and fail with any one digit mistyped" {
  (check, number) = each(
    (iban, "GB29 NWBK 6016 1331 9268 19"),
    (iban, "DE89 3704 0044 0532 0130 00"),
    (iban, "NO93 8601 1117 947"),
    (iban, "MT84 MALT 0110 0001 2345 MTLC AST0 01S"),
    (iban, "RF18 5390 0754 7034"),
    (luhn, "4111 1111 1111 1111"),
    (luhn, "3782 822463 10005"),
    (luhn, "79927398713"),
    (routing, "021000021"),
    (norwegian, "8601 11 17947"),
  )
  expect check.takes(number)
  for at, char in number.bytes {
    right = char.to_digit(10) else continue
    for digit in 0..10 {
      expect check.takes("{number[..at]}{digit}{number[at + 1..]}") == (digit == right)
    }
  }
}

test "an IBAN needs five characters and check digits from 02 to 98, even if it leaves 1" {
  number = each("RF04", "RF0072", "RF0154", "RF9936", "RFA168", "RF1A13").char_list()
  expect remainder_by_97(number[4..] + number[..4]) == 1
  expect not iban.accepts(number)
}

expect iban.takes(each("RF0236", "RF9854", "RF741"))
expect not iban.takes(each("1", "01", "001"))

test "weights are matched from the right, and repeat" {
  expect Check { method: :weights([3, 1], 10) }.takes(each("123", "1236"))
  expect not Check { method: :weights([3, 1], 10) }.takes("12360")
  expect Check { method: :weights([5, 0, 998, 1], 999) }.takes("711")
}

test "a covered letter fails luhn and weights, even with a weight of 0" {
  expect not luhn.takes("{each("AJKU".char_list())}")
  expect not Check { method: :weights([0], 2) }.takes("A")
}

test "a check covers whichever of its characters the value has" {
  check = Check { method: :luhn, from: 3, to: 5 }
  expect check.takes(each("AB0", "AB18", "AB190", "AB190C"))
  expect not check.takes(each("AB1", "AB19", "AB180", "AB1800"))
}

test "a check that covers nothing passes" {
  expect Check { method: each(iban, luhn, routing).method, from: 3 }.takes(each("", "A", "AB"))
}

type Digit = Int where 0 <= it <= 9
type Worth = Int where 0 <= it <= 35

// Every pair of check digits is tried, so that some values pass.
test "each method agrees with the model" (country: [Worth; 2], account: List<Digit>, last: Worth?) {
  written = each(
    "iban",
    "iban to 7",
    "iban from 2",
    "luhn",
    "luhn from 3",
    "luhn from 4 to 6",
    "weights 999 0 7 mod 11 from 3",
    "weights 3 1 mod 10 from 3 to 9",
  )
  check = field_file.parse("mask XXXXXXXXX\ncheck {written}").checks_of(1)[0]
  head = country.map(letter => letter.to_radix(36, 1)).join("")
  tail = account.map(digit => "{digit}").join("") + (last?.to_radix(36, 1) else "")
  for pair in 0..100 {
    value = "{head}{pair.zero_pad(2)}{tail}".upper_ascii()
    expect (value, check.takes(value)) == (value, model.passes(written, value))
  }
}
