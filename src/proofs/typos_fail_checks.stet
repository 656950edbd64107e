// One mistyped digit never gets past `iban` or `luhn`.
import ../characters { all_storable }
import ../checks { Check }
import ../specs/check_passing {
  covered, is_digit, is_in_range, luhn_total, satisfies, written_number,
}

// The two have different digits at `at`, and are otherwise the same.
spec fn is_typo(right: [Char], wrong: [Char], at: Int) -> Bool {
  0 <= at < right.size
    and wrong.size == right.size
    and is_digit(right[at])
    and is_digit(wrong[at])
    and every other, char in right { (wrong[other] == char) == (other != at) }
}

pub proof fn typo_fails(check: Check, right: [Char], wrong: [Char], at: Int) {
  require check.method is :iban | :luhn
  require all_storable(right), is_typo(right, wrong, at), is_in_range(check, at + 1)
  claim if check.accepts(right) { not check.accepts(wrong) }

  iban_notices(covered(check, right), covered(check, wrong), at + 1 - check.from)
  luhn_total_changes(covered(check, right), covered(check, wrong), at + 1 - check.from, false)
}

proof fn iban_notices(right: [Char], wrong: [Char], at: Int) {
  require is_typo(right, wrong, at)
  claim if satisfies(:iban, right) { not satisfies(:iban, wrong) }

  if right.size < 5 { return }
  moved_to = if at < 4 { right.size - 4 + at } else { at - 4 }
  remainder_changes(right[4..] + right[..4], wrong[4..] + wrong[..4], moved_to)
}

// No later character can cancel the difference, since 97 shares no factor with 10 or 100.
proof fn remainder_changes(right: [Char], wrong: [Char], at: Int) {
  require is_typo(right, wrong, at)
  decreases right.size
  claim (written_number(right) - written_number(wrong)) % 97 != 0

  last = right.size - 1
  if at < last { remainder_changes(right[..last], wrong[..last], at) }
}

// Doubled or not, the ten digits add ten different amounts, from 0 to 9.
proof fn luhn_total_changes(right: [Char], wrong: [Char], at: Int, doubles_last: Bool) {
  require is_typo(right, wrong, at)
  decreases right.size
  claim (luhn_total(right, doubles_last) - luhn_total(wrong, doubles_last)) % 10 != 0

  last = right.size - 1
  if at < last {
    luhn_total_changes(right[..last], wrong[..last], at, not doubles_last)
  }
}
