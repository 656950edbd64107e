// Says whether a value that fills its mask is complete, or which check it fails.
part of field

pub spec fn Field.is_filled_by(self, value: [Char]) -> Bool {
  any choice in @choices { @chooses(choice, value) and fills(choice.mask, value, 0, 0) }
}

// The value fills the mask that it chooses, and passes all that mask's checks.
pub spec fn Field.is_completed_by(self, value: [Char]) -> Bool {
  any choice in @choices {
    @chooses(choice, value)
      and fills(choice.mask, value, 0, 0)
      and every check in @checks_of(choice.mask_number) { passes(check, value) }
  }
}

// That check is the first of the mask's that the value fails. It's "so far" just when the mask has
// a place for one more character, which the check would cover.
spec fn Field.is_first_failure(
  self,
  choice: Choice,
  value: [Char],
  number: Int,
  is_so_far: Bool,
) -> Bool {
  checks = @checks_of(choice.mask_number)
  1 <= number <= checks.size
    and not passes(checks[number - 1], value)
    and is_so_far
      == (has_next_place(choice.mask, value) and is_in_range(checks[number - 1], value.size + 1))
    and every earlier in 0..number - 1 { passes(checks[earlier], value) }
}

// A check is named just when the value fills its mask without completing it, and is the right one.
pub spec fn Field.is_checked_as(self, value: [Char], status: Status) -> Bool {
  :fails_check(number, is_so_far) = status else return (status == :complete) == @is_filled_by(value)
  any choice in @choices {
    @chooses(choice, value)
      and fills(choice.mask, value, 0, 0)
      and @is_first_failure(choice, value, number, is_so_far)
  }
}

// A mask treats all letters alike, and all digits.
fn Choice.has_place_after(self, value: [Char]) -> Bool {
  claim result == has_next_place(@mask, value)

  prove every char: Char {
    if begins(@mask, value + [char], 0, 0) {
      value.size < @mask.capacity()
        and (begins(@mask, value + ['0'], 0, 0) or begins(@mask, value + ['A'], 0, 0))
    }
  } by {
    beginning_is_held(@mask, value + [char], 0, 0)
    only_kind_matters(@mask, value, char, 0, 0)
  }

  value.size < @mask.capacity() and (@suits(value + ['0']) or @suits(value + ['A']))
}

// Returns the status of a value that fills the mask that it chooses.
fn Field.checked_status(self, choice: Choice, value: [Char]) -> Status {
  proved require begins(choice.mask, value, 0, 0)
  claim match result {
    :complete => every check in @checks_of(choice.mask_number) { passes(check, value) }
    :fails_check(number, is_so_far) => @is_first_failure(choice, value, number, is_so_far)
    :incomplete | :mismatch => false
  }

  proof beginning_is_held(choice.mask, value, 0, 0)
  checks = @checks_of(choice.mask_number)
  at = checks.find_where(check => not check.accepts(value)) else return :complete
  :fails_check(at + 1, checks[at].covers(value.size + 1) and choice.has_place_after(value))
}
