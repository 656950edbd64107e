// The reasons for refusing a key or a paste.
part of field

pub table Refusal     | message: Str {
  too_long            | "too long"
  wrong_character     | "doesn't fit the mask"
  no_mask             | "no mask starts this way"
  misplaced_separator | "separator out of place"
}

// The reason is true of a value that doesn't fit. Only its letters and digits make it too long.
pub spec fn Field.is_reason(self, reason: Refusal, value: [Char]) -> Bool {
  match reason {
    :no_mask => every choice in @choices { not value.starts_with(choice.prefix) }
    :too_long => any choice in @choices {
      @chooses(choice, value) and bare(value).size > choice.mask.capacity()
    }
    :wrong_character => any choice in @choices {
      @chooses(choice, value) and bare(value).size <= choice.mask.capacity()
    }
    :misplaced_separator => false  // That's about how a paste was written, and not its value.
  }
}

// Returns why the value doesn't fit the field, or none if it does.
pub fn Field.refusal(self, value: [Char]) -> Refusal? {
  claim (result is none) == @fits(value)
  claim if result is none { all_storable(value) and @can_hold(value, value.size) }
  claim if result is some(reason) { @is_reason(reason, value) }

  // This looks at sizes first, so a huge paste is refused without being laid out.
  proof fitting_value_is_held(self, value)
  if @has_room(value, value.size) { return none }
  choice = @choose(value) else return :no_mask
  is_too_long = value.count(is_storable) > choice.mask.capacity()
  if is_too_long { :too_long } else { :wrong_character }
}
