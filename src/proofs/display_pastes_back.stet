// What the user sees can be pasted back.
import ../characters {
  all_storable, bare, is_letter_or_digit, is_mark, is_storable, trim, trimmed, unmarked,
}
import ../entry { Entry }
import ../field { Field }
import ../grouping { shows_separators }
import ../labels { is_label_until, label_size, pasted_number }
import ../layout { displayed }
import ../lemmas/fields { beginning_has_room }
import ../lemmas/pastes { trimming_changes_nothing }
import ../mask { Mask }

// Copies an entry's display, with or without the spaces at its ends, and pastes it into the same
// field while that's empty.
pub fn pastes_back(copied: Entry, take empty: Entry, is_trimmed: Bool) -> Bool {
  proved require identical(empty.field, copied.field) and empty.value == []
  claim if copied.view.layout.status != :mismatch { result }

  if copied.view.layout.status == :mismatch { return false }
  display = copied.view.layout.display
  text: [Char] = if is_trimmed { trim(display) } else { display }
  prove copied.field.display_of(copied.value) == display
  number = trim(display)
  prove empty.field.entered(number) == copied.value and shows_separators(display, number, 0) by {
    display_is_entered(copied.field, copied.value)
    trimming_changes_nothing(copied.field, display, display)
  }

  prove pasted_number(empty.field.labels, text) == number by {
    display_is_entered(copied.field, copied.value)
    prove unmarked(text) == text
    prove trimmed(text) == number
    number_has_no_label(empty.field, number)
    prove label_size(empty.field.labels, number) == 0
  }

  prove empty.before_cursor() == [] and empty.after_cursor() == []
  outcome = empty.paste(text)
  prove outcome is not :refused(_)
  prove empty.value == copied.value
  outcome is not :refused(_) and empty.view.layout.display == display
}

proof fn number_has_no_label(field: Field, text: [Char]) {
  require field.fits(field.entered(text))
  claim every end: Int { not is_label_until(field.labels, text, end) }

  prove every size in 0..=text.size {
    not field.labels.has(text[..size].map(char => char.upper_ascii()))
  } by {
    word = text[..size].map(char => char.upper_ascii())
    if field.labels.has(word) {
      prove every char in text[..size] { not field.is_filler(char) }
      prove text == text[..size] + text[size..]
      prove field.entered(text) == word + field.entered(text[size..])
      beginning_has_room(field, word, field.entered(text[size..]))
    }
  }
}

proof fn display_is_entered(field: Field, value: [Char]) {
  require all_storable(value)

  spec display = field.display_of(value)
  claim field.entered(display) == value
  claim shows_separators(display, display, 0)
  claim every char in display { not is_mark(char) }

  prove every choice in field.choices {
    has_own_separators(choice.mask, displayed(choice.mask, value, 0, 0))
      and bare(displayed(choice.mask, value, 0, 0)) == value
  } by {
    separators_are_own(choice.mask, value, 0, 0)
  }

  prove bare(display) == value
  prove every char in display { is_storable(char) != field.is_filler(char) }
  prove every char in display { is_letter_or_digit(char) == is_storable(char) }
}

spec fn has_own_separators(mask: Mask, display: [Char]) -> Bool {
  every char in display {
    is_storable(char)
      or (mask.has_separator(char) and not is_letter_or_digit(char) and not is_mark(char))
  }
}

proof fn separators_are_own(mask: Mask, value: [Char], at: Int, placed: Int) {
  require 0 <= at, 0 <= placed <= value.size, all_storable(value)
  decreases mask.steps.size - at
  claim has_own_separators(mask, displayed(mask, value, at, placed))
  claim bare(displayed(mask, value, at, placed)) == value[placed..]

  if at >= mask.steps.size { return }
  separators_are_own(mask, value, at + 1, placed)
  if placed < value.size { separators_are_own(mask, value, at + 1, placed + 1) }
  if mask.steps[at] is :open(close_at) { separators_are_own(mask, value, close_at + 1, placed) }
}
