// What the user sees can be pasted back. The program never calls this: it's here to be proved.
import ../characters {
  all_storable, bare, is_blank, is_letter_or_digit, is_mark, is_storable, trim, trimmed, unmarked,
}
import ../entry { Entry }
import ../field { Field, beginning_has_room }
import ../grouping { shows_separators }
import ../labels { is_label_until, label_size, pasted_number }
import ../layout { displayed }
import ../mask { Mask }

// Copies an entry's display, with or without the spaces at its ends, and pastes it into the same
// field while that's empty.
pub fn pastes_back(copied: Entry, take empty: Entry, is_trimmed: Bool) -> Bool {
  proved require identical(empty.field, copied.field) and empty.value == []
  claim if copied.view.layout.status != :mismatch { result }

  if copied.view.layout.status == :mismatch { return false }
  display = copied.view.layout.display
  text: [Char] = if is_trimmed { trim(display) } else { display }
  prove copied.field.display_of(copied.value) == display
  number = trim(display)
  prove empty.field.entered(number) == copied.value and shows_separators(display, number, 0) by {
    display_is_entered(copied.field, copied.value)
    trimming_changes_nothing(copied.field, display, display)
  }

  prove pasted_number(empty.field.labels, text) == number by {
    display_is_entered(copied.field, copied.value)
    prove unmarked(text) == text
    prove trimmed(text) == number
    number_has_no_label(empty.field, number)
    prove label_size(empty.field.labels, number) == 0
  }

  outcome = empty.paste(text)
  outcome is not :refused(_) and empty.view.layout.display == display
}

proof fn number_has_no_label(field: Field, text: [Char]) {
  require field.fits(field.entered(text))
  claim every end: Int { not is_label_until(field.labels, text, end) }

  prove every size in 0..=text.size {
    not field.labels.has(text[..size].map(char => char.upper_ascii()))
  } by {
    word = text[..size].map(char => char.upper_ascii())
    if field.labels.has(word) {
      prove every char in text[..size] { not field.is_filler(char) }
      prove text == text[..size] + text[size..]
      prove field.entered(text) == word + field.entered(text[size..])
      beginning_has_room(field, word, field.entered(text[size..]))
    }
  }
}

proof fn display_is_entered(field: Field, value: [Char]) {
  require all_storable(value)

  spec display = field.display_of(value)
  claim field.entered(display) == value
  claim shows_separators(display, display, 0)
  claim every char in display { not is_mark(char) }

  prove every choice in field.choices {
    has_own_separators(choice.mask, displayed(choice.mask, value, 0, 0))
      and bare(displayed(choice.mask, value, 0, 0)) == value
  } by {
    separators_are_own(choice.mask, value, 0, 0)
  }

  prove bare(display) == value
  prove every char in display { is_storable(char) != field.is_filler(char) }
  prove every char in display { is_letter_or_digit(char) == is_storable(char) }
}

// A paste means the same without any whitespace and separators at its ends.
pub proof fn ends_change_nothing(
  field: Field,
  display: [Char],
  text: [Char],
  from: Int,
  to: Int,
  start: Int,
) {
  require 0 <= from <= to <= text.size
  require every char in text[..from] { field.is_filler(char) }
  require every char in text[to..] { field.is_filler(char) }
  claim field.entered(text[from..to]) == field.entered(text)
  claim if shows_separators(display, text, start) {
    shows_separators(display, text[from..to], start)
  }

  prove text == text[..from] + text[from..to] + text[to..]
  prove every char in text[..from] { not is_letter_or_digit(char) }
  prove every at in 0..to - from {
    text[from..to][..at].count(is_letter_or_digit) == text[..from + at].count(is_letter_or_digit)
  } by {
    prove text[..from + at] == text[..from] + text[from..to][..at]
  }
}

proof fn trimming_changes_nothing(field: Field, display: [Char], text: [Char]) {
  claim field.entered(trimmed(text)) == field.entered(text)
  claim if shows_separators(display, text, 0) { shows_separators(display, trimmed(text), 0) }

  first = text.find_where(char => not is_blank(char)) else 0
  last = text.find_last_where(char => not is_blank(char)) else -1
  ends_change_nothing(field, display, text, first, last + 1, 0)
}

spec fn has_own_separators(mask: Mask, display: [Char]) -> Bool {
  every char in display {
    is_storable(char)
      or (mask.has_separator(char) and not is_letter_or_digit(char) and not is_mark(char))
  }
}

proof fn separators_are_own(mask: Mask, value: [Char], at: Int, placed: Int) {
  require 0 <= at, 0 <= placed <= value.size, all_storable(value)
  decreases mask.steps.size - at
  claim has_own_separators(mask, displayed(mask, value, at, placed))
  claim bare(displayed(mask, value, at, placed)) == value[placed..]

  if at >= mask.steps.size { return }
  separators_are_own(mask, value, at + 1, placed)
  if placed < value.size { separators_are_own(mask, value, at + 1, placed + 1) }
  if mask.steps[at] is :open(close_at) { separators_are_own(mask, value, close_at + 1, placed) }
}
