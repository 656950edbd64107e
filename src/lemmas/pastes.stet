// What may be left off the ends of a paste.
import ../characters { is_blank, is_letter_or_digit, trimmed }
import ../field { Field }
import ../grouping { shows_separators }

// A paste means the same without any whitespace and separators at its ends.
pub proof fn ends_change_nothing(
  field: Field,
  display: [Char],
  text: [Char],
  from: Int,
  to: Int,
  start: Int,
) {
  require 0 <= from <= to <= text.size
  require every char in text[..from] { field.is_filler(char) }
  require every char in text[to..] { field.is_filler(char) }
  claim field.entered(text[from..to]) == field.entered(text)
  claim if shows_separators(display, text, start) {
    shows_separators(display, text[from..to], start)
  }

  prove every char in text[..from] { not is_letter_or_digit(char) }
}

pub proof fn trimming_changes_nothing(field: Field, display: [Char], text: [Char]) {
  claim field.entered(trimmed(text)) == field.entered(text)
  claim if shows_separators(display, text, 0) { shows_separators(display, trimmed(text), 0) }

  first = text.find_where(char => not is_blank(char)) else 0
  last = text.find_last_where(char => not is_blank(char)) else -1
  ends_change_nothing(field, display, text, first, last + 1, 0)
}
