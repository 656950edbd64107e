// A number that goes in alone also goes in behind a label.
import ../characters { cleaned, is_blank, unmarked }
import ../entry { Entry }
import ../labels { Label, is_label_until, label_size }
import ../lemmas/fields { fitting_value_is_held }
import ../lemmas/pastes { ends_change_nothing }
import ../specs/paste_acceptance { goes_in }

// Pastes a number alone, and then with the label that's in front of it, which ends at `start`.
pub fn label_never_refuses(entry: Entry, text: [Char], start: Int) -> Bool {
  proved require 0 <= start <= text.size and is_label_until(entry.field.labels, text, start)

  // A number has no label to leave out.
  proved require label_size(entry.field.labels, cleaned(text[start..])) == 0
  claim result

  var alone = copy entry, labeled = copy entry
  spec number = cleaned(text[start..])
  if alone.paste(text[start..]) != :done { return true }
  spec kept = cleaned(text)
  proof label_is_kept(entry.field.labels, text, start)
  proof goes_in_behind_label(entry, kept, kept.size - number.size)
  labeled.paste(text) == :done
}

// Without its marks and the blanks at its ends, a labeled number is still that number behind a
// label.
proof fn label_is_kept(labels: Set<Label>, text: [Char], start: Int) {
  require 0 <= start <= text.size and is_label_until(labels, text, start)
  require cleaned(text[start..]).size > 0

  spec number = cleaned(text[start..])
  spec kept = cleaned(text)
  claim kept.size >= number.size and kept[kept.size - number.size..] == number
  claim is_label_until(labels, kept, kept.size - number.size)

  label = text[..start]
  rest = unmarked(text[start..])
  last = rest.find_last_where(char => not is_blank(char)) else 0
  prove unmarked(label) == label
  prove not is_blank(label[0])
  prove kept == label + rest[..last + 1]
}

proof fn goes_in_behind_label(entry: Entry, text: [Char], start: Int) {
  require 0 <= start <= text.size and is_label_until(entry.field.labels, text, start)
  require goes_in(entry, text[start..])
  claim goes_in(entry, text[label_size(entry.field.labels, text)..])

  end = label_size(entry.field.labels, text)
  prove every at in start..end { text[at].is_space() or text[at] == ':' }
  goes_in_without_gap(entry, text[start..], end - start)
}

// A number may itself begin with whitespace or a colon, which a label would take.
proof fn goes_in_without_gap(entry: Entry, number: [Char], size: Int) {
  require 0 <= size <= number.size and goes_in(entry, number)
  require every at in 0..size { number[at].is_space() or number[at] == ':' }
  claim goes_in(entry, number[size..])

  whole = entry.before_cursor() + entry.field.entered(number) + entry.after_cursor()
  fitting_value_is_held(entry.field, whole)
  prove not entry.field.entered(number).has(':')
  display = entry.field.display_of(whole)
  ends_change_nothing(entry.field, display, number, size, number.size, entry.before_cursor().size)
}
