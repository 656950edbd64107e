// What labels may change. The program never calls this: it's here to be proved.
import ./copying { display_is_entered, ends_change_nothing, trimming_changes_nothing }
import ./entry { Entry }
import ./field { Field, fitting_value_is_held }
import ./labels { is_label_until, label_size }
import ./meaning { goes_in }

// Pastes a number alone, and then with the label that's in front of it, which ends at `start`.
pub fn label_never_refuses(entry: Entry, text: [Char], start: Int) -> Bool {
  proved require 0 <= start <= text.size and is_label_until(entry.field.labels, text, start)
  proved require entry.number_start(text[start..]) == 0  // A number has no label to leave out.
  claim result

  var alone = copy entry, labeled = copy entry
  number = text[start..]
  prove number[entry.number_start(number)..] == number
  if alone.paste(number) != :done { return true }
  prove goes_in(entry, number)
  end = entry.number_start(text)
  if end == 0 {
    prove label_size(entry.field.labels, text) > 0
    prove text[0] is 'A'..='Z' | 'a'..='z'
    proof display_goes_in(entry, text)
  } else {
    prove start <= end
    prove every at in start..end { text[at].is_space() or text[at] == ':' }
    proof goes_in_without_gap(entry, number, end - start)
    prove number[end - start..] == text[end..]
  }

  prove goes_in(entry, text[end..])
  labeled.paste(text) == :done
}

proof fn display_goes_in(entry: Entry, text: [Char]) {
  require entry.value == [] and entry.field.is_display(text)
  require text.size > 0 and text[0] is 'A'..='Z' | 'a'..='z'
  claim goes_in(entry, text)

  value = entry.field.entered(text)
  display = entry.field.display_of(value)
  fitting_value_is_held(entry.field, value)
  display_is_entered(entry.field, value)
  trimming_changes_nothing(entry.field, display, display)
  prove not entry.field.is_filler(text[0])
  prove entry.before_cursor() == [] and entry.after_cursor() == []
  prove entry.before_cursor() + value + entry.after_cursor() == value
}

// A number may itself begin with whitespace or a colon, which a label would take.
proof fn goes_in_without_gap(entry: Entry, number: [Char], size: Int) {
  require 0 <= size <= number.size and goes_in(entry, number)
  require every at in 0..size { number[at].is_space() or number[at] == ':' }
  claim goes_in(entry, number[size..])

  whole = entry.before_cursor() + entry.field.entered(number) + entry.after_cursor()
  fitting_value_is_held(entry.field, whole)
  prove not entry.field.entered(number).has(':')
  prove every at in 0..size { entry.field.is_filler(number[at]) }
  display = entry.field.display_of(whole)
  ends_change_nothing(entry.field, display, number, size, number.size, entry.before_cursor().size)
}
