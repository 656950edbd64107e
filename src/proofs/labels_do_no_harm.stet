// What labels may change. The program never calls this: it's here to be proved.
import ../characters { cleaned, is_blank, unmarked }
import ./display_pastes_back { ends_change_nothing }
import ../entry { Entry }
import ../field { Field, beginning_has_room, fitting_value_is_held }
import ../labels { Label, is_label_until, label_size, pasted_number }
import ../specs/action_effects { goes_in }
import ./checks_only_change_status { Edit }

pub proof fn no_entry_begins_with_label(entry: Entry, label: Label) {
  require entry.field.labels.has(label) and entry.view.layout.status != :mismatch
  claim not entry.value.starts_with(label)

  if entry.value.starts_with(label) {
    beginning_has_room(entry.field, label, entry.value[label.size..])
  }
}

// Pastes a number alone, and then with the label that's in front of it, which ends at `start`.
pub fn label_never_refuses(entry: Entry, text: [Char], start: Int) -> Bool {
  proved require 0 <= start <= text.size and is_label_until(entry.field.labels, text, start)

  // A number has no label to leave out.
  proved require label_size(entry.field.labels, cleaned(text[start..])) == 0
  claim result

  var alone = copy entry, labeled = copy entry
  spec number = cleaned(text[start..])
  if alone.paste(text[start..]) != :done { return true }
  spec kept = cleaned(text)
  proof label_is_kept(entry.field.labels, text, start)
  proof goes_in_behind_label(entry, kept, kept.size - number.size)
  labeled.paste(text) == :done
}

// Without its marks and the blanks at its ends, a labeled number is still that number behind a
// label.
proof fn label_is_kept(labels: Set<Label>, text: [Char], start: Int) {
  require 0 <= start <= text.size and is_label_until(labels, text, start)
  require cleaned(text[start..]).size > 0

  spec number = cleaned(text[start..])
  spec kept = cleaned(text)
  claim kept.size >= number.size and kept[kept.size - number.size..] == number
  claim is_label_until(labels, kept, kept.size - number.size)

  label = text[..start]
  rest = unmarked(text[start..])
  first = rest.find_where(char => not is_blank(char)) else 0
  last = rest.find_last_where(char => not is_blank(char)) else 0
  prove unmarked(label) == label
  prove not is_blank(label[0])
  prove kept == label + rest[..last + 1]
  prove kept.size - number.size == start + first
}

proof fn goes_in_behind_label(entry: Entry, text: [Char], start: Int) {
  require 0 <= start <= text.size and is_label_until(entry.field.labels, text, start)
  require goes_in(entry, text[start..])
  claim goes_in(entry, text[label_size(entry.field.labels, text)..])

  end = label_size(entry.field.labels, text)
  prove start <= end
  prove every at in start..end { text[at].is_space() or text[at] == ':' }
  goes_in_without_gap(entry, text[start..], end - start)
}

// A number may itself begin with whitespace or a colon, which a label would take.
proof fn goes_in_without_gap(entry: Entry, number: [Char], size: Int) {
  require 0 <= size <= number.size and goes_in(entry, number)
  require every at in 0..size { number[at].is_space() or number[at] == ':' }
  claim goes_in(entry, number[size..])

  whole = entry.before_cursor() + entry.field.entered(number) + entry.after_cursor()
  fitting_value_is_held(entry.field, whole)
  prove not entry.field.entered(number).has(':')
  display = entry.field.display_of(whole)
  ends_change_nothing(entry.field, display, number, size, number.size, entry.before_cursor().size)
}

spec fn differ_only_in_labels(plain: Field, labeled: Field) -> Bool {
  plain.choices == labeled.choices
    and every number: Int { plain.checks_of(number) == labeled.checks_of(number) }
}

spec fn are_alike(plain: Entry, labeled: Entry) -> Bool {
  differ_only_in_labels(plain.field, labeled.field)
    and plain.value == labeled.value
    and plain.cursor == labeled.cursor
    and plain.view == labeled.view
}

pub fn start_both(plain: Field, labeled: Field) -> (Entry, Entry) {
  proved require differ_only_in_labels(plain, labeled)
  claim are_alike(result.0, result.1)

  (Entry(plain), Entry(labeled))
}

// Returns true if the edit had the same outcome in both.
pub fn edit_both(edit plain: Entry, edit labeled: Entry, change: Edit) -> Bool {
  proved require are_alike(plain, labeled) and plain.field.labels.is_empty()
  proved require if change is :paste(text) {
    every end: Int { not is_label_until(labeled.field.labels, cleaned(text), end) }
  }

  claim result and are_alike(plain, labeled)

  is_same = match change {
    :type_key(key) => plain.type_key(key) == labeled.type_key(key)
    :paste(text) => {
      spec number = cleaned(text)
      prove pasted_number(plain.field.labels, text) == number
      prove pasted_number(labeled.field.labels, text) == number
      prove plain.field.entered(number) == labeled.field.entered(number)
      plain.paste(text) == labeled.paste(text)
    }
    :backspace => plain.backspace() == labeled.backspace()
    :delete => plain.delete() == labeled.delete()
    :move_to(position) => {
      plain.move_to(position)
      labeled.move_to(position)
      true
    }
  }

  prove is_same
  prove plain.value == labeled.value
  proof views_agree(plain, labeled)
  prove plain.cursor == labeled.cursor
    or (plain.before_cursor() == labeled.before_cursor()
      and plain.is_past_separators()
      and labeled.is_past_separators())
  proof cursors_agree(plain, labeled)
  is_same
}

proof fn views_agree(plain: Entry, labeled: Entry) {
  require differ_only_in_labels(plain.field, labeled.field) and plain.value == labeled.value
  claim plain.view == labeled.view

  prove plain.view.mask_number == labeled.view.mask_number
  prove plain.view.layout.display == labeled.view.layout.display
  prove plain.view.layout.status == labeled.view.layout.status
}

proof fn cursors_agree(plain: Entry, labeled: Entry) {
  require plain.view == labeled.view and plain.before_cursor() == labeled.before_cursor()
  claim if plain.is_past_separators() and labeled.is_past_separators() {
    plain.cursor == labeled.cursor
  }
}
