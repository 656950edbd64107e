// Makes the same edits in two fields that have the same masks, but may differ in their checks and
// labels. The entries are alike at the start, and each edit or move keeps them so.
import ../entry { Entry }
import ../field { Field }
import ../labels { pasted_number }

pub type Edit = type_key(Char) | paste(List<Char>) | backspace | delete | move_to(Int)

// The entries have the same masks, and show the same in all but their statuses.
pub spec fn are_alike(one: Entry, other: Entry) -> Bool {
  one.field.choices == other.field.choices
    and one.value == other.value
    and one.cursor == other.cursor
    and one.view.layout.display == other.view.layout.display
    and one.view.mask_number == other.view.mask_number
}

// If the edit is a paste, the fields find the same number in it.
pub spec fn read_alike(one: Field, other: Field, change: Edit) -> Bool {
  :paste(text) = change else return true
  pasted_number(one.labels, text) == pasted_number(other.labels, text)
}

pub fn start_both(one: Field, other: Field) -> (Entry, Entry) {
  proved require one.choices == other.choices
  claim are_alike(result.0, result.1)
  claim result.0.field == one and result.1.field == other

  entries = (Entry(one), Entry(other))
  proof displays_agree(entries.0, entries.1)
  entries
}

// Returns true if the edit had the same outcome in both.
pub fn edit_both(edit one: Entry, edit other: Entry, change: Edit) -> Bool {
  proved require are_alike(one, other) and read_alike(one.field, other.field, change)
  claim result and are_alike(one, other)
  claim identical(one.field, old one.field) and identical(other.field, old other.field)

  is_same = match change {
    :type_key(key) => one.type_key(key) == other.type_key(key)
    :paste(text) => {
      spec number = pasted_number(one.field.labels, text)
      prove one.field.entered(number) == other.field.entered(number)
      one.paste(text) == other.paste(text)
    }
    :backspace => one.backspace() == other.backspace()
    :delete => one.delete() == other.delete()
    :move_to(position) => {
      one.move_to(position)
      other.move_to(position)
      true
    }
  }

  prove is_same
  prove one.value == other.value
  proof displays_agree(one, other)
  prove one.cursor == other.cursor
    or (one.before_cursor() == other.before_cursor()
      and one.is_past_separators()
      and other.is_past_separators())
  proof cursors_agree(one, other)
  is_same
}

proof fn displays_agree(one: Entry, other: Entry) {
  require one.field.choices == other.field.choices and one.value == other.value
  claim one.view.mask_number == other.view.mask_number
  claim one.view.layout.display == other.view.layout.display
}

proof fn cursors_agree(one: Entry, other: Entry) {
  require one.view.layout.display == other.view.layout.display
  require one.before_cursor() == other.before_cursor()
  claim if one.is_past_separators() and other.is_past_separators() { one.cursor == other.cursor }
}
