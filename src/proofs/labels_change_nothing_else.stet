// Labels change nothing but a paste that begins with one.
import ../characters { cleaned }
import ../entry { Entry }
import ../field { Field }
import ../labels { is_label_until, pasted_number }
import ./checks_only_change_status { Edit }

spec fn differ_only_in_labels(plain: Field, labeled: Field) -> Bool {
  plain.choices == labeled.choices
    and every number: Int { plain.checks_of(number) == labeled.checks_of(number) }
}

spec fn are_alike(plain: Entry, labeled: Entry) -> Bool {
  differ_only_in_labels(plain.field, labeled.field)
    and plain.value == labeled.value
    and plain.cursor == labeled.cursor
    and plain.view == labeled.view
}

pub fn start_both(plain: Field, labeled: Field) -> (Entry, Entry) {
  proved require differ_only_in_labels(plain, labeled)
  claim are_alike(result.0, result.1)

  (Entry(plain), Entry(labeled))
}

// Returns true if the edit had the same outcome in both.
pub fn edit_both(edit plain: Entry, edit labeled: Entry, change: Edit) -> Bool {
  proved require are_alike(plain, labeled) and plain.field.labels.is_empty()
  proved require if change is :paste(text) {
    every end: Int { not is_label_until(labeled.field.labels, cleaned(text), end) }
  }

  claim result and are_alike(plain, labeled)

  is_same = match change {
    :type_key(key) => plain.type_key(key) == labeled.type_key(key)
    :paste(text) => {
      spec number = cleaned(text)
      prove pasted_number(plain.field.labels, text) == number
      prove pasted_number(labeled.field.labels, text) == number
      prove plain.field.entered(number) == labeled.field.entered(number)
      plain.paste(text) == labeled.paste(text)
    }
    :backspace => plain.backspace() == labeled.backspace()
    :delete => plain.delete() == labeled.delete()
    :move_to(position) => {
      plain.move_to(position)
      labeled.move_to(position)
      true
    }
  }

  prove is_same
  prove plain.value == labeled.value
  proof views_agree(plain, labeled)
  prove plain.cursor == labeled.cursor
    or (plain.before_cursor() == labeled.before_cursor()
      and plain.is_past_separators()
      and labeled.is_past_separators())
  proof cursors_agree(plain, labeled)
  is_same
}

proof fn views_agree(plain: Entry, labeled: Entry) {
  require differ_only_in_labels(plain.field, labeled.field) and plain.value == labeled.value
  claim plain.view == labeled.view

  prove plain.view.mask_number == labeled.view.mask_number
  prove plain.view.layout.display == labeled.view.layout.display
  prove plain.view.layout.status == labeled.view.layout.status
}

proof fn cursors_agree(plain: Entry, labeled: Entry) {
  require plain.view == labeled.view and plain.before_cursor() == labeled.before_cursor()
  claim if plain.is_past_separators() and labeled.is_past_separators() {
    plain.cursor == labeled.cursor
  }
}
