// Checks change nothing but whether an entry is called complete. That's so in the empty field, and
// each edit or move keeps it so. The program never calls this: it's here to be proved.
import ../entry { Entry }
import ../field { Field, View }
import ../labels { pasted_number }

// The fields have the same masks and labels, and the first has no checks.
spec fn only_adds_checks(plain: Field, checked: Field) -> Bool {
  plain.choices == checked.choices
    and plain.labels == checked.labels
    and every number: Int { plain.checks_of(number).size == 0 }
}

spec fn look_alike(plain: View, checked: View) -> Bool {
  has_failed = plain.layout.status == :complete and checked.layout.status is :fails_check(_, _)
  plain.layout.display == checked.layout.display
    and plain.mask_number == checked.mask_number
    and (plain.layout.status == checked.layout.status or has_failed)
}

spec fn are_alike(plain: Entry, checked: Entry) -> Bool {
  only_adds_checks(plain.field, checked.field)
    and plain.value == checked.value
    and plain.cursor == checked.cursor
    and look_alike(plain.view, checked.view)
}

pub fn start_both(plain: Field, checked: Field) -> (Entry, Entry) {
  proved require only_adds_checks(plain, checked)
  claim are_alike(result.0, result.1)

  (Entry(plain), Entry(checked))
}

pub type Edit = type_key(Char) | paste(List<Char>) | backspace | delete | move_to(Int)

// Returns true if the edit had the same outcome in both.
pub fn edit_both(edit plain: Entry, edit checked: Entry, change: Edit) -> Bool {
  proved require are_alike(plain, checked)
  claim result and are_alike(plain, checked)

  match change {
    :type_key(key) => plain.type_key(key) == checked.type_key(key)
    :paste(text) => {
      prove pasted_number(plain.field.labels, text) == pasted_number(checked.field.labels, text)
      plain.paste(text) == checked.paste(text)
    }
    :backspace => plain.backspace() == checked.backspace()
    :delete => plain.delete() == checked.delete()
    :move_to(position) => {
      plain.move_to(position)
      checked.move_to(position)
      true
    }
  }
}
