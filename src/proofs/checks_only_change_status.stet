// Checks change nothing but whether an entry is called complete. By lemmas/side_by_side.stet, it's
// enough to show that both fields read every edit alike, and to compare the statuses.
import ../entry { Entry }
import ../field { Field }
import ../lemmas/side_by_side { Edit, are_alike, read_alike }

// The fields have the same masks and labels, and the first has no checks.
spec fn only_adds_checks(plain: Field, checked: Field) -> Bool {
  plain.choices == checked.choices
    and plain.labels == checked.labels
    and every number: Int { plain.checks_of(number).size == 0 }
}

pub proof fn checks_change_no_edit(plain: Field, checked: Field, change: Edit) {
  require only_adds_checks(plain, checked)
  claim read_alike(plain, checked, change)
}

pub proof fn checks_only_fail_complete_entries(plain: Entry, checked: Entry) {
  require only_adds_checks(plain.field, checked.field) and are_alike(plain, checked)
  claim plain.view.layout.status == checked.view.layout.status
    or (plain.view.layout.status == :complete and checked.view.layout.status is :fails_check(_, _))
}
