// Labels change nothing but a paste that begins with one. By lemmas/side_by_side.stet, it's enough
// to show that both fields read every other edit alike, and to compare the statuses.
import ../characters { cleaned }
import ../entry { Entry }
import ../field { Field }
import ../labels { is_label_until }
import ../lemmas/side_by_side { Edit, are_alike, read_alike }

spec fn differ_only_in_labels(plain: Field, labeled: Field) -> Bool {
  plain.choices == labeled.choices
    and every number: Int { plain.checks_of(number) == labeled.checks_of(number) }
}

pub proof fn labels_change_no_other_edit(plain: Field, labeled: Field, change: Edit) {
  require plain.labels.is_empty()
  require if change is :paste(text) {
    every end: Int { not is_label_until(labeled.labels, cleaned(text), end) }
  }

  claim read_alike(plain, labeled, change)
}

pub proof fn labels_change_no_status(plain: Entry, labeled: Entry) {
  require differ_only_in_labels(plain.field, labeled.field) and are_alike(plain, labeled)
  claim plain.view == labeled.view

  prove plain.view.layout.status == labeled.view.layout.status
}
