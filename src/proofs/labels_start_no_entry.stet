// No entry begins with one of its field's labels, unless it's a mismatch.
import ../entry { Entry }
import ../labels { Label }
import ../lemmas/fields { beginning_has_room }

pub proof fn no_entry_begins_with_label(entry: Entry, label: Label) {
  require entry.field.labels.has(label) and entry.view.layout.status != :mismatch
  claim not entry.value.starts_with(label)

  if entry.value.starts_with(label) {
    beginning_has_room(entry.field, label, entry.value[label.size..])
  }
}
