// What the user sees can be pasted back. The program never calls this: it's here to be proved.
import ./characters { all_storable, bare, is_storable }
import ./entry { Entry }
import ./field { Field }
import ./grouping { shows_separators }
import ./layout { displayed }
import ./mask { Mask }

// Copies an entry's display, and pastes it into the same field while that's empty.
pub fn pastes_back(copied: Entry, take empty: Entry) -> Bool {
  proved require identical(empty.field, copied.field) and empty.value == []
  claim if copied.view.layout.status != :mismatch { result }

  display = copied.view.layout.display
  proof display_is_entered(copied)
  prove copied.field.display_of(copied.value) == display
  prove if copied.view.layout.status != :mismatch { empty.field.is_display(display) }
  prove if copied.view.layout.status != :mismatch {
    display[empty.number_start(display)..] == display
  }

  outcome = empty.paste(display)
  outcome is not :refused(_) and empty.view.layout.display == display
}

proof fn display_is_entered(entry: Entry) {
  spec display = entry.view.layout.display
  claim entry.field.entered(display) == entry.value
  claim shows_separators(display, display, 0)

  prove every choice in entry.field.choices {
    has_own_separators(choice.mask, displayed(choice.mask, entry.value, 0, 0))
  } by {
    separators_are_own(choice.mask, entry.value, 0, 0)
  }

  prove every char in display { is_storable(char) != entry.field.is_filler(char) }
  prove every char in display { is_storable(char.upper_ascii()) == is_storable(char) }
}

spec fn has_own_separators(mask: Mask, display: [Char]) -> Bool {
  every char in display {
    is_storable(char) or (mask.has_separator(char) and not is_storable(char.upper_ascii()))
  }
}

proof fn separators_are_own(mask: Mask, value: [Char], at: Int, placed: Int) {
  require 0 <= at, 0 <= placed <= value.size, all_storable(value)
  decreases mask.steps.size - at
  claim has_own_separators(mask, displayed(mask, value, at, placed))

  if at >= mask.steps.size { return }
  separators_are_own(mask, value, at + 1, placed)
  if placed < value.size { separators_are_own(mask, value, at + 1, placed + 1) }
  if mask.steps[at] is :open(close_at) { separators_are_own(mask, value, close_at + 1, placed) }
}
