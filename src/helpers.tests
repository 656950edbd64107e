import ./field { Choice, Field }
import ./mask { Mask }

// Makes a field from pairs of a prefix and a mask.
pub fn field_of(masks: [(Str, Str)]) -> Field {
  var field = Field.new()
  for at, (prefix, source) in masks {
    field.add(Choice { prefix: prefix.char_list(), mask_number: at + 1, mask: Mask.parse(source) })
  }

  field
}
