// Reads a field file, whose lines are `mask MASK` or `mask MASK when PREFIX...`.
import ./field { Choice, Field }
import ./lines { Line }
import ./mask { Mask }

pub data NoMasks {}

fn add_mask(edit field: Field, line: Line, mask_number: Int) {
  if line.keyword != "mask" {
    fail line.invalid("expected a line that starts with \"mask\"")
  }

  // A mask has no small letters, so this can't cut one in two.
  (source, condition) = line.rest.cut_text("when")
  mask = Mask.parse(source.trim()) catch invalid { fail line.invalid(invalid.message()) }
  prefixes: List<Str> = if condition is some(words) { words.words().list() } else { [""] }
  if prefixes.is_empty() { fail line.invalid("\"when\" needs at least one prefix") }

  for prefix in prefixes {
    choice = Choice { prefix: prefix.upper_ascii().char_list(), mask_number, mask }
    field.add(choice) catch invalid { fail line.invalid(invalid.message()) }
  }
}

pub fn parse(text: Str) -> Field {
  var field = Field.new()
  for at, line in lines.read(text) { add_mask(edit field, line, at + 1) }
  if field.choices.is_empty() { fail NoMasks {} }
  field
}
