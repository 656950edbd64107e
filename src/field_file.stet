// Reads a field file, whose lines are `mask MASK` or `mask MASK when PREFIX...`.
import ./field { Choice, Field }
import ./lines { Line }
import ./mask { Mask }

pub data NoMasks {}

// A "when" that's only part of a word stays in the mask, which is refused for its small letters.
fn cut_at_when(text: Str) -> (Str, Str?) {
  is_word = text.words().first_where(word => word.contains("when")) == "when"
  if is_word { text.cut_text("when") } else { (text, none) }
}

fn add_mask(edit field: Field, line: Line, mask_number: Int) {
  if line.keyword != "mask" {
    fail line.invalid("expected a line that starts with \"mask\"")
  }

  (source, condition) = cut_at_when(line.rest)
  mask = Mask.parse(source.trim()) catch invalid { fail line.invalid(invalid.message()) }
  prefixes: List<Str> = if condition is some(words) { words.words().list() } else { [""] }
  if prefixes.is_empty() { fail line.invalid("\"when\" needs at least one prefix") }

  for prefix in prefixes {
    choice = Choice { prefix: prefix.upper_ascii().char_list(), mask_number, mask }
    field.add(choice) catch invalid { fail line.invalid(invalid.message()) }
  }
}

pub fn parse(text: Str) -> Field {
  var field = Field.new()
  for at, line in lines.read(text) { add_mask(edit field, line, at + 1) }
  if field.choices.is_empty() { fail NoMasks {} }
  field
}
