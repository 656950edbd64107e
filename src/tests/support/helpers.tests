// Helpers for the tests that call the modules directly.
import ../../field { Choice, Field }
import ../../field_file
import ../../lines { InvalidLine }
import ../../mask { Mask }
import ../../replay
import ../../script

// Makes a field from pairs of a prefix and a mask.
pub fn field_of(masks: [(Str, Str)]) -> Field {
  var field = Field.new()
  for at, (prefix, source) in masks {
    field.add(Choice { prefix: prefix.char_list(), mask_number: at + 1, mask: Mask.parse(source) })
  }

  field
}

// Returns the line that a field file is refused for, if there is one.
pub fn mistake_in(text: Str) -> InvalidLine? {
  _ = field_file.parse(text) catch InvalidLine(invalid) { return invalid }
  none
}

// Returns the rows under a replay's headings, without their padding.
pub fn rows_in(printed: Str) -> List<Text> {
  printed.lines()[1..].map(row => row.words().list().join(" "))
}

pub fn printed_replay(field_text: Str, script_text: Str) -> Text {
  var printed = ""
  replay.play(field_file.parse(field_text), script.parse(script_text), line => printed.add(line))
  printed
}

pub fn replayed(field_text: Str, script_text: Str) -> List<Text> {
  rows_in(printed_replay(field_text, script_text))
}

// Returns every text of up to `max_size` of these characters.
pub fn all_texts(alphabet: Str, max_size: Int) -> List<Text> {
  var texts: List<Text> = [""]
  if max_size == 0 { return texts }
  for rest in all_texts(alphabet, max_size - 1) {
    for first in alphabet.chars { texts.push("{first}{rest}") }
  }

  texts
}

pub fn small_masks() -> List<Mask> {
  var masks = List<Mask>()
  for source in all_texts("9X-[]", 7) {
    masks.push(Mask.parse(source) catch _ { continue })
  }

  masks
}
