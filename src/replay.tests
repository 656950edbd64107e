import ./tests/support/helpers { mistake_in, printed_replay, replayed }
import ./tests/support/sessions {
  Character, CheckLine, Edit, Name, Pattern, Position, Slot, allowed_labels, field_text_and_rules,
  modeled, with_labels,
}

test "a replay prints what the model does" (masks: [Pattern?; 4], edits: [Edit; 40]) {
  (field_text, session) = modeled(masks, [], edits)
  expect replayed(field_text, session.lines.join("\n")) == session.rows
}

table Mark      | char: Char {
  zero_width    | '\u{200b}'
  left_to_right | '\u{200e}'
  right_to_left | '\u{200f}'
  embedding     | '\u{202a}'
  embedding_end | '\u{202c}'
  word_joiner   | '\u{2060}'
  byte_order    | '\u{feff}'
}

// A mark may also land among the blanks around a paste, which a script leaves out.
test "marks anywhere in a paste change nothing in a replay" (
  masks: [Pattern?; 4],
  names: [Name; 3],
  edits: [Edit; 40],
  marks: [(Position, Mark); 3],
) {
  (field_text, session) = modeled(masks, [], edits, names)
  marked_lines = session.lines.map(line => {
    text = line.strip_prefix("paste ") else return Text(line)
    var chars = " \t{text}\t ".char_list()
    for (position, mark) in marks { chars.insert(position % (chars.size + 1), mark.char) }
    "paste {Text.from_chars(chars)}"
  })

  expect replayed(field_text, marked_lines.join("\n")) == session.rows
}

test "a long paste goes in whole, or is refused whole" {
  size = each(34, 35, 64, 255, 256, 257)
  mask = "mask {"X".repeat(size)}"
  text = "7".repeat(size - 1) + "Z"
  expect replayed(mask, "paste {text}") == ["paste \"{text}|\" {size} \"{text}\" 1 complete"]
  expect replayed(mask, "paste {text}7") == [`paste "|" 0 "" 1 incomplete (refused: too long)`]
}

test "columns line up when a separator is wide, or takes several bytes" {
  expect printed_replay("mask €9－9－9", "type 12") == """
    edit         display      cursor  value  mask  status
    type 1       "€1－|"      3       "1"    1     incomplete
    type 2       "€1－2－|"   5       "12"   1     incomplete

    """
}

test "only the seven marks are left out, and only of a paste" {
  refused = `"|" 0 "" 1 incomplete (refused: doesn't fit the mask)`
  mark = each(Mark.all).char
  expect replayed("mask 99", "paste {mark} {mark}") == [`paste "|" 0 "" 1 incomplete (no change)`]
  expect replayed("mask 99", "type {mark}") == ["type {code_of(mark)} {refused}"]
  expect mistake_in("mask 9{mark}9")?.number == 1
  others =
    "\u{ad}\u{61c}\u{180e}\u{200c}\u{200d}\u{202b}\u{202d}\u{202e}\u{2061}\u{2066}\u{2069}\u{fe0f}"
  for other in others.chars {
    expect replayed("mask 99", "paste {other}12") == ["paste {refused}"]
  }
}

test "a mark neither hides a label nor makes one" {
  field_text = "label Ref\nmask 99"
  refused = `paste "|" 0 "" 1 incomplete (refused: too long)`
  expect replayed(field_text, "paste \u{200e} Ref 12") == [`paste "12|" 2 "12" 1 complete`]
  expect replayed(field_text, "paste Ref{each("", " \u{200e}")}") == [refused]
  expect replayed(field_text, "paste {each("", "\u{200e}")}\u{a0}Ref 12") == [refused]
}
