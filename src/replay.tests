import ./tests/support/helpers { mistake_in, printed_replay, replayed }
import ./tests/support/model
import ./tests/support/sessions {
  Character, CheckLine, Edit, Name, Pattern, Position, Slot, allowed_labels, field_text_and_rules,
  modeled, with_labels,
}

test "a replay prints what the model does" (masks: [Pattern?; 4], edits: [Edit; 40]) {
  (field_text, session) = modeled(masks, [], edits)
  expect replayed(field_text, session.lines.join("\n")) == session.rows
}

test "labels are left out as the model says, and change no other paste" (
  masks: [Pattern?; 4],
  checks: [(Slot, CheckLine); 2],
  names: [Name; 3],
  edits: [Edit; 40],
) {
  (labeled_field, session) = modeled(masks, checks, edits, names)
  labels = session.model.labels
  expect replayed(labeled_field, session.lines.join("\n")) == session.rows

  (plain_field, _) = modeled(masks, checks, [])
  script_text = session.lines
    .filter(line => model.after_label(labels, model.as_pasted(line.trim_prefix("paste "))) is none)
    .join("\n")
  expect replayed(labeled_field, script_text) == replayed(plain_field, script_text)
}

test "a field is refused for the first label that the model doesn't allow" (
  masks: [Pattern?; 4],
  above: Name,
  below: [Name; 2],
) {
  (plain_field, session) = modeled(masks, [], [])
  text = with_labels("label {above.text}\n{plain_field}", below.map(name => Text(name.text)))
  first_refused = text.lines().find_where(line => {
    line.strip_prefix("label ") is some(label)
      and not model.allows_label(session.model.rules, label)
  })

  expect mistake_in(text)?.number == first_refused.map(at => at + 1)
}

table Mark      | char: Char {
  zero_width    | '\u{200b}'
  left_to_right | '\u{200e}'
  right_to_left | '\u{200f}'
  embedding     | '\u{202a}'
  embedding_end | '\u{202c}'
  word_joiner   | '\u{2060}'
  byte_order    | '\u{feff}'
}

// A mark may also land among the blanks around a paste, which a script leaves out.
test "marks anywhere in a paste change nothing in a replay" (
  masks: [Pattern?; 4],
  names: [Name; 3],
  edits: [Edit; 40],
  marks: [(Position, Mark); 3],
) {
  (field_text, session) = modeled(masks, [], edits, names)
  marked_lines = session.lines.map(line => {
    text = line.strip_prefix("paste ") else return Text(line)
    var chars = " \t{text}\t ".char_list()
    for (position, mark) in marks { chars.insert(position % (chars.size + 1), mark.char) }
    "paste {Text.from_chars(chars)}"
  })

  expect replayed(field_text, marked_lines.join("\n")) == session.rows
}

test "a long paste goes in whole, or is refused whole" {
  size = each(34, 35, 64, 255, 256, 257)
  mask = "mask {"X".repeat(size)}"
  text = "7".repeat(size - 1) + "Z"
  expect replayed(mask, "paste {text}") == ["paste \"{text}|\" {size} \"{text}\" 1 complete"]
  expect replayed(mask, "paste {text}7") == [`paste "|" 0 "" 1 incomplete (refused: too long)`]
}

test "columns line up when a separator is wide, or takes several bytes" {
  expect printed_replay("mask €9－9－9", "type 12") == """
    edit         display      cursor  value  mask  status
    type 1       "€1－|"      3       "1"    1     incomplete
    type 2       "€1－2－|"   5       "12"   1     incomplete

    """
}

test "a field is refused if a display could begin with its label" {
  mask =
    each("XXX XXX", "AAA 999", "AAA:999", "AAA : 999", "[9] AAA 99", "AAA 99\ncheck luhn from 4")
  expect mistake_in("label Ref\nmask {mask}")?.number == 1
}

test "a label is left out even where it could be part of the value" {
  field_text = "label Ref\nmask 9XX XXX"
  text = each("REF 12B", "Ref 12B", "REF 12b", "REF: 12B", "REF  12B", "REF 1 2B", "REF\u{a0}12B")
  expect replayed(field_text, "paste {text}") == [`paste "12B |" 4 "12B" 1 incomplete`]
  expect replayed(field_text, "type 9\npaste REF 1")[1] == `paste "91|" 2 "91" 1 incomplete`
  expect replayed(field_text, "paste REF 1234") == [`paste "123 4|" 5 "1234" 1 incomplete`]
}

test "only the seven marks are left out, and only of a paste" {
  refused = `"|" 0 "" 1 incomplete (refused: doesn't fit the mask)`
  mark = each(Mark.all).char
  expect replayed("mask 99", "paste {mark} {mark}") == [`paste "|" 0 "" 1 incomplete (no change)`]
  expect replayed("mask 99", "type {mark}") == ["type {code_of(mark)} {refused}"]
  expect mistake_in("mask 9{mark}9")?.number == 1
  others =
    "\u{ad}\u{61c}\u{180e}\u{200c}\u{200d}\u{202b}\u{202d}\u{202e}\u{2061}\u{2066}\u{2069}\u{fe0f}"
  for other in others.chars {
    expect replayed("mask 99", "paste {other}12") == ["paste {refused}"]
  }
}

test "a mark neither hides a label nor makes one" {
  field_text = "label Ref\nmask 99"
  refused = `paste "|" 0 "" 1 incomplete (refused: too long)`
  expect replayed(field_text, "paste \u{200e} Ref 12") == [`paste "12|" 2 "12" 1 complete`]
  expect replayed(field_text, "paste Ref{each("", " \u{200e}")}") == [refused]
  expect replayed(field_text, "paste {each("", "\u{200e}")}\u{a0}Ref 12") == [refused]
}
