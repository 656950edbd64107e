// Seven invisible marks are left out of a paste.
import server/scenarios
import ../characters { code_of }
import ./support/commands { expect_replay }
import ./support/helpers { mistake_in, replayed }
import ./support/sessions { Edit, Name, Pattern, Position, modeled }

table Mark      | char: Char {
  zero_width    | '\u{200b}'
  left_to_right | '\u{200e}'
  right_to_left | '\u{200f}'
  embedding     | '\u{202a}'
  embedding_end | '\u{202c}'
  word_joiner   | '\u{2060}'
  byte_order    | '\u{feff}'
}

test "marks may stand anywhere in a paste, even inside its label" with scenarios {
  field = "label IBAN\nmask AA99 9999 9999 9999 9999 99 when DE\ncheck iban\n"
  script = """
    paste \u{202a}DE89 3704 0044 0532 0130 001\u{202c}
    paste \u{200e}IB\u{200b}AN\u{200f}: \u{202a}DE89 3704\u{2060} 0044 0532 0130 00\u{202c}\u{feff}
    """
  stdout = """
    edit         display                         cursor  value                     mask  status
    paste        "|"                             0       ""                        -     incomplete (refused: too long)
    paste        "DE89 3704 0044 0532 0130 00|"  27      "DE89370400440532013000"  1     complete

    """
  expect_replay(field, script, stdout)
}

test "a mark is neither whitespace nor a separator, and can't be typed" with scenarios {
  field = "label Ref\nmask 99-99[9]\n"
  script = """
    paste \u{200e}\u{200f}
    type \u{200e}
    paste \u{202e}1234
    paste Ref\u{200b}12
    paste 1\u{200e}-234
    paste 1\u{200b}2-34\u{200e}
    """
  stdout = """
    edit         display      cursor  value    mask  status
    paste        "|"          0       ""       1     incomplete (no change)
    type U+200E  "|"          0       ""       1     incomplete (refused: doesn't fit the mask)
    paste        "|"          0       ""       1     incomplete (refused: doesn't fit the mask)
    paste        "|"          0       ""       1     incomplete (refused: doesn't fit the mask)
    paste        "|"          0       ""       1     incomplete (refused: separator out of place)
    paste        "12-34|"     5       "1234"   1     complete

    """
  expect_replay(field, script, stdout)
}

test "only the seven marks are left out, and only of a paste" {
  refused = `"|" 0 "" 1 incomplete (refused: doesn't fit the mask)`
  mark = each(Mark.all).char
  expect replayed("mask 99", "paste {mark} {mark}") == [`paste "|" 0 "" 1 incomplete (no change)`]
  expect replayed("mask 99", "type {mark}") == ["type {code_of(mark)} {refused}"]
  expect mistake_in("mask 9{mark}9")?.number == 1
  others =
    "\u{ad}\u{61c}\u{180e}\u{200c}\u{200d}\u{202b}\u{202d}\u{202e}\u{2061}\u{2066}\u{2069}\u{fe0f}"
  for other in others.chars {
    expect replayed("mask 99", "paste {other}12") == ["paste {refused}"]
  }
}

test "a mark neither hides a label nor makes one" {
  field_text = "label Ref\nmask 99"
  refused = `paste "|" 0 "" 1 incomplete (refused: too long)`
  expect replayed(field_text, "paste \u{200e} Ref 12") == [`paste "12|" 2 "12" 1 complete`]
  expect replayed(field_text, "paste Ref{each("", " \u{200e}")}") == [refused]
  expect replayed(field_text, "paste {each("", "\u{200e}")}\u{a0}Ref 12") == [refused]
}

// A mark may also land among the blanks around a paste, which a script leaves out.
test "marks are left out with their blanks, but other strays aren't" with scenarios {
  field = "label IBAN\nmask AA99 9999 9999 999 when NO\ncheck iban\n"
  script = """
    paste NO93-8601-1117-947
    paste IBAN \u{200e}
    paste \u{a0}IBAN NO93
    paste \u{200e} IBAN\u{a0}NO93 8601 1117 947
    """
  stdout = """
    edit         display                cursor  value              mask  status
    paste        "|"                    0       ""                 -     incomplete (refused: doesn't fit the mask)
    paste        "|"                    0       ""                 -     incomplete (refused: no mask starts this way)
    paste        "|"                    0       ""                 -     incomplete (refused: no mask starts this way)
    paste        "NO93 8601 1117 947|"  18      "NO9386011117947"  1     complete

    """
  expect_replay(field, script, stdout)
}

test "marks anywhere in a paste change nothing in a replay" (
  masks: [Pattern?; 4],
  names: [Name; 3],
  edits: [Edit; 40],
  marks: [(Position, Mark); 3],
) {
  (field_text, session) = modeled(masks, [], edits, names)
  marked_lines = session.lines.map(line => {
    text = line.strip_prefix("paste ") else return Text(line)
    var chars = " \t{text}\t ".char_list()
    for (position, mark) in marks { chars.insert(position % (chars.size + 1), mark.char) }
    "paste {Text.from_chars(chars)}"
  })

  expect replayed(field_text, marked_lines.join("\n")) == session.rows
}
