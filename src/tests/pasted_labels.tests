// A label at the start of a paste is left out.
import server/scenarios
import ./support/commands { expect_replay }
import ./support/helpers { replayed }
import ./support/model
import ./support/sessions { CheckLine, Edit, Name, Pattern, Slot, modeled }

test "only one label is left out, and only at the start of a paste" with scenarios {
  field = "label IBAN\nmask AA99 9999 9999 9999 9999 99 when DE\ncheck iban\n"
  script = """
    paste IBANDE89
    paste IBAN
    paste Konto: DE89
    paste IBAN: IBAN: DE89
    paste IBAN:: DE89
    paste DE89 IBAN: 3704
    type IBAN:
    paste IBAN: DE89 3704 0044 0532 0130 00
    """
  stdout = """
    edit         display                         cursor  value                     mask  status
    paste        "|"                             0       ""                        -     incomplete (refused: no mask starts this way)
    paste        "|"                             0       ""                        -     incomplete (refused: no mask starts this way)
    paste        "|"                             0       ""                        -     incomplete (refused: no mask starts this way)
    paste        "|"                             0       ""                        -     incomplete (refused: no mask starts this way)
    paste        "|"                             0       ""                        -     incomplete (refused: no mask starts this way)
    paste        "|"                             0       ""                        -     incomplete (refused: doesn't fit the mask)
    type I       "|"                             0       ""                        -     incomplete (refused: no mask starts this way)
    type B       "|"                             0       ""                        -     incomplete (refused: no mask starts this way)
    type A       "|"                             0       ""                        -     incomplete (refused: no mask starts this way)
    type N       "|"                             0       ""                        -     incomplete (refused: no mask starts this way)
    type :       "|"                             0       ""                        -     incomplete (refused: no mask starts this way)
    paste        "DE89 3704 0044 0532 0130 00|"  27      "DE89370400440532013000"  1     complete

    """
  expect_replay(field, script, stdout)
}

test "a label is left out wherever the cursor is, even if colons are separators" with scenarios {
  field = "label Ref\nmask 99:99:9\nlabel Reference\ncheck luhn\nlabel REF\n"
  script = "paste Reference: 15\nleft 2\npaste Ref:2:34\ndelete\ntype 4\n"
  stdout = """
    edit         display     cursor  value    mask  status
    paste        "15:|"      3       "15"     1     incomplete
    left 2       "1|5:"      1       "15"     1     incomplete
    paste        "12:34:|5"  6       "12345"  1     fails check 1
    delete       "12:34:|"   6       "1234"   1     incomplete
    type 4       "12:34:4|"  7       "12344"  1     complete

    """
  expect_replay(field, script, stdout)
}

test "a labeled number may still be refused, or fail a check" with scenarios {
  field = "label IBAN\nmask AA99 9999 9999 999 when NO\ncheck iban\n"
  script = """
    paste IBAN: NO93 8601 1117 9470
    paste IBAN FR14 2004
    paste iban : no93 8601 1117 948
    backspace
    type 7
    """
  stdout = """
    edit         display                cursor  value              mask  status
    paste        "|"                    0       ""                 -     incomplete (refused: too long)
    paste        "|"                    0       ""                 -     incomplete (refused: no mask starts this way)
    paste        "NO93 8601 1117 948|"  18      "NO9386011117948"  1     fails check 1
    backspace    "NO93 8601 1117 94|"   17      "NO938601111794"   1     incomplete
    type 7       "NO93 8601 1117 947|"  18      "NO9386011117947"  1     complete

    """
  expect_replay(field, script, stdout)
}

test "a label changes nothing about a number's separators" with scenarios {
  field = "label Branch\nlabel Account\nmask 99-99-99 9999999[9]\n"
  script = "paste Branch 601-613\npaste BRANCH:60-16-13\npaste Account:\npaste account 31926819\n"
  stdout = """
    edit         display                 cursor  value             mask  status
    paste        "|"                     0       ""                1     incomplete (refused: separator out of place)
    paste        "60-16-13 |"            9       "601613"          1     incomplete
    paste        "60-16-13 |"            9       "601613"          1     incomplete (no change)
    paste        "60-16-13 31926819|"    17      "60161331926819"  1     complete

    """
  expect_replay(field, script, stdout)
}

test "a label that could only stand later in a value is allowed, and left out" with scenarios {
  field = "label ID\nlabel Invoice\nmask AAA 999 when INV\nmask 99 XX XX[XX]\n"
  script = "paste Invoice INV 123\nbackspace 6\ntype 71\npaste ID 3456\n"
  stdout = """
    edit         display          cursor  value       mask  status
    paste        "INV 123|"       7       "INV123"    1     complete
    backspace    "INV 12|"        6       "INV12"     1     incomplete
    backspace    "INV 1|"         5       "INV1"      1     incomplete
    backspace    "INV |"          4       "INV"       1     incomplete
    backspace    "IN|"            2       "IN"        -     incomplete
    backspace    "I|"             1       "I"         -     incomplete
    backspace    "|"              0       ""          2     incomplete
    type 7       "7|"             1       "7"         2     incomplete
    type 1       "71 |"           3       "71"        2     incomplete
    paste        "71 34 56|"      8       "713456"    2     complete

    """
  expect_replay(field, script, stdout)
}

test "a label is left out even where it could be part of the value" {
  field_text = "label Ref\nmask 9XX XXX"
  text = each("REF 12B", "Ref 12B", "REF 12b", "REF: 12B", "REF  12B", "REF 1 2B", "REF\u{a0}12B")
  expect replayed(field_text, "paste {text}") == [`paste "12B |" 4 "12B" 1 incomplete`]
  expect replayed(field_text, "type 9\npaste REF 1")[1] == `paste "91|" 2 "91" 1 incomplete`
  expect replayed(field_text, "paste REF 1234") == [`paste "123 4|" 5 "1234" 1 incomplete`]
}

test "labels are left out as the model says, and change no other paste" (
  masks: [Pattern?; 4],
  checks: [(Slot, CheckLine); 2],
  names: [Name; 3],
  edits: [Edit; 40],
) {
  (labeled_field, session) = modeled(masks, checks, edits, names)
  labels = session.model.labels
  expect replayed(labeled_field, session.lines.join("\n")) == session.rows

  (plain_field, _) = modeled(masks, checks, [])
  script_text = session.lines
    .filter(line => model.after_label(labels, model.as_pasted(line.trim_prefix("paste "))) is none)
    .join("\n")
  expect replayed(labeled_field, script_text) == replayed(plain_field, script_text)
}
