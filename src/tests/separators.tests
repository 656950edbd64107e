// A paste's separators have to stay where they were written, and deletions reach across separators.
import server/scenarios
import ./support/commands { expect_replay }
import ./support/helpers { replayed }
import ./support/sessions {
  Character, Name, Pattern, allowed_labels, field_text_and_rules, with_labels,
}

test "a paste is refused if the display would move one of its separators" {
  (mask, text) = each(
    ("[99[9[9[9[9]]]]-]999999[9[9[9[9]]]]/9999", "19-2000145399/0800"),
    ("99-9999-9999999-99[9]", "01-0902-068389-000"),
    ("9[9][9].99", "12.5"),
  )
  expect replayed("mask {mask}", "paste {text}")
    == [`paste "|" 0 "" 1 incomplete (refused: separator out of place)`]
}

test "a paste can't change where an optional prefix ends" with scenarios {
  field = "mask [99[9[9[9[9]]]]-]999999[9[9[9[9]]]]/9999\n"
  script = "paste 19-2000145399/0800\npaste 19-123457/0800\n"
  stdout = """
    edit         display                                      cursor  value                   mask  status
    paste        "|"                                          0       ""                      1     incomplete (refused: separator out of place)
    paste        "19-123457/0800|"                            14      "191234570800"          1     complete

    """
  expect_replay(field, script, stdout)
}

test "a paste with a short group isn't filled from the next one" with scenarios {
  field = "mask 99-9999-9999999-99[9]\n"
  script = "paste 01-0902-068389-000\npaste 01-0902-0068389-000\n"
  stdout = """
    edit         display                   cursor  value               mask  status
    paste        "|"                       0       ""                  1     incomplete (refused: separator out of place)
    paste        "01-0902-0068389-000|"    19      "0109020068389000"  1     complete

    """
  expect_replay(field, script, stdout)
}

test "a pasted point has to be where the amount shows it" with scenarios {
  field = "mask 9[9][9].99\n"
  script = "paste 12.5\npaste 1234.5\npaste 123.\npaste .125\npaste 12.50\n"
  stdout = """
    edit         display        cursor  value    mask  status
    paste        "|"            0       ""       1     incomplete (refused: separator out of place)
    paste        "|"            0       ""       1     incomplete (refused: separator out of place)
    paste        "|"            0       ""       1     incomplete (refused: separator out of place)
    paste        "|"            0       ""       1     incomplete (refused: separator out of place)
    paste        "12.50|"       5       "1250"   1     complete

    """
  expect_replay(field, script, stdout)
}

test "other refusals keep their reasons, and a typed separator decides nothing" with scenarios {
  field = "mask 9[9][9].99\n"
  script = "paste 1.23456\npaste 1.2B\npaste . .\ntype 12.5\n"
  stdout = """
    edit         display        cursor  value    mask  status
    paste        "|"            0       ""       1     incomplete (refused: too long)
    paste        "|"            0       ""       1     incomplete (refused: doesn't fit the mask)
    paste        "|"            0       ""       1     incomplete (no change)
    type 1       "1|"           1       "1"      1     incomplete
    type 2       "12|"          2       "12"     1     incomplete
    type .       "12|"          2       "12"     1     incomplete (no change)
    type 5       "1.25|"        4       "125"    1     complete

    """
  expect_replay(field, script, stdout)
}

test "a pasted IBAN may have spaces anywhere, but not dashes" with scenarios {
  field = "mask AA99 9999 9999 9999 9999 99 when DE\nmask 99-99-99 9999999[9]\n"
  script = "paste D-E89\npaste de89 370 400 44 0532 0130 00\n"
  stdout = """
    edit         display                         cursor  value                     mask  status
    paste        "|"                             0       ""                        2     incomplete (refused: separator out of place)
    paste        "DE89 3704 0044 0532 0130 00|"  27      "DE89370400440532013000"  1     complete

    """
  expect_replay(field, script, stdout)
}

test "any displayed separator will do, and the counts needn't agree" with scenarios {
  field = "mask AA99 9999 9999 9999 9999 99 when DE\nmask 99-99-99 9999999[9]\n"
  script = "paste 12-34-5-612345678\npaste 12--3456-12345678\n"
  stdout = """
    edit         display                         cursor  value                     mask  status
    paste        "|"                             0       ""                        2     incomplete (refused: separator out of place)
    paste        "12-34-56 12345678|"            17      "12345612345678"          2     complete

    """
  expect_replay(field, script, stdout)
}

test "a paste's separators are counted from the cursor" with scenarios {
  field = "mask (999) 999-9999\n"
  script = """
    paste (555) 1
    paste -23
    paste 67
    cursor 7
    paste 2-3
    paste 23-
    cursor 9
    paste -45
    """
  stdout = """
    edit         display            cursor  value         mask  status
    paste        "(555) 1|"         7       "5551"        1     incomplete
    paste        "(555) 1|"         7       "5551"        1     incomplete (refused: separator out of place)
    paste        "(555) 167-|"      10      "555167"      1     incomplete
    cursor 7     "(555) 1|67-"      7       "555167"      1     incomplete
    paste        "(555) 1|67-"      7       "555167"      1     incomplete (refused: separator out of place)
    paste        "(555) 123-|67"    10      "55512367"    1     incomplete
    cursor 9     "(555) 123|-67"    9       "55512367"    1     incomplete
    paste        "(555) 123-45|67"  12      "5551234567"  1     complete

    """
  expect_replay(field, script, stdout)
}

test "a paste's separators are judged by the mask that it switches to" with scenarios {
  field = "mask AA99 9999 9999[ 9999]\nmask AA-999999[/XX] when RF QR\n"
  script = """
    paste F893704
    paste RF-893704/
    paste F
    home
    paste R-
    paste R
    home
    paste Q-
    delete 2
    paste qr-
    paste 893704/a1
    """
  stdout = """
    edit         display                   cursor  value               mask  status
    paste        "|"                       0       ""                  1     incomplete (refused: doesn't fit the mask)
    paste        "|"                       0       ""                  1     incomplete (refused: separator out of place)
    paste        "F|"                      1       "F"                 1     incomplete
    home         "|F"                      0       "F"                 1     incomplete
    paste        "|F"                      0       "F"                 1     incomplete (refused: separator out of place)
    paste        "R|F-"                    1       "RF"                2     incomplete
    home         "|RF-"                    0       "RF"                2     incomplete
    paste        "|RF-"                    0       "RF"                2     incomplete (refused: doesn't fit the mask)
    delete       "|F"                      0       "F"                 1     incomplete
    delete       "|"                       0       ""                  1     incomplete
    paste        "QR-|"                    3       "QR"                2     incomplete
    paste        "QR-893704/A1|"           12      "QR893704A1"        2     complete

    """
  expect_replay(field, script, stdout)
}

test "deletions reach across separators, and do nothing at the ends" with scenarios {
  field = "mask (99) - 999\n"
  script = """
    paste 12345
    cursor 6
    backspace
    type 2
    cursor 3
    delete
    right 20
    delete
    cursor 1
    backspace
    """
  stdout = """
    edit         display        cursor  value    mask  status
    paste        "(12) - 345|"  10      "12345"  1     complete
    cursor 6     "(12) -| 345"  6       "12345"  1     complete
    backspace    "(1|3) - 45"   2       "1345"   1     incomplete
    type 2       "(12) - |345"  7       "12345"  1     complete
    cursor 3     "(12|) - 345"  3       "12345"  1     complete
    delete       "(12) - |45"   7       "1245"   1     incomplete
    right 20     "(12) - 45|"   9       "1245"   1     incomplete
    delete       "(12) - 45|"   9       "1245"   1     incomplete (no change)
    cursor 1     "(|12) - 45"   1       "1245"   1     incomplete
    backspace    "(|12) - 45"   1       "1245"   1     incomplete (no change)

    """
  expect_replay(field, script, stdout)
}

test "a printed display can be pasted back" (
  masks: [Pattern; 2],
  keys: [Character; 12],
  names: [Name?; 3],
) {
  (plain_field, rules) = field_text_and_rules([("", masks[0]), ("1 AB", masks[1])])
  field_text = with_labels(plain_field, allowed_labels(rules, names.filter_map(name => name)))
  for typed_row in replayed(field_text, "type {keys.map(key => key.text).join("")}") {
    display = typed_row.split('"').list()[1]
    if display == "|" { continue }  // A script has no way to paste nothing.
    [pasted_row] = replayed(field_text, "paste {display.replace("|", "")}") else panic("one row")
    expect pasted_row.split('"').list()[1] == display and not pasted_row.contains("refused")
  }
}
