// These tests run the real main on a simulated machine.
import server/scenarios { CommandResult, run_command, write_file }
import ./tests/support/commands { account, complaint, expect_replay, with_tool }

test "explain describes each mask" with scenarios {
  stdout = """
    Mask 1: AA99 9999[ 99]
      used for     entries that start with DE or AT
      made of      2 letters, 2 digits, " ", 4 digits, optionally (" ", 2 digits)
      complete at  8 or 10 characters

    Mask 2: 99-99-99
      used for     every other entry
      made of      2 digits, "-", 2 digits, "-", 2 digits
      complete at  6 characters

    """
  with_tool(() => {
    expect run_command("explain account") == CommandResult { stdout }
  })
}

test "a field that can't be used is reported" with scenarios {
  with_tool(() => {
    expect run_command("explain nothing") == complaint(2, "nothing: no such file or folder")
    expect run_command("explain -", input: "") == complaint(1, "standard input: it has no masks")
    write_file("open", "\nmask 9[9\n")
    expect run_command("explain open")
      == complaint(1, `open: line 2: character 2 of the mask, "[", is never closed`)
    write_file("latin", [0xff])
    expect run_command("explain latin") == complaint(1, "latin: it isn't UTF-8 text")
    expect run_command("").exit_code == 2
  })
}

test "replay shows the entry after each edit" with scenarios {
  input = """
    type de89 x\u{1b}
    backspace
    paste 9 3704 001
    paste 9 3704
    left 5
    delete
    right 9223372036854775807
    home
    cursor 2
    backspace 9223372036854775807
    end
    type 5
    """
  stdout = """
    edit         display            cursor  value         mask  status
    type d       "D|"               1       "D"           -     incomplete
    type e       "DE|"              2       "DE"          1     incomplete
    type 8       "DE8|"             3       "DE8"         1     incomplete
    type 9       "DE89 |"           5       "DE89"        1     incomplete
    type space   "DE89 |"           5       "DE89"        1     incomplete (no change)
    type x       "DE89 |"           5       "DE89"        1     incomplete (refused: doesn't fit the mask)
    type U+001B  "DE89 |"           5       "DE89"        1     incomplete (refused: doesn't fit the mask)
    backspace    "DE8|"             3       "DE8"         1     incomplete
    paste        "DE8|"             3       "DE8"         1     incomplete (refused: too long)
    paste        "DE89 3704|"       9       "DE893704"    1     complete
    left 5       "DE89| 3704"       4       "DE893704"    1     complete
    delete       "DE89 |704"        5       "DE89704"     1     incomplete
    right 9223372036854775807  "DE89 704|"        8       "DE89704"     1     incomplete
    home         "|DE89 704"        0       "DE89704"     1     incomplete
    cursor 2     "DE|89 704"        2       "DE89704"     1     incomplete
    backspace    "D|89704"          1       "D89704"      2     mismatch
    backspace    "|89-70-4"         0       "89704"       2     incomplete
    backspace    "|89-70-4"         0       "89704"       2     incomplete (no change)
    end          "89-70-4|"         7       "89704"       2     incomplete
    type 5       "89-70-45|"        8       "897045"      2     complete

    """
  with_tool(() => {
    expect run_command("replay account -", input: input) == CommandResult { stdout }
  })
}

test "a script that can't be used replays nothing" with scenarios {
  with_tool(() => {
    expect run_command("replay account -", input: "type 1\npaste")
      == complaint(1, "standard input: line 2: paste needs some text")
    expect run_command("replay account nothing") == complaint(2, "nothing: no such file or folder")
    expect run_command("replay {each("-", "/dev/stdin")} {each("-", "/dev/stdin")}", input: account)
      == complaint(2, "only one file can be standard input")
  })
}

test "lines that end with a lone carriage return aren't run together" with scenarios {
  message = "standard input: line 1: lines must end with LF or CR LF, not U+000D"
  with_tool(() => {
    expect run_command("replay account -", input: "paste 12\rbackspace\r") == complaint(1, message)
    expect run_command("explain -", input: "# Germany\rmask AA when DE\nmask 99")
      == complaint(1, message)
  })
}

test "explain says nothing of labels" with scenarios {
  stdout = """
    Mask 1: 99-99
      used for     every entry
      made of      2 digits, "-", 2 digits
      complete at  4 characters
      check 1      luhn, from character 1 to the end

    """
  with_tool(() => {
    write_file("a.field", "mask 99-99\nlabel Account\ncheck luhn\n")
    expect run_command("explain a.field") == CommandResult { stdout }
  })
}

test "a label that isn't one word is reported with its line" with scenarios {
  (field, line) = each(
    ("mask 99-99-99\nlabel Sort code\n", 2),
    ("mask 99-99-99\nlabel Account\nlabel IBAN:\n", 3),
  )
  with_tool(() => {
    write_file("a.field", field)
    expect run_command("replay a.field -", input: "type 1\n")
      == complaint(1, "a.field: line {line}: a label must be one word of the letters A to Z")
  })
}

test "the first label that an entry could start with is reported with its line" with scenarios {
  (field, line, label) = each(
    ("label IBAN\nmask XXXX XXXX XXXX XXXX XXXX XX[XX XX]\n", 1, "IBAN"),
    ("label Ref\nmask XXX XXX\n", 1, "Ref"),
    ("mask 99-99\nlabel Account\nlabel ref\nmask AAAA-99 when REFX\nlabel R\n", 3, "ref"),
    ("mask [9]A-A\nlabel Id\nlabel ID\n", 2, "Id"),
  )
  with_tool(() => {
    write_file("a.field", field)
    expect run_command(each("explain a.field", "replay a.field -"), input: "type 1\n")
      == complaint(1, "a.field: line {line}: an entry could start with the label \"{label}\"")
  })
}

test "a label that could only stand later in a value is allowed, and left out" with scenarios {
  field = "label ID\nlabel Invoice\nmask AAA 999 when INV\nmask 99 XX XX[XX]\n"
  script = "paste Invoice INV 123\nbackspace 6\ntype 71\npaste ID 3456\n"
  stdout = """
    edit         display          cursor  value       mask  status
    paste        "INV 123|"       7       "INV123"    1     complete
    backspace    "INV 12|"        6       "INV12"     1     incomplete
    backspace    "INV 1|"         5       "INV1"      1     incomplete
    backspace    "INV |"          4       "INV"       1     incomplete
    backspace    "IN|"            2       "IN"        -     incomplete
    backspace    "I|"             1       "I"         -     incomplete
    backspace    "|"              0       ""          2     incomplete
    type 7       "7|"             1       "7"         2     incomplete
    type 1       "71 |"           3       "71"        2     incomplete
    paste        "71 34 56|"      8       "713456"    2     complete

    """
  expect_replay(field, script, stdout)
}

test "a labeled number may still be refused, or fail a check" with scenarios {
  field = "label IBAN\nmask AA99 9999 9999 999 when NO\ncheck iban\n"
  script = """
    paste IBAN: NO93 8601 1117 9470
    paste IBAN FR14 2004
    paste iban : no93 8601 1117 948
    backspace
    type 7
    """
  stdout = """
    edit         display                cursor  value              mask  status
    paste        "|"                    0       ""                 -     incomplete (refused: too long)
    paste        "|"                    0       ""                 -     incomplete (refused: no mask starts this way)
    paste        "NO93 8601 1117 948|"  18      "NO9386011117948"  1     fails check 1
    backspace    "NO93 8601 1117 94|"   17      "NO938601111794"   1     incomplete
    type 7       "NO93 8601 1117 947|"  18      "NO9386011117947"  1     complete

    """
  expect_replay(field, script, stdout)
}

test "a label changes nothing about a number's separators" with scenarios {
  field = "label Branch\nlabel Account\nmask 99-99-99 9999999[9]\n"
  script = "paste Branch 601-613\npaste BRANCH:60-16-13\npaste Account:\npaste account 31926819\n"
  stdout = """
    edit         display                 cursor  value             mask  status
    paste        "|"                     0       ""                1     incomplete (refused: separator out of place)
    paste        "60-16-13 |"            9       "601613"          1     incomplete
    paste        "60-16-13 |"            9       "601613"          1     incomplete (no change)
    paste        "60-16-13 31926819|"    17      "60161331926819"  1     complete

    """
  expect_replay(field, script, stdout)
}

test "only one label is left out, and only at the start of a paste" with scenarios {
  field = "label IBAN\nmask AA99 9999 9999 9999 9999 99 when DE\ncheck iban\n"
  script = """
    paste IBANDE89
    paste IBAN
    paste Konto: DE89
    paste IBAN: IBAN: DE89
    paste IBAN:: DE89
    paste DE89 IBAN: 3704
    type IBAN:
    paste IBAN: DE89 3704 0044 0532 0130 00
    """
  stdout = """
    edit         display                         cursor  value                     mask  status
    paste        "|"                             0       ""                        -     incomplete (refused: no mask starts this way)
    paste        "|"                             0       ""                        -     incomplete (refused: no mask starts this way)
    paste        "|"                             0       ""                        -     incomplete (refused: no mask starts this way)
    paste        "|"                             0       ""                        -     incomplete (refused: no mask starts this way)
    paste        "|"                             0       ""                        -     incomplete (refused: no mask starts this way)
    paste        "|"                             0       ""                        -     incomplete (refused: doesn't fit the mask)
    type I       "|"                             0       ""                        -     incomplete (refused: no mask starts this way)
    type B       "|"                             0       ""                        -     incomplete (refused: no mask starts this way)
    type A       "|"                             0       ""                        -     incomplete (refused: no mask starts this way)
    type N       "|"                             0       ""                        -     incomplete (refused: no mask starts this way)
    type :       "|"                             0       ""                        -     incomplete (refused: no mask starts this way)
    paste        "DE89 3704 0044 0532 0130 00|"  27      "DE89370400440532013000"  1     complete

    """
  expect_replay(field, script, stdout)
}

test "a label is left out wherever the cursor is, even if colons are separators" with scenarios {
  field = "label Ref\nmask 99:99:9\nlabel Reference\ncheck luhn\nlabel REF\n"
  script = "paste Reference: 15\nleft 2\npaste Ref:2:34\ndelete\ntype 4\n"
  stdout = """
    edit         display     cursor  value    mask  status
    paste        "15:|"      3       "15"     1     incomplete
    left 2       "1|5:"      1       "15"     1     incomplete
    paste        "12:34:|5"  6       "12345"  1     fails check 1
    delete       "12:34:|"   6       "1234"   1     incomplete
    type 4       "12:34:4|"  7       "12344"  1     complete

    """
  expect_replay(field, script, stdout)
}

test "marks may stand anywhere in a paste, even inside its label" with scenarios {
  field = "label IBAN\nmask AA99 9999 9999 9999 9999 99 when DE\ncheck iban\n"
  script = """
    paste \u{202a}DE89 3704 0044 0532 0130 001\u{202c}
    paste \u{200e}IB\u{200b}AN\u{200f}: \u{202a}DE89 3704\u{2060} 0044 0532 0130 00\u{202c}\u{feff}
    """
  stdout = """
    edit         display                         cursor  value                     mask  status
    paste        "|"                             0       ""                        -     incomplete (refused: too long)
    paste        "DE89 3704 0044 0532 0130 00|"  27      "DE89370400440532013000"  1     complete

    """
  expect_replay(field, script, stdout)
}

test "a mark is neither whitespace nor a separator, and can't be typed" with scenarios {
  field = "label Ref\nmask 99-99[9]\n"
  script = """
    paste \u{200e}\u{200f}
    type \u{200e}
    paste \u{202e}1234
    paste Ref\u{200b}12
    paste 1\u{200e}-234
    paste 1\u{200b}2-34\u{200e}
    """
  stdout = """
    edit         display      cursor  value    mask  status
    paste        "|"          0       ""       1     incomplete (no change)
    type U+200E  "|"          0       ""       1     incomplete (refused: doesn't fit the mask)
    paste        "|"          0       ""       1     incomplete (refused: doesn't fit the mask)
    paste        "|"          0       ""       1     incomplete (refused: doesn't fit the mask)
    paste        "|"          0       ""       1     incomplete (refused: separator out of place)
    paste        "12-34|"     5       "1234"   1     complete

    """
  expect_replay(field, script, stdout)
}
