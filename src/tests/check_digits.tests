// What checks do to a replay and to `explain`. Their arithmetic is tested in ../checks.tests.
import server/scenarios { CommandResult, run_command, write_file }
import ./support/commands { complaint, expect_replay, with_tool }
import ./support/helpers { replayed }
import ./support/sessions { CheckLine, Edit, Pattern, Slot, modeled }

test "a mistyped IBAN goes in, and is complete once it's corrected" with scenarios {
  field = "mask AA99 AAAA 9999 9999 9999 99 when GB IE\ncheck iban\nmask 99-99-99 9999999[9]\n"
  script = """
    paste GB28 NWBK 6016 1331 9268 19
    type 1
    cursor 4
    backspace
    type 9
    end
    backspace
    """
  stdout = """
    edit         display                         cursor  value                     mask  status
    paste        "GB28 NWBK 6016 1331 9268 19|"  27      "GB28NWBK60161331926819"  1     fails check 1
    type 1       "GB28 NWBK 6016 1331 9268 19|"  27      "GB28NWBK60161331926819"  1     fails check 1 (refused: too long)
    cursor 4     "GB28| NWBK 6016 1331 9268 19"  4       "GB28NWBK60161331926819"  1     fails check 1
    backspace    "GB2|NWBK60161331926819"        3       "GB2NWBK60161331926819"   1     mismatch
    type 9       "GB29 |NWBK 6016 1331 9268 19"  5       "GB29NWBK60161331926819"  1     complete
    end          "GB29 NWBK 6016 1331 9268 19|"  27      "GB29NWBK60161331926819"  1     complete
    backspace    "GB29 NWBK 6016 1331 9268 1|"   26      "GB29NWBK6016133192681"   1     incomplete

    """
  expect_replay(field, script, stdout)
}

test "an RF reference needs five characters, and check digits from 02 to 98" with scenarios {
  field = "mask AA99[ X[X[X[X]]]]\ncheck iban\n"
  script = "paste RF04\nbackspace 2\npaste 99 36\ncursor 2\ndelete 2\npaste 02\nend\ntype ab\n"
  stdout = """
    edit         display               cursor  value       mask  status
    paste        "RF04|"               4       "RF04"      1     fails check 1 so far
    backspace    "RF0|"                3       "RF0"       1     incomplete
    backspace    "RF|"                 2       "RF"        1     incomplete
    paste        "RF99 36|"            7       "RF9936"    1     fails check 1 so far
    cursor 2     "RF|99 36"            2       "RF9936"    1     fails check 1 so far
    delete       "RF|93 6"             2       "RF936"     1     fails check 1 so far
    delete       "RF|36"               2       "RF36"      1     fails check 1 so far
    paste        "RF02 |36"            5       "RF0236"    1     complete
    end          "RF02 36|"            7       "RF0236"    1     complete
    type a       "RF02 36A|"           8       "RF0236A"   1     fails check 1 so far
    type b       "RF02 36AB|"          9       "RF0236AB"  1     fails check 1

    """
  expect_replay(field, script, stdout)
}

test "a card number is checked by the mask that it chooses, and by no other" with scenarios {
  field = """
    mask 9999 9999 9999 9999[ 999]
    check luhn
    mask 9999 999999 99999 when 34 37
    check luhn
    mask 99999-99999-99999 when 9
    """
  script = """
    paste 378282246310006
    backspace
    type 5
    home
    delete
    type 9
    backspace
    paste 41
    end
    type 123
    """
  stdout = """
    edit         display                       cursor  value                  mask  status
    paste        "3782 822463 10006|"          17      "378282246310006"      2     fails check 1
    backspace    "3782 822463 1000|"           16      "37828224631000"       2     incomplete
    type 5       "3782 822463 10005|"          17      "378282246310005"      2     complete
    home         "|3782 822463 10005"          0       "378282246310005"      2     complete
    delete       "|7828 2246 3100 05"          0       "78282246310005"       1     incomplete
    type 9       "9|7828-22463-10005"          1       "978282246310005"      3     complete
    backspace    "|7828 2246 3100 05"          0       "78282246310005"       1     incomplete
    paste        "41|78 2822 4631 0005"        2       "4178282246310005"     1     fails check 1 so far
    end          "4178 2822 4631 0005|"        19      "4178282246310005"     1     fails check 1 so far
    type 1       "4178 2822 4631 0005 1|"      21      "41782822463100051"    1     incomplete
    type 2       "4178 2822 4631 0005 12|"     22      "417828224631000512"   1     incomplete
    type 3       "4178 2822 4631 0005 123|"    23      "4178282246310005123"  1     fails check 1

    """
  expect_replay(field, script, stdout)
}

test "the first check that fails is named" with scenarios {
  field = """
    mask AA99 9999 9999 999
    check iban
    check weights 5 4 3 2 7 6 5 4 3 2 1 mod 11 from 5
    """
  script = "paste NO93 8601 1117 947\nbackspace\ntype 8\ncursor 2\ndelete 2\npaste 66\n"
  stdout = """
    edit         display                cursor  value              mask  status
    paste        "NO93 8601 1117 947|"  18      "NO9386011117947"  1     complete
    backspace    "NO93 8601 1117 94|"   17      "NO938601111794"   1     incomplete
    type 8       "NO93 8601 1117 948|"  18      "NO9386011117948"  1     fails check 1
    cursor 2     "NO|93 8601 1117 948"  2       "NO9386011117948"  1     fails check 1
    delete       "NO|38 6011 1179 48"   2       "NO386011117948"   1     incomplete
    delete       "NO|86 0111 1794 8"    2       "NO86011117948"    1     incomplete
    paste        "NO66 |8601 1117 948"  5       "NO6686011117948"  1     fails check 2

    """
  expect_replay(field, script, stdout)
}

test "a check only fails so far if it would cover the next character" with scenarios {
  field = """
    mask 999999999 9999[/XX[X]]
    check weights 3 7 1 mod 10 to 9
    check luhn from 14 to 16
    """
  script = """
    paste 021000022
    paste 1234
    cursor 9
    backspace
    type 1
    end
    type 18a
    backspace 2
    type 90
    """
  stdout = """
    edit         display                    cursor  value               mask  status
    paste        "021000022 |"              10      "021000022"         1     incomplete
    paste        "021000022 1234|"          14      "0210000221234"     1     fails check 1
    cursor 9     "021000022| 1234"          9       "0210000221234"     1     fails check 1
    backspace    "02100002|1 234"           8       "021000021234"      1     incomplete
    type 1       "021000021 |1234"          10      "0210000211234"     1     complete
    end          "021000021 1234|"          14      "0210000211234"     1     complete
    type 1       "021000021 1234/1|"        16      "02100002112341"    1     incomplete
    type 8       "021000021 1234/18|"       17      "021000021123418"   1     complete
    type a       "021000021 1234/18A|"      18      "021000021123418A"  1     fails check 2
    backspace    "021000021 1234/18|"       17      "021000021123418"   1     complete
    backspace    "021000021 1234/1|"        16      "02100002112341"    1     incomplete
    type 9       "021000021 1234/19|"       17      "021000021123419"   1     fails check 2 so far
    type 0       "021000021 1234/190|"      18      "0210000211234190"  1     complete

    """
  expect_replay(field, script, stdout)
}

test "weights are counted from the right, and a letter fails them" with scenarios {
  field = "mask XXX[X[X]]\ncheck weights 3 1 mod 10\n"
  script = "type 12360\nbackspace 2\ntype a\n"
  stdout = """
    edit         display       cursor  value    mask  status
    type 1       "1|"          1       "1"      1     incomplete
    type 2       "12|"         2       "12"     1     incomplete
    type 3       "123|"        3       "123"    1     complete
    type 6       "1236|"       4       "1236"   1     complete
    type 0       "12360|"      5       "12360"  1     fails check 1
    backspace    "1236|"       4       "1236"   1     complete
    backspace    "123|"        3       "123"    1     complete
    type a       "123A|"       4       "123A"   1     fails check 1 so far

    """
  expect_replay(field, script, stdout)
}

test "an earlier optional part shifts a check's positions" with scenarios {
  field = "mask [99-]9999\ncheck luhn from 3\n"
  script = "paste 5242\nhome\npaste 11-\n"
  stdout = """
    edit         display       cursor  value     mask  status
    paste        "5242|"       4       "5242"    1     complete
    home         "|5242"       0       "5242"    1     complete
    paste        "11-|5242"    3       "115242"  1     fails check 1

    """
  expect_replay(field, script, stdout)
}

test "a check's position can't be beyond its mask" with scenarios {
  with_tool(() => {
    write_file("a.field", "mask 99-99[9]\ncheck luhn to 5\ncheck luhn from 2 to 6\n")
    expect run_command("replay a.field -", input: "type 1\n")
      == complaint(1, `a.field: line 3: "to" needs a position from 1 to 5`)
  })
}

test "explain gives each check a line" with scenarios {
  field = """
    mask AA99 9999 9999 999 when NO
    check iban

    # The domestic number has a check digit of its own.
    check   weights 5 4 3 2 7 6 5 4 3 2 1 mod 11 from 5
    mask 999999999 9999[99]
    check weights 3  7  1 mod 10 to 9
    check luhn from 10 to 15
    """
  stdout = """
    Mask 1: AA99 9999 9999 999
      used for     entries that start with NO
      made of      2 letters, 2 digits, " ", 4 digits, " ", 4 digits, " ", 3 digits
      complete at  15 characters
      check 1      iban, from character 1 to the end
      check 2      weights 5 4 3 2 7 6 5 4 3 2 1 mod 11, from character 5 to the end

    Mask 2: 999999999 9999[99]
      used for     every other entry
      made of      9 digits, " ", 4 digits, optionally (2 digits)
      complete at  13 or 15 characters
      check 1      weights 3 7 1 mod 10, from character 1 to character 9
      check 2      luhn, from character 10 to character 15

    """
  with_tool(() => {
    write_file("a.field", field)
    expect run_command("explain a.field") == CommandResult { stdout }
  })
}

// No mask here has more than nine checks.
fn as_if_passed(printed: Str) -> Text {
  (before, some(after)) = printed.cut_text("fails check ") else return printed
  before + "complete" + after[1..].trim_prefix(" so far")
}

test "checks fail as the model says, and change nothing else in a replay" (
  masks: [Pattern?; 4],
  checks: [(Slot, CheckLine); 9],
  edits: [Edit; 40],
) {
  (checked_field, session) = modeled(masks, checks, edits)
  plain_field = checked_field.lines().filter(line => not line.starts_with("check")).join("\n")
  script_text = session.lines.join("\n")
  rows = replayed(checked_field, script_text)
  expect rows == session.rows
  expect rows.map(printed => as_if_passed(printed)) == replayed(plain_field, script_text)
}
