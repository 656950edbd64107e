// A value's first characters choose its mask.
import server/scenarios { CommandResult, run_command, write_file }
import ./support/commands { expect_replay, with_tool }

test "a key may switch to a mask that's too short, but a paste may not" with scenarios {
  field = "mask 99999\nmask 9-99 when 37\n"
  script = "paste 712\nhome\npaste 3\ntype 34\nbackspace\n"
  stdout = """
    edit         display   cursor  value    mask  status
    paste        "712|"    3       "712"    1     incomplete
    home         "|712"    0       "712"    1     incomplete
    paste        "|712"    0       "712"    1     incomplete (refused: too long)
    type 3       "3-|712"  2       "3712"   2     mismatch
    type 4       "34|712"  2       "34712"  1     complete
    backspace    "3-|712"  2       "3712"   2     mismatch

    """
  expect_replay(field, script, stdout)
}

test "a prefix that's written with a space is two prefixes" with scenarios {
  field = "mask 9999 9999 when 4000 12\nmask 9999 9999\ncheck luhn\n"
  script = "paste 1234 5678\ncursor 2\nbackspace\ntype 3\n"
  stdout = """
    edit         display       cursor  value       mask  status
    paste        "1234 5678|"  9       "12345678"  1     complete
    cursor 2     "12|34 5678"  2       "12345678"  1     complete
    backspace    "1|345 678"   1       "1345678"   2     incomplete
    type 3       "13|34 5678"  2       "13345678"  2     fails check 1

    """
  expect_replay(field, script, stdout)
}

test "explain allows for longer prefixes, and for those in small letters" with scenarios {
  stdout = """
    Mask 1: 9999[9]
      used for     entries that start with 3 (but not 34 or 37) or 4
      made of      4 digits, optionally (1 digit)
      complete at  4 to 5 characters

    Mask 2: 99-9
      used for     entries that start with 34 or 37
      made of      2 digits, "-", 1 digit
      complete at  3 characters

    Mask 3: [AA]99
      used for     entries that start with DE
      made of      optionally (2 letters), 2 digits
      complete at  4 characters

    """
  with_tool(() => {
    write_file("a.field", "mask 9999[9] when 3 4\nmask 99-9 when 34 37\nmask [AA]99 when de\n")
    expect run_command("explain a.field") == CommandResult { stdout }
  })
}
