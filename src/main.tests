// These tests run the real main on a simulated machine.
import server/scenarios { CommandResult, run_command, write_file }
import ./tests/support/commands { account, complaint, with_tool }

test "explain describes each mask" with scenarios {
  stdout = """
    Mask 1: AA99 9999[ 99]
      used for     entries that start with DE or AT
      made of      2 letters, 2 digits, " ", 4 digits, optionally (" ", 2 digits)
      complete at  8 or 10 characters

    Mask 2: 99-99-99
      used for     every other entry
      made of      2 digits, "-", 2 digits, "-", 2 digits
      complete at  6 characters

    """
  with_tool(() => {
    expect run_command("explain account") == CommandResult { stdout }
  })
}

test "a field that can't be used is reported" with scenarios {
  with_tool(() => {
    expect run_command("explain nothing") == complaint(2, "nothing: no such file or folder")
    expect run_command("explain -", input: "") == complaint(1, "standard input: it has no masks")
    write_file("open", "\nmask 9[9\n")
    expect run_command("explain open")
      == complaint(1, `open: line 2: character 2 of the mask, "[", is never closed`)
    write_file("latin", [0xff])
    expect run_command("explain latin") == complaint(1, "latin: it isn't UTF-8 text")
    expect run_command("").exit_code == 2
  })
}

test "replay shows the entry after each edit" with scenarios {
  input = """
    type de89 x\u{1b}
    backspace
    paste 9 3704 001
    paste 9 3704
    left 5
    delete
    right 9223372036854775807
    home
    cursor 2
    backspace 9223372036854775807
    end
    type 5
    """
  stdout = """
    edit         display            cursor  value         mask  status
    type d       "D|"               1       "D"           -     incomplete
    type e       "DE|"              2       "DE"          1     incomplete
    type 8       "DE8|"             3       "DE8"         1     incomplete
    type 9       "DE89 |"           5       "DE89"        1     incomplete
    type space   "DE89 |"           5       "DE89"        1     incomplete (no change)
    type x       "DE89 |"           5       "DE89"        1     incomplete (refused: doesn't fit the mask)
    type U+001B  "DE89 |"           5       "DE89"        1     incomplete (refused: doesn't fit the mask)
    backspace    "DE8|"             3       "DE8"         1     incomplete
    paste        "DE8|"             3       "DE8"         1     incomplete (refused: too long)
    paste        "DE89 3704|"       9       "DE893704"    1     complete
    left 5       "DE89| 3704"       4       "DE893704"    1     complete
    delete       "DE89 |704"        5       "DE89704"     1     incomplete
    right 9223372036854775807  "DE89 704|"        8       "DE89704"     1     incomplete
    home         "|DE89 704"        0       "DE89704"     1     incomplete
    cursor 2     "DE|89 704"        2       "DE89704"     1     incomplete
    backspace    "D|89704"          1       "D89704"      2     mismatch
    backspace    "|89-70-4"         0       "89704"       2     incomplete
    backspace    "|89-70-4"         0       "89704"       2     incomplete (no change)
    end          "89-70-4|"         7       "89704"       2     incomplete
    type 5       "89-70-45|"        8       "897045"      2     complete

    """
  with_tool(() => {
    expect run_command("replay account -", input: input) == CommandResult { stdout }
  })
}

test "a script that can't be used replays nothing" with scenarios {
  with_tool(() => {
    expect run_command("replay account -", input: "type 1\npaste")
      == complaint(1, "standard input: line 2: paste needs some text")
    expect run_command("replay account nothing") == complaint(2, "nothing: no such file or folder")
    expect run_command("replay {each("-", "/dev/stdin")} {each("-", "/dev/stdin")}", input: account)
      == complaint(2, "only one file can be standard input")
  })
}

test "a mistake's line number counts blank lines and comments" with scenarios {
  with_tool(() => {
    write_file("a.field", "mask 99-99\n")
    expect run_command("replay a.field -", input: "type 12\n\n# A count starts at 1.\nleft 0\n")
      == complaint(1, "standard input: line 4: left takes a count from 1 to 9223372036854775807")
    write_file("a.field", "# A reference.\nmask 99[-99\n")
    expect run_command("replay a.field -", input: "type 1\n")
      == complaint(1, `a.field: line 2: character 3 of the mask, "[", is never closed`)
  })
}

test "lines that end with a lone carriage return aren't run together" with scenarios {
  message = "standard input: line 1: lines must end with LF or CR LF, not U+000D"
  with_tool(() => {
    expect run_command("replay account -", input: "paste 12\rbackspace\r") == complaint(1, message)
    expect run_command("explain -", input: "# Germany\rmask AA when DE\nmask 99")
      == complaint(1, message)
  })
}
