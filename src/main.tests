// These tests run the real main on a simulated machine.
import server/scenarios { CommandResult, run_command, write_file }

const account = "mask AA99 9999[ 99] when DE AT\nmask 99-99-99\n"

fn with_tool(scene: fn()) {
  scenarios.run(main, autostart: false, files: [("account", account)], scene)
}

fn complaint(exit_code: u8, message: Str) -> CommandResult {
  CommandResult { exit_code, stderr: "masks: {message}\n" }
}

test "explain describes each mask" with scenarios {
  stdout = """
    Mask 1: AA99 9999[ 99]
      used for     entries that start with DE or AT
      made of      2 letters, 2 digits, " ", 4 digits, optionally (" ", 2 digits)
      complete at  8 or 10 characters

    Mask 2: 99-99-99
      used for     every other entry
      made of      2 digits, "-", 2 digits, "-", 2 digits
      complete at  6 characters

    """
  with_tool(() => {
    expect run_command("explain account") == CommandResult { stdout }
  })
}

test "a field that can't be used is reported" with scenarios {
  with_tool(() => {
    expect run_command("explain nothing") == complaint(2, "nothing: no such file or folder")
    expect run_command("explain -", input: "") == complaint(1, "standard input: it has no masks")
    write_file("open", "\nmask 9[9\n")
    expect run_command("explain open")
      == complaint(1, `open: line 2: character 2 of the mask, "[", is never closed`)
    write_file("latin", [0xff])
    expect run_command("explain latin") == complaint(1, "latin: it isn't UTF-8 text")
    expect run_command("").exit_code == 2
  })
}
