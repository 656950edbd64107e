// Helpers for the tests that run the real main on a simulated machine.
import server/scenarios { CommandResult, run_command, write_file }
import ../../main

pub const account = "mask AA99 9999[ 99] when DE AT\nmask 99-99-99\n"
pub const examples = embed "../../../examples/"

pub fn with_tool(scene: fn()) {
  scenarios.run(main.main, autostart: false, files: [("account", account)], scene)
}

pub fn with_examples(scene: fn()) {
  scenarios.run(main.main, autostart: false, () => {
    for (name, contents) in examples { write_file("examples/{name}", contents) }
    scene()
  })
}

pub fn complaint(exit_code: u8, message: Str) -> CommandResult {
  CommandResult { exit_code, stderr: "masks: {message}\n" }
}

pub fn expect_replay(field: Str, script: Str, stdout: Str) {
  with_tool(() => {
    write_file("a.field", field)
    expect run_command("replay a.field -", input: script) == CommandResult { stdout }
  })
}
