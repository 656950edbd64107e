// The command line. Only this module reads or writes anything.
import cli
import io
import system
import ./explain
import ./field { Field }
import ./field_file { NoMasks }
import ./lines { InvalidLine }
import ./replay
import ./script { Action }

// Explains the masks of an entry field, and replays edits in it.
type Command =
  | explain(field: cli.FileOrDash)                         // describe each mask in words
  | replay(field: cli.FileOrDash, script: cli.FileOrDash)  // show the entry after each edit

Command is cli.Cli

table Trouble | exit_code: u8 {
  invalid     | 1
  misused     | 2
  unreadable  | 2
  unwritable  | 3
}

type Failure { trouble: Trouble, message: Text }

fn invalid(file: cli.FileOrDash, message: Str) -> Failure {
  name = if file.file() is some(named) { named.text() } else { "standard input" }
  Failure { trouble: :invalid, message: "{name}: {message}" }
}

fn is_standard_input(file: cli.FileOrDash) -> Bool { file.text() is "-" | "/dev/stdin" }

fn read_text(file: cli.FileOrDash) -> Text {
  bytes = io.reader_or_stdin(file.path()).read_all() catch e {
    fail Failure { trouble: :unreadable, message: "{e.unquoted()}" }
  }

  bytes.into_text() else fail invalid(file, "it isn't UTF-8 text")
}

fn read_field(file: cli.FileOrDash) -> Field {
  text = read_text(file)
  field_file.parse(text) catch e {
    fail match e {
      InvalidLine(line) => invalid(file, line.text())
      NoMasks(_) => invalid(file, "it has no masks")
    }
  }
}

fn read_script(file: cli.FileOrDash) -> List<Action> {
  text = read_text(file)
  script.parse(text) catch line { fail invalid(file, line.text()) }
}

fn with_output(fill: fn(fn([u8]) fails io.Error) fails io.Error) {
  io.with_stdout(fill) catch e {
    fail Failure { trouble: :unwritable, message: "the output is incomplete: {e.unquoted()}" }
  }
}

fn run(command: Command) {
  // What's replayed is just what the two files were read as.
  claim before replay.play(played_in, played, _) {
    field_file.parse returned played_in and script.parse returned played
  }

  match command {
    :explain(field_name) => {
      field = read_field(field_name)
      with_output(add => add(explain.describe(field)))
    }
    :replay(field_name, script_name) => {
      if is_standard_input(field_name) and is_standard_input(script_name) {
        fail Failure { trouble: :misused, message: "only one file can be standard input" }
      }

      field = read_field(field_name)
      actions = read_script(script_name)
      with_output(add => replay.play(field, actions, row => add(row)))
    }
  }
}

pub fn main() -> u8 {
  command = cli.read<Command>("masks") catch e { return cli.report(e) }
  run(command) catch failure {
    return io.report(failure.trouble.exit_code, "masks: {system.unquoted_line(failure.message)}")
  }

  0
}
