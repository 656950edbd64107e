// The command line. Only this module reads or writes anything.
import cli
import io
import system
import ./explain
import ./field { Field }
import ./field_file { NoMasks }
import ./lines { InvalidLine }

// Explains the masks of an entry field.
type Command =
  | explain(field: cli.FileOrDash)  // describe each mask in words

Command is cli.Cli

table Trouble | exit_code: u8 {
  invalid     | 1
  unreadable  | 2
  unwritable  | 3
}

type Failure { trouble: Trouble, message: Text }

fn invalid(file: cli.FileOrDash, message: Str) -> Failure {
  name = if file.file() is some(named) { named.text() } else { "standard input" }
  Failure { trouble: :invalid, message: "{name}: {message}" }
}

fn read_text(file: cli.FileOrDash) -> Text {
  bytes = io.reader_or_stdin(file.path()).read_all() catch e {
    fail Failure { trouble: :unreadable, message: "{e.unquoted()}" }
  }

  bytes.into_text() else fail invalid(file, "it isn't UTF-8 text")
}

fn read_field(file: cli.FileOrDash) -> Field {
  text = read_text(file)
  field_file.parse(text) catch e {
    fail match e {
      InvalidLine(line) => invalid(file, "line {line.number}: {line.message}")
      NoMasks(_) => invalid(file, "it has no masks")
    }
  }
}

fn print(text: Str) {
  io.write_stdout(text) catch e {
    fail Failure { trouble: :unwritable, message: "the output is incomplete: {e}" }
  }
}

fn run(command: Command) {
  match command {
    :explain(field) => print(explain.describe(read_field(field)))
  }
}

fn main() -> u8 {
  command = cli.read<Command>("masks") catch e { return cli.report(e) }
  run(command) catch failure {
    return io.report(failure.trouble.exit_code, "masks: {system.unquoted_line(failure.message)}")
  }

  0
}
