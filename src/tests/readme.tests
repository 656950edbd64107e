// README.md's examples run as they're shown.
import server/scenarios { CommandResult, read_file, run_command }
import ./support/commands { with_examples }

const readme: Str = embed "../../README.md"

// Returns each command that README.md shows, and the output that's under it.
fn readme_sessions() -> List<(Text, Text)> {
  readme.split_text("\n    $ ").list()[1..].map(session => {
    lines = session.lines()
    end = lines[1..].find_where(line => line != "" and not line.starts_with("    "))
    shown = lines[1..][..end else lines.size - 1].map(line => line.trim_prefix("    "))
    (Text(lines[0]), shown.join("\n").trim_end() + "\n")
  })
}

test "the commands in README.md print what it shows" with scenarios {
  sessions = readme_sessions()
  expect sessions.size == readme.count("$ ") and sessions.size >= 4
  with_examples(
    () => for (command, stdout) in sessions {
      if command.strip_prefix("cat ") is some(name) {
        expect read_file(name) == stdout
      } else {
        arguments = command.strip_prefix("tmp/masks ") else panic("README.md shows another program")
        expect run_command(arguments) == CommandResult { stdout }
      }
    }
  )
}
