// Reads a script of keystrokes, pastes and cursor moves.
import ./lines { Line }

pub type Presses = Int where it >= 1

pub type Action =
  | type_keys(Text)
  | paste(Text)
  | backspace(Presses)
  | delete(Presses)
  | left(Presses)
  | right(Presses)
  | home
  | end
  | cursor(Int)

fn text_of(line: Line) -> Text {
  if line.rest.is_empty() { fail line.invalid("{line.keyword} needs some text") }
  line.rest
}

fn number_of(line: Line) -> Int? { Int.of(try line.rest.to_u64()) }

fn presses_of(line: Line) -> Presses {
  if line.rest.is_empty() { return 1 }
  if number_of(line) is some(count) and count >= 1 { return count }
  fail line.invalid("{line.keyword} takes a count from 1 to {Int.max_value()}")
}

fn action_of(line: Line) -> Action {
  claim if succeeds { is_written_as(result, line) }

  match line.keyword {
    "type" => :type_keys(text_of(line))
    "paste" => :paste(text_of(line))
    "backspace" => :backspace(presses_of(line))
    "delete" => :delete(presses_of(line))
    "left" => :left(presses_of(line))
    "right" => :right(presses_of(line))
    "home" | "end" if line.rest != "" => fail line.invalid("nothing may follow {line.keyword}")
    "home" => :home
    "end" => :end
    "cursor" => :cursor(
      number_of(line) else fail line.invalid("cursor needs a position from 0 to {Int.max_value()}")
    )
    else =>
      fail line.invalid("expected type, paste, backspace, delete, left, right, home, end or cursor")
  }
}

spec fn has_count(line: Line, count: Int) -> Bool {
  if line.rest == "" { count == 1 } else { line.rest.to_u64() is some(number) and number == count }
}

spec fn is_written_as(action: Action, line: Line) -> Bool {
  match action {
    :type_keys(keys) => line.keyword == "type" and keys == line.rest
    :paste(text) => line.keyword == "paste" and text == line.rest
    :backspace(presses) => line.keyword == "backspace" and has_count(line, presses)
    :delete(presses) => line.keyword == "delete" and has_count(line, presses)
    :left(presses) => line.keyword == "left" and has_count(line, presses)
    :right(presses) => line.keyword == "right" and has_count(line, presses)
    :home => line.keyword == "home" and line.rest == ""
    :end => line.keyword == "end" and line.rest == ""
    :cursor(position) => line.keyword == "cursor" and line.rest != "" and has_count(line, position)
  }
}

pub fn parse(text: Str) -> List<Action> {
  // Each line gives the action that it names, with its whole text, count or position.
  claim if succeeds {
    lines.read(text) returns written
      and result.size == written.size
      and every at, line in written { is_written_as(result[at], line) }
  }

  lines.read(text).map(action_of)
}
