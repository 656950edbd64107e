// Reads a script of keystrokes, pastes and cursor moves.
import ./lines { Line }

pub type Presses = Int where it >= 1

pub type Action =
  | type_keys(Text)
  | paste(Text)
  | backspace(Presses)
  | delete(Presses)
  | left(Presses)
  | right(Presses)
  | home
  | end
  | cursor(Int)

fn text_of(line: Line) -> Text {
  if line.rest.is_empty() { fail line.invalid("{line.keyword} needs some text") }
  line.rest
}

fn number_of(line: Line) -> Int? { Int.of(try line.rest.to_u64()) }

fn presses_of(line: Line) -> Presses {
  if line.rest.is_empty() { return 1 }
  if number_of(line) is some(count) and count >= 1 { return count }
  fail line.invalid("{line.keyword} takes a count from 1 to {Int.max_value()}")
}

fn action_of(line: Line) -> Action {
  match line.keyword {
    "type" => :type_keys(text_of(line))
    "paste" => :paste(text_of(line))
    "backspace" => :backspace(presses_of(line))
    "delete" => :delete(presses_of(line))
    "left" => :left(presses_of(line))
    "right" => :right(presses_of(line))
    "home" | "end" if line.rest != "" => fail line.invalid("nothing may follow {line.keyword}")
    "home" => :home
    "end" => :end
    "cursor" => :cursor(
      number_of(line) else fail line.invalid("cursor needs a position from 0 to {Int.max_value()}")
    )
    else =>
      fail line.invalid("expected type, paste, backspace, delete, left, right, home, end or cursor")
  }
}

spec fn keeps_text(action: Action, line: Line) -> Bool {
  match action {
    :type_keys(keys) => line.keyword == "type" and keys == line.rest
    :paste(text) => line.keyword == "paste" and text == line.rest
    else => line.keyword != "type" and line.keyword != "paste"
  }
}

pub fn parse(text: Str) -> List<Action> {
  // Each line gives one action, and a text that's typed or pasted is passed on whole.
  claim if succeeds {
    lines.read(text) returns written
      and result.size == written.size
      and every at, line in written { keeps_text(result[at], line) }
  }

  lines.read(text).map(action_of)
}
