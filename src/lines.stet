// What field files and scripts have in common: a keyword on each line, blank lines and comments.
import ./characters { code_of, is_blank }

// `rest` is all that follows the keyword, without the whitespace around it.
pub data Line { number: Int, keyword: Str, rest: Str }

pub data InvalidLine { number: Int, message: Text }

pub fn InvalidLine.text(self) -> Text { "line {@number}: {@message}" }

pub fn Line.invalid(self, message: Str) -> InvalidLine { InvalidLine { number: @number, message } }

const blanks = ascii_set_where(byte => is_blank(Char(byte)))

spec fn is_ignored(line: Str) -> Bool { line.trim().size == 0 or line.trim()[0] == '#' }

// These and LF are Unicode's line breaks, so an editor may start a new line at any of them.
fn is_other_break(char: Char) -> Bool {
  char is '\r' | '\u{b}' | '\u{c}' | '\u{85}' | '\u{2028}' | '\u{2029}'
}

pub fn read(text: Str) -> List<Line> {
  // What looks like two lines is never taken for one, even in a comment. Nothing else is refused.
  claim succeeds == every line in text.lines() { not line.trim().char_list().any(is_other_break) }

  // Each line is read once and in order, unless it's blank or a comment.
  claim if succeeds {
    result.map(line => line.number - 1)
      == range_list(0, text.lines().size).filter(at => not is_ignored(text.lines()[at]))
  }

  // Only whitespace is left out of a line, however long it is.
  claim if succeeds {
    every line in result {
      text.lines().get(line.number - 1) is some(written)
        and written.trim().starts_with(line.keyword)
        and written.trim().bytes[line.keyword.size..].trim() == line.rest
    }
  }

  // The keyword is the whole of the first word.
  claim if succeeds {
    every line in result {
      text.lines().get(line.number - 1) is some(written)
        and line.keyword.size == (written.trim().find_in(blanks) else written.trim().size)
    }
  }

  var lines = List<Line>()
  for at, untrimmed in text.lines() {
    line = untrimmed.trim()
    if line.chars.first_where(is_other_break) is some(char) {
      message = "lines must end with LF or CR LF, not {code_of(char)}"
      fail InvalidLine { number: at + 1, message }
    }

    if line.is_empty() or line.starts_with("#") { continue }
    end = line.find_in(blanks) else line.size
    lines.push(Line { number: at + 1, keyword: line[..end], rest: line[end..].trim() })
  }

  lines
}

test "comments and blank lines are left out, but counted" {
  expect read("\u{feff}# note\r\n\r\n  paste\t1 # 2 \r\nend") == [
    Line { number: 3, keyword: "paste", rest: "1 # 2" },
    Line { number: 4, keyword: "end", rest: "" },
  ]
}

test "any other line break is refused" {
  other = each("\r", "\u{b}", "\u{c}", "\u{85}", "\u{2028}", "\u{2029}")
  expect read("home\n{each("paste 1", "# note")}{other}end") fails InvalidLine { number: 2, .. }
}
