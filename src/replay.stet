// Plays a script on an empty field, and reports the entry after each edit or move.
import unicode
import ./characters { code_of }
import ./entry { Entry, Outcome }
import ./field { Field }
import ./mask { cursor_mark }
import ./script { Action }
import ./specs/action_effects { has_sides, is_effect, typed }

const headings: List<Text> = ["edit", "display", "cursor", "value", "mask", "status"]

// The widths come from the masks, so that a row can be printed before the later ones are known.
fn column_widths(field: Field) -> List<Int> {
  var widths = headings.map(heading => Int(heading.size))
  widths[0] = "type U+0000".size
  for choice in field.choices {
    widths[1] = max(widths[1], unicode.display_width(choice.mask.source) + `"|"`.size)
    widths[3] = max(widths[3], choice.mask.capacity() + `""`.size)
  }

  widths
}

fn row(cells: [Text], widths: [Int]) -> Text {
  var line = ""
  for at, cell in cells { line.add(unicode.pad_end(cell, widths[at]) + "  ") }
  "{line.trim_end()}\n"
}

fn cells(edit_name: Str, outcome: Outcome, entry: Entry) -> List<Text> {
  layout = entry.view.layout
  display = layout.display[..entry.cursor] + [cursor_mark] + layout.display[entry.cursor..]
  note = match outcome {
    :done => ""
    :skipped => " (no change)"
    :refused(refusal) => " (refused: {refusal.message})"
  }

  [
    edit_name,
    "\"{Text.from_chars(display)}\"",
    "{entry.cursor}",
    "\"{Text.from_chars(entry.value)}\"",
    if entry.view.mask_number is some(number) { "{number}" } else { "-" },
    "{layout.status.text()}{note}",
  ]
}

// Any other key is named by its code, since it could be invisible or look like a letter or a digit.
fn key_name(key: Char) -> Text {
  match key {
    ' ' => "space"
    '!'..='~' => "{key}"
    else => code_of(key)
  }
}

fn perform<E>(edit entry: Entry, action: Action, report: fn(List<Text>) fails E) {
  claim if succeeds { is_effect(action, old entry, entry) }

  spec before = entry.before_cursor()
  spec after = entry.after_cursor()
  spec var pressed: [Char] = []
  match action {
    :type_keys(keys) => for key in keys.chars {
      invariant identical(entry.field, old entry.field)
      invariant pressed + _rest.chars.remaining() == keys.char_list()
      invariant has_sides(entry, typed(entry.field, before, after, pressed), after)

      spec pressed += [key]
      outcome = entry.type_key(key)
      report(cells("type {key_name(key)}", outcome, entry))
    }
    :paste(text) => {
      outcome = entry.paste(text.char_list())
      report(cells("paste", outcome, entry))
    }
    :backspace(presses) | :delete(presses) => for done in 0..presses {
      invariant if action is :delete(_) {
        has_sides(entry, before, after[done..])
      } else {
        has_sides(entry, before[..before.size - done], after)
      }

      (edit_name, outcome) = if action is :delete(_) {
        ("delete", entry.delete())
      } else {
        ("backspace", entry.backspace())
      }

      report(cells(edit_name, outcome, entry))
      if outcome is :skipped { break }  // Every further press would do nothing too.
    }
    :left(presses) => report(move(edit entry, "left {presses}", entry.cursor - presses))
    :right(presses) =>
      report(move(edit entry, "right {presses}", entry.cursor.saturating_add(presses)))
    :home => report(move(edit entry, "home", 0))
    :end => report(move(edit entry, "end", entry.view.layout.display.size))
    :cursor(position) => report(move(edit entry, "cursor {position}", position))
  }
}

fn move(edit entry: Entry, edit_name: Str, position: Int) -> List<Text> {
  entry.move_to(position)
  cells(edit_name, :done, entry)
}

pub fn play<E>(field: Field, actions: [Action], print: fn(Str) fails E) {
  // Each action is performed once, and in order.
  claim before perform(_, action, _) { actions.get(perform.calls.size) == action }
  claim if succeeds { perform.calls.size == actions.size }

  // The first finds the field empty, and each of the others finds it as the last one left it.
  claim before perform(given, _, _) {
    if perform.calls.size == 0 {
      given.field == field and given.value == [] and given.is_past_separators()
    } else {
      last perform(left, _, _) returned _ and left == given
    }
  }

  widths = column_widths(field)
  print(row(headings, widths))
  var entry = Entry(field)
  for action in actions {
    perform(edit entry, action, texts => print(row(texts, widths)))
  }
}
