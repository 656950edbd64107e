// What each action of a script does to an entry. These definitions are only used in claims.
import ../entry { Entry }
import ../field { Field }
import ../labels { pasted_number }
import ../script { Action }
import ./paste_acceptance { goes_in }

// Returns what's before the cursor once each key has been pressed in turn.
pub spec fn typed(field: Field, before: [Char], after: [Char], keys: [Char]) -> [Char] {
  key = keys.last() else return before
  earlier = typed(field, before, after, keys[..keys.size - 1])
  wanted = earlier + [key.upper_ascii()]
  is_accepted = not field.is_filler(key) and field.can_hold(wanted, wanted.size + after.size)
  if is_accepted { wanted } else { earlier }
}

pub spec fn has_sides(entry: Entry, before: [Char], after: [Char]) -> Bool {
  entry.before_cursor() == before and entry.after_cursor() == after
}

spec fn is_moved(start: Entry, end: Entry, position: Int) -> Bool {
  end.value == start.value
    and end.view == start.view
    and end.cursor == max(0, min(position, start.view.layout.display.size))
}

pub spec fn is_effect(action: Action, start: Entry, end: Entry) -> Bool {
  before = start.before_cursor()
  after = start.after_cursor()
  match action {
    :type_keys(keys) => has_sides(end, typed(start.field, before, after, keys.char_list()), after)
    :paste(text) => {
      number = pasted_number(start.field.labels, text.char_list())
      entered = start.field.entered(number)
      if goes_in(start, number) { has_sides(end, before + entered, after) } else { end == start }
    }
    :backspace(presses) => has_sides(end, before[..max(before.size - presses, 0)], after)
    :delete(presses) => has_sides(end, before, after[min(presses, after.size)..])
    :left(presses) => is_moved(start, end, start.cursor - presses)
    :right(presses) => is_moved(start, end, start.cursor + presses)
    :home => is_moved(start, end, 0)
    :end => is_moved(start, end, start.view.layout.display.size)
    :cursor(position) => is_moved(start, end, position)
  }
}
