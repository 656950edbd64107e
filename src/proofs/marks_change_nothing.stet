// Invisible marks change nothing about a paste.
import ../characters { unmarked }
import ../entry { Entry }

// Pastes two texts that differ only in their marks, and compares the outcomes and the entries.
pub fn marks_change_nothing(entry: Entry, text: [Char], marked: [Char]) -> Bool {
  proved require unmarked(text) == unmarked(marked)
  claim result

  var one = copy entry, other = copy entry
  one.paste(text) == other.paste(marked)
    and one.value == other.value
    and one.view == other.view
    and one.cursor == other.cursor
}
