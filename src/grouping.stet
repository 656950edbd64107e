// Where separators stand among letters and digits. A point is named by how many of those come
// before it, so it's the same in a value, in its display and in any other way of writing it.
import ./characters { bare, is_storable }

spec fn has_separator_at(display: [Char], point: Int) -> Bool {
  any at, char in display { not is_storable(char) and bare(display[..at]).size == point }
}

// With the text put in at the point `start`, the display has a separator wherever the text has one.
// Whitespace counts as a separator in the display, but not in the text.
pub spec fn shows_separators(display: [Char], text: [Char], start: Int) -> Bool {
  every at, char in text {
    if not is_storable(char.upper_ascii()) and not char.is_space() {
      has_separator_at(display, start + text[..at].count(other => is_storable(other.upper_ascii())))
    }
  }
}
