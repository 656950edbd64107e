// Where separators stand among letters and digits. A point is named by how many of those come
// before it, so it's the same in a value, in its display and in any other way of writing it.
must only panic explicitly

import ./characters { bare, is_letter_or_digit, is_storable }

spec fn has_separator_at(display: [Char], point: Int) -> Bool {
  any at, char in display { not is_storable(char) and bare(display[..at]).size == point }
}

// With the text put in at the point `start`, the display has a separator wherever the text has one.
// Whitespace counts as a separator in the display, but not in the text.
pub spec fn shows_separators(display: [Char], text: [Char], start: Int) -> Bool {
  every at, char in text {
    if not is_letter_or_digit(char) and not char.is_space() {
      has_separator_at(display, start + text[..at].count(is_letter_or_digit))
    }
  }
}

fn separator_points(display: [Char]) -> Set<Int> {
  claim every point: Int { result.has(point) == has_separator_at(display, point) }

  var points = Set<Int>(), seen = 0
  for at, char in display {
    invariant seen == bare(display[..at]).size

    if is_storable(char) { seen += 1 } else { points.add(seen) }
  }

  points
}

pub fn moves_separator(display: [Char], text: [Char], start: Size) -> Bool {
  claim result == not shows_separators(display, text, start)

  shown = separator_points(display)
  var point: Int = start
  for at, char in text {
    invariant point == start + text[..at].count(is_letter_or_digit)

    if is_letter_or_digit(char) {
      point += 1
    } else if not char.is_space() and not shown.has(point) {
      return true
    }
  }

  false
}
