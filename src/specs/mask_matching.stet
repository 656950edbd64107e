// What it means for a value to match a mask. These definitions are only used in claims. Each is
// about the mask's steps from `at` on, and the value's characters from `placed` on.
import ../mask { Mask }

// The characters fill every place, with each optional part used wholly or not at all.
pub spec fn fills(mask: Mask, value: [Char], at: Int, placed: Int) -> Bool {
  require 0 <= at, 0 <= placed <= value.size
  decreases mask.steps.size - at

  if at >= mask.steps.size { return placed == value.size }
  match mask.steps[at] {
    :place(kind) =>
      placed < value.size and kind.accepts(value[placed]) and fills(mask, value, at + 1, placed + 1)
    :open(close_at) =>
      fills(mask, value, at + 1, placed) or fills(mask, value, close_at + 1, placed)
    :separator(_) | :close => fills(mask, value, at + 1, placed)
  }
}

// Every character has a place, though some places may be left over.
pub spec fn begins(mask: Mask, value: [Char], at: Int, placed: Int) -> Bool {
  require 0 <= at, 0 <= placed <= value.size
  decreases mask.steps.size - at

  if placed == value.size { return true }
  if at >= mask.steps.size { return false }
  match mask.steps[at] {
    :place(kind) => kind.accepts(value[placed]) and begins(mask, value, at + 1, placed + 1)
    :open(close_at) =>
      begins(mask, value, at + 1, placed) or begins(mask, value, close_at + 1, placed)
    :separator(_) | :close => begins(mask, value, at + 1, placed)
  }
}

// The mask has a place for one more character after the whole value.
pub spec fn has_next_place(mask: Mask, value: [Char]) -> Bool {
  any char: Char { begins(mask, value + [char], 0, 0) }
}

// The display follows the mask symbol for symbol, with each separator as it's written and a
// suitable character in each place. Unless it has to be whole, it may stop at a place or a "[".
pub spec fn spells(mask: Mask, display: [Char], at: Int, is_whole: Bool) -> Bool {
  require 0 <= at
  decreases mask.steps.size - at

  if at >= mask.steps.size { return display.size == 0 }
  if display.size == 0 and not is_whole and mask.steps[at] is :place(_) | :open(_) { return true }
  match mask.steps[at] {
    :place(kind) =>
      display.size > 0 and kind.accepts(display[0]) and spells(mask, display[1..], at + 1, is_whole)
    :separator(separator) =>
      display.size > 0 and display[0] == separator and spells(mask, display[1..], at + 1, is_whole)
    :open(close_at) =>
      spells(mask, display, at + 1, is_whole) or spells(mask, display, close_at + 1, is_whole)
    :close => spells(mask, display, at + 1, is_whole)
  }
}
