// What it means for a value to match a mask. These definitions are only used in claims. Each is
// about the mask's steps from `at` on, and the value's characters from `placed` on.
import ../characters { all_storable }
import ../mask { Mask }

// The characters fill every place, with each optional part used wholly or not at all.
pub spec fn fills(mask: Mask, value: [Char], at: Int, placed: Int) -> Bool {
  require 0 <= at, 0 <= placed <= value.size
  decreases mask.steps.size - at

  if at >= mask.steps.size { return placed == value.size }
  match mask.steps[at] {
    :place(kind) =>
      placed < value.size and kind.accepts(value[placed]) and fills(mask, value, at + 1, placed + 1)
    :open(close_at) =>
      fills(mask, value, at + 1, placed) or fills(mask, value, close_at + 1, placed)
    :separator(_) | :close => fills(mask, value, at + 1, placed)
  }
}

// Every character has a place, though some places may be left over.
pub spec fn begins(mask: Mask, value: [Char], at: Int, placed: Int) -> Bool {
  require 0 <= at, 0 <= placed <= value.size
  decreases mask.steps.size - at

  if placed == value.size { return true }
  if at >= mask.steps.size { return false }
  match mask.steps[at] {
    :place(kind) => kind.accepts(value[placed]) and begins(mask, value, at + 1, placed + 1)
    :open(close_at) =>
      begins(mask, value, at + 1, placed) or begins(mask, value, close_at + 1, placed)
    :separator(_) | :close => begins(mask, value, at + 1, placed)
  }
}

// The mask has a place for one more character after the whole value.
pub spec fn has_next_place(mask: Mask, value: [Char]) -> Bool {
  any char: Char { begins(mask, value + [char], 0, 0) }
}

// The display follows the mask symbol for symbol, with each separator as it's written and a
// suitable character in each place. Unless it has to be whole, it may stop at a place or a "[".
pub spec fn spells(mask: Mask, display: [Char], at: Int, is_whole: Bool) -> Bool {
  require 0 <= at
  decreases mask.steps.size - at

  if at >= mask.steps.size { return display.size == 0 }
  if display.size == 0 and not is_whole and mask.steps[at] is :place(_) | :open(_) { return true }
  match mask.steps[at] {
    :place(kind) =>
      display.size > 0 and kind.accepts(display[0]) and spells(mask, display[1..], at + 1, is_whole)
    :separator(separator) =>
      display.size > 0 and display[0] == separator and spells(mask, display[1..], at + 1, is_whole)
    :open(close_at) =>
      spells(mask, display, at + 1, is_whole) or spells(mask, display, close_at + 1, is_whole)
    :close => spells(mask, display, at + 1, is_whole)
  }
}

pub proof fn beginning_is_held(mask: Mask, value: [Char], at: Int, placed: Int) {
  require 0 <= at <= mask.steps.size, 0 <= placed <= value.size, begins(mask, value, at, placed)
  decreases mask.steps.size - at
  claim all_storable(value[placed..])
  claim value.size - placed <= mask.steps[at..].count(step => step is :place(_))

  if placed == value.size { return }
  match mask.steps[at] {
    :place(_) => beginning_is_held(mask, value, at + 1, placed + 1)
    :open(close_at) if not begins(mask, value, at + 1, placed) =>
      beginning_is_held(mask, value, close_at + 1, placed)
    else => beginning_is_held(mask, value, at + 1, placed)
  }
}

pub proof fn head_begins(mask: Mask, head: [Char], tail: [Char], at: Int, placed: Int) {
  require 0 <= at <= mask.steps.size,
    0 <= placed <= head.size,
    begins(mask, head + tail, at, placed)
  decreases mask.steps.size - at
  claim begins(mask, head, at, placed)

  if placed == head.size { return }
  match mask.steps[at] {
    :place(_) => head_begins(mask, head, tail, at + 1, placed + 1)
    :open(close_at) if not begins(mask, head + tail, at + 1, placed) =>
      head_begins(mask, head, tail, close_at + 1, placed)
    else => head_begins(mask, head, tail, at + 1, placed)
  }
}

pub proof fn only_kind_matters(mask: Mask, head: [Char], last: Char, at: Int, placed: Int) {
  require 0 <= at <= mask.steps.size, 0 <= placed <= head.size
  require begins(mask, head + [last], at, placed)
  decreases mask.steps.size - at
  claim begins(mask, head + ['0'], at, placed) or begins(mask, head + ['A'], at, placed)

  match mask.steps[at] {
    :place(_) => if placed < head.size { only_kind_matters(mask, head, last, at + 1, placed + 1) }
    :open(close_at) if not begins(mask, head + [last], at + 1, placed) =>
      only_kind_matters(mask, head, last, close_at + 1, placed)
    else => only_kind_matters(mask, head, last, at + 1, placed)
  }
}

// Returns a character for each place from step `at` on, including the optional ones.
spec fn longest_value(mask: Mask, at: Int) -> [Char] {
  require 0 <= at <= mask.steps.size
  decreases mask.steps.size - at
  claim result.size == mask.steps[at..].count(step => step is :place(_))

  if at == mask.steps.size { return [] }
  match mask.steps[at] {
    :place(:letter) => ['A'] + longest_value(mask, at + 1)
    :place(_) => ['0'] + longest_value(mask, at + 1)
    else => longest_value(mask, at + 1)
  }
}

proof fn longest_value_fills(mask: Mask, value: [Char], at: Int, placed: Int) {
  require 0 <= at <= mask.steps.size, 0 <= placed <= value.size
  require value[placed..] == longest_value(mask, at)
  decreases mask.steps.size - at
  claim fills(mask, value, at, placed)

  if at == mask.steps.size { return }
  next = if mask.steps[at] is :place(_) { placed + 1 } else { placed }
  longest_value_fills(mask, value, at + 1, next)
}

// "Too long" is judged by `capacity`. Nothing longer suits the mask, and something that long does.
pub proof fn capacity_is_exact(mask: Mask, value: [Char]) {
  claim if begins(mask, value, 0, 0) { value.size <= mask.capacity() }
  claim longest_value(mask, 0).size == mask.capacity() and fills(mask, longest_value(mask, 0), 0, 0)

  if begins(mask, value, 0, 0) { beginning_is_held(mask, value, 0, 0) }
  longest_value_fills(mask, longest_value(mask, 0), 0, 0)
}
