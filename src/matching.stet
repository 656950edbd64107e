// What it means for a value to match a mask. These definitions are only used in claims. Each is
// about the mask's steps from `at` on, and the value's characters from `placed` on.
import ./characters { all_storable }
import ./mask { Mask }

// The characters fill every place, with each optional part used wholly or not at all.
pub spec fn fills(mask: Mask, value: [Char], at: Int, placed: Int) -> Bool {
  require 0 <= at, 0 <= placed <= value.size
  decreases mask.steps.size - at

  if at >= mask.steps.size { return placed == value.size }
  match mask.steps[at] {
    :place(kind) =>
      placed < value.size and kind.accepts(value[placed]) and fills(mask, value, at + 1, placed + 1)
    :open(close_at) =>
      fills(mask, value, at + 1, placed) or fills(mask, value, close_at + 1, placed)
    :separator(_) | :close => fills(mask, value, at + 1, placed)
  }
}

// Every character has a place, though some places may be left over.
pub spec fn begins(mask: Mask, value: [Char], at: Int, placed: Int) -> Bool {
  require 0 <= at, 0 <= placed <= value.size
  decreases mask.steps.size - at

  if placed == value.size { return true }
  if at >= mask.steps.size { return false }
  match mask.steps[at] {
    :place(kind) => kind.accepts(value[placed]) and begins(mask, value, at + 1, placed + 1)
    :open(close_at) =>
      begins(mask, value, at + 1, placed) or begins(mask, value, close_at + 1, placed)
    :separator(_) | :close => begins(mask, value, at + 1, placed)
  }
}

pub proof fn beginning_is_held(mask: Mask, value: [Char], at: Int, placed: Int) {
  require 0 <= at <= mask.steps.size, 0 <= placed <= value.size, begins(mask, value, at, placed)
  decreases mask.steps.size - at
  claim all_storable(value[placed..])
  claim value.size - placed <= mask.steps[at..].count(step => step is :place(_))

  if placed == value.size { return }
  match mask.steps[at] {
    :place(_) => beginning_is_held(mask, value, at + 1, placed + 1)
    :open(close_at) if not begins(mask, value, at + 1, placed) =>
      beginning_is_held(mask, value, close_at + 1, placed)
    else => beginning_is_held(mask, value, at + 1, placed)
  }
}
