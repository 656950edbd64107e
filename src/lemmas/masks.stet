// What follows from a value's suiting a mask so far.
import ../characters { all_storable }
import ../mask { Mask }
import ../specs/mask_matching { begins }

pub proof fn beginning_is_held(mask: Mask, value: [Char], at: Int, placed: Int) {
  require 0 <= at <= mask.steps.size, 0 <= placed <= value.size, begins(mask, value, at, placed)
  decreases mask.steps.size - at
  claim all_storable(value[placed..])
  claim value.size - placed <= mask.steps[at..].count(step => step is :place(_))

  if placed == value.size { return }
  match mask.steps[at] {
    :place(_) => beginning_is_held(mask, value, at + 1, placed + 1)
    :open(close_at) if not begins(mask, value, at + 1, placed) =>
      beginning_is_held(mask, value, close_at + 1, placed)
    else => beginning_is_held(mask, value, at + 1, placed)
  }
}

pub proof fn head_begins(mask: Mask, head: [Char], tail: [Char], at: Int, placed: Int) {
  require 0 <= at <= mask.steps.size,
    0 <= placed <= head.size,
    begins(mask, head + tail, at, placed)
  decreases mask.steps.size - at
  claim begins(mask, head, at, placed)

  if placed == head.size { return }
  match mask.steps[at] {
    :place(_) => head_begins(mask, head, tail, at + 1, placed + 1)
    :open(close_at) if not begins(mask, head + tail, at + 1, placed) =>
      head_begins(mask, head, tail, close_at + 1, placed)
    else => head_begins(mask, head, tail, at + 1, placed)
  }
}

pub proof fn only_kind_matters(mask: Mask, head: [Char], last: Char, at: Int, placed: Int) {
  require 0 <= at <= mask.steps.size, 0 <= placed <= head.size
  require begins(mask, head + [last], at, placed)
  decreases mask.steps.size - at
  claim begins(mask, head + ['0'], at, placed) or begins(mask, head + ['A'], at, placed)

  match mask.steps[at] {
    :place(_) => if placed < head.size { only_kind_matters(mask, head, last, at + 1, placed + 1) }
    :open(close_at) if not begins(mask, head + [last], at + 1, placed) =>
      only_kind_matters(mask, head, last, close_at + 1, placed)
    else => only_kind_matters(mask, head, last, at + 1, placed)
  }
}
