// The longest value that a mask takes has one character for each of its places.
import ../lemmas/masks { beginning_is_held }
import ../mask { Mask }
import ../specs/mask_matching { begins, fills }

// "Too long" is judged by `capacity`. Nothing longer suits the mask, and something that long does.
pub proof fn capacity_is_exact(mask: Mask, value: [Char]) {
  claim if begins(mask, value, 0, 0) { value.size <= mask.capacity() }
  claim longest_value(mask, 0).size == mask.capacity() and fills(mask, longest_value(mask, 0), 0, 0)

  if begins(mask, value, 0, 0) { beginning_is_held(mask, value, 0, 0) }
  longest_value_fills(mask, longest_value(mask, 0), 0, 0)
}

// Returns a character for each place from step `at` on, including the optional ones.
spec fn longest_value(mask: Mask, at: Int) -> [Char] {
  require 0 <= at <= mask.steps.size
  decreases mask.steps.size - at
  claim result.size == mask.steps[at..].count(step => step is :place(_))

  if at == mask.steps.size { return [] }
  match mask.steps[at] {
    :place(:letter) => ['A'] + longest_value(mask, at + 1)
    :place(_) => ['0'] + longest_value(mask, at + 1)
    else => longest_value(mask, at + 1)
  }
}

proof fn longest_value_fills(mask: Mask, value: [Char], at: Int, placed: Int) {
  require 0 <= at <= mask.steps.size, 0 <= placed <= value.size
  require value[placed..] == longest_value(mask, at)
  decreases mask.steps.size - at
  claim fills(mask, value, at, placed)

  if at == mask.steps.size { return }
  next = if mask.steps[at] is :place(_) { placed + 1 } else { placed }
  longest_value_fills(mask, value, at + 1, next)
}
