// Lays a value out in a mask, which means deciding which optional parts it uses.
must only panic explicitly

import ./characters { all_storable, bare }
import ./mask { Mask }
import ./specs/mask_matching { begins, fills, spells }

pub type Status =
  | complete    // the value fills the mask, using each optional part wholly or not at all
  | incomplete  // more characters at the end could make it complete
  | mismatch    // it has a character of the wrong kind, or too many
  // A field gives this in place of `complete`. It's "so far" if the check could cover more.
  | fails_check(number: Int, is_so_far: Bool)

pub fn Status.text(self) -> Text {
  match self {
    :complete => "complete"
    :incomplete => "incomplete"
    :mismatch => "mismatch"
    :fails_check(number, false) => "fails check {number}"
    :fails_check(number, true) => "fails check {number} so far"
  }
}

pub data Layout { display: List<Char>, status: Status }

// Scores the best reading from step `at`, with `placed` characters already placed. A reading's
// score is how many characters it places in all, plus one if it's complete.
spec fn best_score(mask: Mask, value: [Char], at: Int, placed: Int) -> Int {
  require 0 <= at, 0 <= placed <= value.size
  decreases mask.steps.size - at
  claim placed <= result <= value.size + 1
  claim (result > value.size) == fills(mask, value, at, placed)
  claim (result >= value.size) == begins(mask, value, at, placed)

  if at >= mask.steps.size {
    return if placed == value.size { placed + 1 } else { placed }
  }

  match mask.steps[at] {
    :place(kind) if placed < value.size and kind.accepts(value[placed]) =>
      best_score(mask, value, at + 1, placed + 1)
    :place(_) => placed
    :open(close_at) =>
      max(best_score(mask, value, at + 1, placed), best_score(mask, value, close_at + 1, placed))
    :separator(_) | :close => best_score(mask, value, at + 1, placed)
  }
}

spec fn is_row(row: [Int], mask: Mask, value: [Char], at: Int) -> Bool {
  at >= 0
    and row.size == value.size + 1
    and every placed, score in row { score == best_score(mask, value, at, placed) }
}

// Makes a table of every `best_score`. Trying the readings one by one would take twice as long for
// each optional part.
fn best_scores(mask: Mask, value: [Char]) -> List<List<Int>> {
  claim result.size == mask.steps.size + 1
  claim every at, row in result { is_row(row, mask, value, at) }

  var scores = List.filled(mask.steps.size + 1, List<Int>())
  for at in reverse 0..scores.size {
    invariant scores.size == mask.steps.size + 1
    invariant every done in at..scores.size { is_row(scores[done], mask, value, done) }

    scores[at] = List.filled_by(value.size + 1, placed => match mask.steps.get(at) {
      none => if placed == value.size { placed + 1 } else { placed }
      some(:place(kind)) => {
        is_taken = placed < value.size and kind.accepts(value[placed])
        if is_taken { scores[at + 1][placed + 1] } else { placed }
      }
      some(:open(close_at)) => max(scores[at + 1][placed], scores[close_at + 1][placed])
      some(:separator(_) | :close) => scores[at + 1][placed]
    })
  }

  scores
}

// What's displayed from step `at` on: the best reading, or of two as good, the one that uses the
// earlier part.
pub spec fn displayed(mask: Mask, value: [Char], at: Int, placed: Int) -> [Char] {
  require 0 <= at, 0 <= placed <= value.size
  decreases mask.steps.size - at

  if at >= mask.steps.size { return value[placed..] }
  match mask.steps[at] {
    :place(kind) if placed < value.size and kind.accepts(value[placed]) =>
      [value[placed]] + displayed(mask, value, at + 1, placed + 1)
    :place(_) => value[placed..]
    :separator(separator) => [separator] + displayed(mask, value, at + 1, placed)
    :open(close_at) => {
      if_used = best_score(mask, value, at + 1, placed)
      if_left_out = best_score(mask, value, close_at + 1, placed)
      next = if if_used >= if_left_out { at + 1 } else { close_at + 1 }
      is_stuck = if_used == placed and if_left_out == placed
      if is_stuck { value[placed..] } else { displayed(mask, value, next, placed) }
    }
    :close => displayed(mask, value, at + 1, placed)
  }
}

proof fn display_spells_mask(mask: Mask, value: [Char], at: Int, placed: Int) {
  require 0 <= at, 0 <= placed <= value.size, begins(mask, value, at, placed)
  decreases mask.steps.size - at
  claim spells(mask, displayed(mask, value, at, placed), at, fills(mask, value, at, placed))

  if at >= mask.steps.size { return }
  match mask.steps[at] {
    :place(_) => if placed < value.size { display_spells_mask(mask, value, at + 1, placed + 1) }
    :open(close_at) => {
      if begins(mask, value, at + 1, placed) { display_spells_mask(mask, value, at + 1, placed) }
      if begins(mask, value, close_at + 1, placed) {
        display_spells_mask(mask, value, close_at + 1, placed)
      }
    }
    :separator(_) | :close => display_spells_mask(mask, value, at + 1, placed)
  }
}

// Follows the best reading. Characters that it can't place are shown after it, as they are.
fn display_of(mask: Mask, value: [Char], scores: [List<Int>]) -> List<Char> {
  proved require scores.size == mask.steps.size + 1
  proved require every at, row in scores { is_row(row, mask, value, at) }
  claim result == displayed(mask, value, 0, 0)
  claim if all_storable(value) { bare(result) == value }

  var display = List<Char>(), at = 0, placed = 0
  while at < mask.steps.size {
    invariant 0 <= placed <= value.size and bare(display) == value[..placed]
    invariant 0 <= at
      and display + displayed(mask, value, at, placed) == displayed(mask, value, 0, 0)

    match mask.steps[at] {
      :place(kind) => {
        if placed == value.size or not kind.accepts(value[placed]) { break }
        display.push(value[placed])
        placed += 1
      }
      :separator(separator) => display.push(separator)
      :open(close_at) => {
        // With nothing more to place, it isn't known yet whether this part will be used.
        if scores[at][placed] == placed { break }
        if scores[close_at + 1][placed] > scores[at + 1][placed] { at = close_at }
      }
      :close => {}
    }

    at += 1
  }

  display + value[placed..]
}

pub fn lay_out(mask: Mask, value: [Char]) -> Layout {
  claim if all_storable(value) { bare(result.display) == value }
  claim (result.status == :complete) == fills(mask, value, 0, 0)
  claim (result.status != :mismatch) == begins(mask, value, 0, 0)
  claim result.status is not :fails_check(_, _)
  claim result.display == displayed(mask, value, 0, 0)

  // Whichever reading it takes, no separator is missing, out of place or made up.
  claim if result.status != :mismatch {
    spells(mask, result.display, 0, result.status == :complete)
  } by {
    display_spells_mask(mask, value, 0, 0)
  }

  scores = best_scores(mask, value)
  score = scores[0][0]
  Layout {
    display: display_of(mask, value, scores),
    status: if score > value.size {
      :complete
    } else if score == value.size {
      :incomplete
    } else {
      :mismatch
    },
  }
}
