// Lays a value out in a mask, which means deciding which optional parts it uses.
import ./mask { Mask, Step }

pub type Status =
  | complete    // the value fills the mask, using each optional part wholly or not at all
  | incomplete  // more characters at the end could make it complete
  | mismatch    // it has a character of the wrong kind, or too many

pub data Layout { display: List<Char>, status: Status }

// Scores the best reading from each step with each number of characters already placed. A reading's
// score is how many characters it places in all, plus one if it's complete. Trying the readings one
// by one would take twice as long for each optional part.
fn best_scores(mask: Mask, value: [Char]) -> List<List<Int>> {
  var scores = List.filled(mask.steps.size + 1, List<Int>())
  for at in reverse 0..scores.size {
    scores[at] = List.filled_by(value.size + 1, placed => match mask.steps.get(at) {
      none => if placed == value.size { placed + 1 } else { placed }
      some(:place(kind)) => {
        is_taken = placed < value.size and kind.accepts(value[placed])
        if is_taken { scores[at + 1][placed + 1] } else { placed }
      }
      some(:open(close_at)) => max(scores[at + 1][placed], scores[close_at + 1][placed])
      some(:separator(_) | :close) => scores[at + 1][placed]
    })
  }

  scores
}

// Follows the best reading. Characters that it can't place are shown after it, as they are.
fn display_of(mask: Mask, value: [Char], scores: [List<Int>]) -> List<Char> {
  var display = List<Char>(), at = 0, placed = 0
  while at < mask.steps.size {
    match mask.steps[at] {
      :place(kind) => {
        if placed == value.size or not kind.accepts(value[placed]) { break }
        display.push(value[placed])
        placed += 1
      }
      :separator(separator) => display.push(separator)
      :open(close_at) => {
        // With nothing more to place, it isn't known yet whether this part will be used.
        if scores[at][placed] == placed { break }
        if scores[close_at + 1][placed] > scores[at + 1][placed] { at = close_at }
      }
      :close => {}
    }

    at += 1
  }

  display + value[placed..]
}

pub fn lay_out(mask: Mask, value: [Char]) -> Layout {
  scores = best_scores(mask, value)
  score = scores[0][0]
  Layout {
    display: display_of(mask, value, scores),
    status: if score > value.size {
      :complete
    } else if score == value.size {
      :incomplete
    } else {
      :mismatch
    },
  }
}
