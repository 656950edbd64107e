// The words that may name a pasted number, as in `IBAN: DE89`.
must only panic explicitly

import ./characters { cleaned }

// A label is kept in capitals.
pub type Label = List<Char> where it.size > 0 and every char in it { 'A' <= char <= 'Z' }

pub fn label_of(word: [Char]) -> Label? { Label.of(word.map(char => char.upper_ascii())) }

// Between those positions there's only whitespace, and at most one colon.
spec fn is_gap(text: [Char], from: Int, to: Int) -> Bool {
  0 <= from < to <= text.size and every at in from..to {
    text[at].is_space() or (text[at] == ':' and every earlier in from..at { text[earlier] != ':' })
  }
}

// Up to `end`, the text is one of the labels, in any case, and then a gap.
pub spec fn is_label_until(labels: Set<Label>, text: [Char], end: Int) -> Bool {
  any word_end in 0..end {
    is_gap(text, word_end, end) and labels.has(text[..word_end].map(char => char.upper_ascii()))
  }
}

fn past_spaces(text: [Char], from: Int) -> Int {
  require 0 <= from <= text.size

  from + (text[from..].find_where(char => not char.is_space()) else text.size - from)
}

// Returns the size of the label that the text begins with, counting its whitespace and colon, or 0
// if there's none.
pub fn label_size(labels: Set<Label>, text: [Char]) -> Int {
  claim 0 <= result <= text.size
  claim result == 0 or is_label_until(labels, text, result)
  claim every end: Int {
    if is_label_until(labels, text, end) { end <= result }
  }

  if labels.is_empty() { return 0 }
  word_end = text.find_where(char => char is not 'A'..='Z' | 'a'..='z') else return 0
  next = past_spaces(text, word_end)
  end = if text.get(next) == ':' { past_spaces(text, next + 1) } else { next }
  is_label = end > word_end and labels.has(text[..word_end].map(char => char.upper_ascii()))
  if is_label { end } else { 0 }
}

pub fn without_label(labels: Set<Label>, text: [Char]) -> [Char] {
  from text

  text[label_size(labels, text)..]
}

// Returns what's left of a paste without its marks, the blanks at its ends and its label.
pub spec fn pasted_number(labels: Set<Label>, text: [Char]) -> [Char] {
  cleaned(text)[label_size(labels, cleaned(text))..]
}

test "a label takes its whitespace and one colon with it" {
  label =
    each("REF", "ref", "rEf") + each(" ", ":", " : ", "\t:", ":  ", "\u{a0}", "\u{202f}:\u{a0}")
  text = label + each("", "12", "-1", "REF: 1")
  expect label_size(Set.of([Label("REF".char_list())]), text.char_list()) == label.char_count()
}

test "a label is a whole word at the very start" {
  text = each("", "REF", "REF12", "REF-12", "RE 12", "REFS 12", "R EF 1", ": 1", "\u{a0}REF: 1")
  expect label_size(Set.of([Label("REF".char_list())]), text.char_list()) == 0
}
