// What the user has entered in a field, and the edits that change it. Edits work on the bare value,
// and the display is worked out from it afresh, so a change of mask has nothing to convert.
must only panic explicitly

import ./characters { all_storable, bare, is_letter_or_digit, is_storable, trim, without_marks }
import ./field { Field, Refusal, View }
import ./grouping { moves_separator, shows_separators }
import ./labels { pasted_number, without_label }
import ./lemmas/fields { beginning_has_room }

pub type Entry {
  pub readonly field: Field,
  pub readonly value: List<Char>,
  pub readonly view: View,
  pub readonly cursor: Int,  // how many characters of the display are before it
} where 0 <= cursor <= view.layout.display.size
  // What the user sees, without its separators, is the value that's stored.
  claim all_storable(@value) and bare(@view.layout.display) == @value
  claim (@view.layout.status == :complete) == @field.is_completed_by(@value)
  claim @field.is_checked_as(@value, @view.layout.status)
  claim (@view.layout.status != :mismatch) == @field.fits(@value)
  claim @field.is_shown_as(@value, @view)
  claim every method { identical(@field, old @field) }

pub type Outcome = done | skipped | refused(Refusal)

// Returns the last position in the display that has `count` entered characters before it.
fn position_after(display: [Char], count: Int) -> Int {
  claim 0 <= result <= display.size
  claim result == display.size or is_storable(display[result])
  claim if 0 <= count <= bare(display).size { bare(display[..result]).size == count }

  var seen = 0
  for at, char in display {
    invariant seen == bare(display[..at]).size and (count < 0 or seen <= count)

    if is_storable(char) {
      if seen == count { return at }
      seen += 1
    }
  }

  display.size
}

pub fn Entry.new(take field: Field) -> Entry {
  claim result.field == old field and result.value == [] and result.is_past_separators()

  view = field.view([])
  Entry { field, value: [], cursor: position_after(view.layout.display, 0), view }
}

// The entered characters that the user sees on each side of the cursor.
pub spec fn Entry.before_cursor(self) -> [Char] { bare(@view.layout.display[..@cursor]) }
pub spec fn Entry.after_cursor(self) -> [Char] { bare(@view.layout.display[@cursor..]) }

// No separator comes right after the cursor. With `before_cursor`, that says just where it is.
pub spec fn Entry.is_past_separators(self) -> Bool {
  @cursor == @view.layout.display.size or is_storable(@view.layout.display[@cursor])
}

// Returns where the cursor is in the value.
fn Entry.caret(self) -> Int {
  claim 0 <= result <= @value.size
  claim @value[..result] == @before_cursor() and @value[result..] == @after_cursor()

  @view.layout.display[..@cursor].count(is_storable)
}

fn Entry.set(edit self, take value: List<Char>, take view: View, caret: Int) {
  proved require all_storable(value), 0 <= caret <= value.size
  proved require @field.view(value) returns _ and view == @field.view(value)
  claim @value == old value and @view == old view and identical(@field, old @field)
  claim @before_cursor() == @value[..caret] and @after_cursor() == @value[caret..]
  claim @is_past_separators()

  self = Entry { ..self, value, cursor: position_after(view.layout.display, caret), view }
}

// A key is judged by the characters up to it, and those after it only need room. Otherwise nobody
// could retype a country code, since the digits after it are out of place until both letters are
// in.
pub fn Entry.type_key(edit self, key: Char) -> Outcome {
  spec wanted = (old self).before_cursor() + [key.upper_ascii()]
  claim (result == :done)
    == (not @field.is_filler(key) and @field.can_hold(wanted, (old @value).size + 1))
  claim (result == :skipped) == @field.is_filler(key)
  claim if result == :done {
    @before_cursor() == wanted and @after_cursor() == (old self).after_cursor()
  } else {
    self == old self
  }

  claim if result == :done { @is_past_separators() }
  claim if result is :refused(reason) {
    if @field.fits(wanted) { reason == :too_long } else { @field.is_reason(reason, wanted) }
  }

  // A key that would leave a good entry is never refused, and one at the end never spoils it.
  claim if @field.fits(wanted + (old self).after_cursor()) { result is not :refused(_) } by {
    beginning_has_room(@field, wanted, (old self).after_cursor())
  }

  claim if result == :done and @after_cursor() == [] { @field.fits(@value) }

  if @field.skips(key) { return :skipped }
  caret = @caret()
  head = @value[..caret] + [key.upper_ascii()]
  if @field.refusal(head) is some(refusal) { return :refused(refusal) }
  if not @field.has_room(head, @value.size + 1) { return :refused(:too_long) }
  value = head + @value[caret..]
  @set(value, @field.view(value), caret + 1)
  :done
}

pub fn Entry.paste(edit self, text: [Char]) -> Outcome {
  spec number = pasted_number((old @field).labels, text)
  spec entered = (old @field).entered(number)
  spec before = (old self).before_cursor()
  spec whole = before + entered + (old self).after_cursor()
  spec is_in_place = shows_separators((old @field).display_of(whole), number, before.size)
  claim (result == :done) == (entered.size > 0 and @field.fits(whole) and is_in_place)
  claim (result == :skipped) == (entered.size == 0)

  // It goes in whole or not at all, and never leaves more than the mask has places for.
  claim if result == :done {
    @value == whole and @after_cursor() == (old self).after_cursor()
  } else {
    self == old self
  }

  claim if result == :done { @field.can_hold(@value, @value.size) }
  claim if result == :done { @is_past_separators() }
  claim if result is :refused(reason) {
    if @field.fits(whole) {
      reason == :misplaced_separator
    } else {
      @field.is_reason(reason, whole)
    }
  }

  // Whatever the field's separators are, no letter or digit of the number is left out.
  claim if result == :done {
    @value.size == (old @value).size + number.count(is_letter_or_digit)
  }

  // What went in reads as it was written: no separator has moved, or vanished.
  claim if result == :done { shows_separators(@view.layout.display, number, before.size) }

  @insert(without_label(@field.labels, trim(without_marks(text))))
}

// Puts a pasted number in at the cursor. The names here mean what they do in the claims of `paste`.
fn Entry.insert(edit self, number: [Char]) -> Outcome {
  entered = @field.value_of(number)
  if entered.is_empty() { return :skipped }
  caret = @caret()
  whole = @value[..caret] + entered + @value[caret..]
  prove whole == @before_cursor() + entered + @after_cursor() and caret == @before_cursor().size
  if @field.refusal(whole) is some(refusal) { return :refused(refusal) }
  prove every char in number { @field.is_filler(char) != is_letter_or_digit(char) }
  prove entered.size == number.count(is_letter_or_digit)
  view = @field.view(whole)
  if moves_separator(view.layout.display, number, caret) { return :refused(:misplaced_separator) }
  @set(whole, view, caret + entered.size)
  :done
}

// A deletion is never refused, even if it leaves a mismatch.
fn Entry.remove(edit self, at: Int) {
  proved require 0 <= at < @value.size
  claim @before_cursor() == (old @value)[..at] and @after_cursor() == (old @value)[at + 1..]
  claim @is_past_separators()

  value = @value[..at] + @value[at + 1..]
  @set(value, @field.view(value), at)
}

pub fn Entry.backspace(edit self) -> Outcome {
  spec before = (old self).before_cursor()
  claim @before_cursor() == before[..max(before.size - 1, 0)]
  claim @after_cursor() == (old self).after_cursor()
  claim result == if before.size > 0 { :done } else { :skipped }
  claim if result == :done { @is_past_separators() } else { self == old self }

  caret = @caret()
  if caret == 0 { return :skipped }
  @remove(caret - 1)
  :done
}

pub fn Entry.delete(edit self) -> Outcome {
  spec after = (old self).after_cursor()
  claim @before_cursor() == (old self).before_cursor()
  claim @after_cursor() == after[min(after.size, 1)..]
  claim result == if after.size > 0 { :done } else { :skipped }
  claim if result == :done { @is_past_separators() } else { self == old self }

  caret = @caret()
  if caret == @value.size { return :skipped }
  @remove(caret)
  :done
}

// Stops at either end of the display.
pub fn Entry.move_to(edit self, position: Int) {
  claim @value == old @value and @view == old @view
  claim @cursor == max(0, min(position, @view.layout.display.size))

  @cursor = position.clamp(0, @view.layout.display.size)
}
