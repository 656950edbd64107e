// What the user has entered in a field, and the edits that change it. Edits work on the bare value,
// and the display is worked out from it afresh, so a change of mask has nothing to convert.
import ./characters { is_storable }
import ./field { Field, Refusal, View }

pub type Entry {
  pub readonly field: Field,
  pub readonly value: List<Char>,
  pub readonly view: View,
  pub readonly cursor: Int,  // how many characters of the display are before it
} where 0 <= cursor <= view.layout.display.size

pub type Outcome = done | skipped | refused(Refusal)

// Returns the last position in the display that has `count` entered characters before it.
fn position_after(display: [Char], count: Int) -> Int {
  var seen = 0
  for at, char in display {
    if is_storable(char) {
      if seen == count { return at }
      seen += 1
    }
  }

  display.size
}

pub fn Entry.new(take field: Field) -> Entry {
  view = field.view([])
  Entry { field, value: [], cursor: position_after(view.layout.display, 0), view }
}

// Returns how many entered characters are before the cursor.
fn Entry.caret(self) -> Int { @view.layout.display[..@cursor].count(is_storable) }

fn Entry.set(edit self, take value: List<Char>, caret: Int) {
  view = @field.view(value)
  self = Entry { ..self, value, cursor: position_after(view.layout.display, caret), view }
}

// A key is judged by the characters up to it, and those after it only need room. Otherwise nobody
// could retype a country code, since the digits after it are out of place until both letters are
// in.
pub fn Entry.type_key(edit self, key: Char) -> Outcome {
  if @field.skips(key) { return :skipped }
  caret = @caret()
  head = @value[..caret] + [key.upper_ascii()]
  if @field.refusal(head) is some(refusal) { return :refused(refusal) }
  if not @field.has_room(head, @value.size + 1) { return :refused(:too_long) }
  @set(head + @value[caret..], caret + 1)
  :done
}

pub fn Entry.paste(edit self, text: [Char]) -> Outcome {
  pasted = text.filter(char => not @field.skips(char)).map(char => char.upper_ascii())
  if pasted.is_empty() { return :skipped }
  caret = @caret()
  value = @value[..caret] + pasted + @value[caret..]
  if @field.refusal(value) is some(refusal) { return :refused(refusal) }
  @set(value, caret + pasted.size)
  :done
}

// A deletion is never refused, even if it leaves a mismatch.
fn Entry.remove(edit self, at: Int) { @set(@value[..at] + @value[at + 1..], at) }

pub fn Entry.backspace(edit self) -> Outcome {
  caret = @caret()
  if caret == 0 { return :skipped }
  @remove(caret - 1)
  :done
}

pub fn Entry.delete(edit self) -> Outcome {
  caret = @caret()
  if caret == @value.size { return :skipped }
  @remove(caret)
  :done
}

// Stops at either end of the display.
pub fn Entry.move_to(edit self, position: Int) {
  @cursor = position.clamp(0, @view.layout.display.size)
}
