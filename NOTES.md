# Notes

## Open questions
None.

## Rules that must always hold
1. A letter or digit that has gone into my entry stays there, in its order, until I delete it, even
   when the field switches masks.
2. What I see, without its separators, is exactly the value that's stored.
3. Backspace removes the character that I entered before the cursor, and delete the one after it.
   Each reaches across separators, removes nothing else, and goes through even if it leaves a mismatch.
4. The number that I paste goes in whole, or nothing changes, and one that's too long is refused. The
   number is my paste without its invisible marks, the spaces and tabs that are then at its ends, and
   any one label that it then begins with. It's whole if all its letters and digits are stored, and the
   display has a separator at every point where the number has one, whitespace aside.
5. My entry is called complete exactly when it fills the mask that its first characters choose and
   passes all that mask's checks, however I entered it.
6. The cursor stays inside the display, and after an edit it's still where I was working. An edit
   that's refused, or that changes nothing, doesn't move it.
7. If I copy the display of an entry that isn't a mismatch, and paste it into the empty field, it's
   never refused, and I get the same display.
8. Adding checks to a field changes nothing in a replay, except that `complete` may become a failed
   check.
9. If a number passes `iban` or `luhn`, changing any one covered digit to another digit makes it fail
   that check.
10. A number that would go in when pasted alone, and doesn't itself begin with a label, is never
    refused because I copied one of the field's labels, with its whitespace or colon, in front of it.
11. Adding labels that a field accepts changes nothing in a replay, unless a paste begins with one of
    them once its invisible marks, and then the spaces and tabs at its ends, are left out.
12. In a field that's accepted, no entry that isn't a mismatch begins with one of its labels.
13. Adding any of the seven invisible marks in README.md to a paste, anywhere, never changes what it
    does.

## Other rules
**Field files**
- A mask needs a place, and so does each optional part, outside the parts nested in it. A mask can't
  begin or end with a space.
- A prefix may be written in either case, has to fit its mask, and may be used once. `when` is a word
  of its own, and every word after it is a prefix, even `or`.
- A check's words are in small letters. Its numbers are plain digits, and `explain` drops any zeros
  that lead them.

**Keys and pastes**
- A key is accepted if the characters up to it suit a mask that they choose, or are on the way to
  choosing, and that mask has room for the whole value. The whole value may still choose a mask that's
  too short, since the user may be partway through a correction. With `99999`, and `9-99` for `37`,
  typing 3 in front of `712` is accepted on the way to `34712`, though pasting it is refused as too long.
- A refusal says "no mask starts this way" if the characters choose no mask, "too long" if there are
  more letters and digits than their mask has places, and otherwise "doesn't fit the mask". For a
  key, that's about the characters up to it, and if those fit, the reason is "too long". For a paste,
  it's about the whole value, and only if that fits is the reason "separator out of place".
- A paste that has only separators and whitespace is "no change", wherever the cursor is.
- A label has to start at a paste's very first character, once its marks and then the spaces and tabs
  at its ends are left out. So there's none after a leading no-break space, and `IBAN`, a space and a
  mark is `IBAN` alone, which has no label.
- The whitespace after a label may be of any kind. A colon after it goes with it, even if that's one of
  the field's separators.

**The display and the status**
- A value that doesn't fit the mask it chose never falls back on a mask with a shorter prefix.
- Part of a prefix, such as the `D` of `DE`, is incomplete, unless it already fits another mask that it
  chooses, which then gives its status.
- A separator appears as soon as the place before it is filled, so one that begins a mask is shown
  in the empty field. One that begins an optional part waits until the part is used.
- If optional parts allow several readings, a complete one wins, and then the one that uses the
  earliest part.
- In a mismatch, the characters from the first that has no place are shown without separators.
- A mask has a place for one more character, as "so far" needs, if the value would still suit it with
  some letter or digit added at the end. So `[9]99` has one after `12`, and `[A]99` doesn't. It makes
  no difference whether the longer value would choose another mask, or could pass the check.

**Replays**
- A script with a mistake in it is not replayed at all.
- Each key and each deletion gets a row, and a move gets one whatever its count. A repeated deletion
  stops after the first press that removes nothing.
- The mask column has `-` while no mask is in use.
- A cell that's wider than its column pushes the rest of its row along, and is never cut.
