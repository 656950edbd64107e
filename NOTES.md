# Notes

## Open questions
None.

## Rules that must always hold
A label that's left out of a paste only names the number, and the seven invisible marks in README.md
are no part of it, so rules 1, 4 and 7 are about the rest. Rule 12 is about a paste without its marks.

1. Nothing that I entered is lost or reordered, even when the field switches masks.
2. What I see, without its separators, is exactly the value that's stored.
3. Backspace removes the character that I entered before the cursor, even across separators, and
   nothing else.
4. A paste goes in whole or not at all, and one that's too long is refused.
5. My entry is called complete exactly when it fills the mask that its first characters choose and
   passes all that mask's checks, however I entered it.
6. The cursor stays inside the text, and after an edit it's still where I was working.
7. If my paste goes in, the display has a separator at every point where I pasted one, whitespace
   aside. If it doesn't go in, nothing changes.
8. If I copy the display of an entry that isn't a mismatch, and paste it into the empty field, it's
   never refused, and I get the same display.
9. Adding checks to a field changes nothing in a replay, except that `complete` may become a failed
   check.
10. If a number passes `iban` or `luhn`, changing any one covered digit to another digit makes it
    fail that check.
11. A number that would go in when pasted alone is never refused because I copied one of the field's
    labels in front of it.
12. Adding labels to a field changes nothing in a replay in which no paste begins with one of them,
    so long as the field is still accepted.
13. In a field that's accepted, no entry that isn't a mismatch begins with one of its labels.
14. Adding any of the seven marks to a paste, anywhere, never changes what it does.

## Other rules
- A key is accepted if the characters up to it suit a mask that they choose, or are on the way to
  choosing, and that mask has room for the whole value. Nothing is overwritten or pushed off the end.
- A key in the middle may leave a mismatch, even by switching to a mask that's too short, since the
  user may be partway through a correction. With `99999`, and `9-99` for `37`, typing 3 in front of
  `712` is accepted on the way to `34712`, though pasting it is refused as too long.
- A deletion that leaves a mismatch goes through, and keeps every other character.
- Small letters are stored as capitals, and other alphabets are refused.
- A refusal says "no mask starts this way" if the characters choose no mask, "too long" if there are
  more letters and digits than their mask has places, and otherwise "doesn't fit the mask". For a
  key, that's about the characters up to it, and if those fit, the reason is "too long".
- A paste is refused as "separator out of place" only if its value fits, so the other reasons come
  first. One that has only separators and whitespace is "no change", wherever the cursor is.
- Once a paste's marks are left out, so are the spaces and tabs that are then at its ends, as a script
  without the marks would have done. So `IBAN`, a space and a mark is `IBAN` alone, which has no label.
- A label starts at a paste's very first character, so there's none after a leading no-break space,
  which a script doesn't trim. The whitespace after a label may be of any kind.
- A colon after a label goes with the label, even if it's one of the field's separators.
- A value that doesn't fit the mask it chose never falls back on a mask with a shorter prefix.
- Part of a prefix, such as the `D` of `DE`, is shown bare and is incomplete, unless it already fits
  another mask that it chooses. The replay's mask column has `-` while no mask is in use.
- A separator appears as soon as the place before it is filled, so one that begins a mask is shown
  in the empty field. One that begins an optional part waits until the part is used.
- If optional parts allow several readings, a complete one wins, and then the one that uses the
  earliest part.
- In a mismatch, the characters from the first that has no place are shown without separators.
- After an edit, the cursor rests after any separators that are next to it. An edit that's refused,
  or that changes nothing, doesn't move it. A move stops at either end of the display.
- Each key and each deletion gets a row, and a move gets one whatever its count. A repeated deletion
  stops after the first press that removes nothing.
- A mask needs a place, and so does each optional part, outside the parts nested in it. A mask can't
  begin or end with a space. A prefix is written without separators, in either case, has to fit its
  mask, and may be used once. `when` is a word of its own, and every word after it is a prefix, even
  `or`.
- A mask has a place for one more character, as "so far" needs, if the value would still suit it with
  some letter or digit added at the end. So `[9]99` has one after `12`, and `[A]99` doesn't. It makes
  no difference whether the longer value would choose another mask, or could pass the check.
- A check's words are in small letters. Its numbers are plain digits, and `explain` drops any zeros
  that lead them.
- A field's size isn't limited, since teams write their own field files.
- A cell that's wider than its column pushes the rest of its row along, and is never cut.
- A script with a mistake in it is not replayed at all.
