# Notes

## Open questions
- **What should happen when a deletion leaves characters that no longer suit the mask?** Backspacing
  over the dash of `AB-12` under `AA-99` has to remove the B, which puts a digit in a letter's place.
  Today the deletion goes through, every other character is kept, and the entry is marked as a
  mismatch until the user mends it. A key typed in the middle can do the same to what follows it.
- **Should a separator that the user enters decide between two readings?** Under `9[9]-9[9]`, both
  `1-23` and `12-3` have the value `123`. Today the display depends on the value alone, so both are
  shown as `12-3`.
- **Does any field need small letters, or letters outside A to Z?** Today a small letter is stored as
  its capital, and other alphabets are refused.

## Rules that must always hold
1. Nothing that I entered is lost or reordered, even when the field switches masks.
2. What I see, without its separators, is exactly the value that's stored.
3. Backspace removes the character that I entered before the cursor, even across separators, and
   nothing else.
4. A paste goes in whole or not at all, and one that's too long is refused.
5. An entry is called complete only when it fills the mask that its first characters choose.
6. The cursor stays inside the text, and after an edit it's still where I was working.
