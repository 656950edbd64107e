# masks

`masks` is a command for teams who design the account and reference fields of a banking app. It shows
what a field does when someone types, pastes and deletes in it, so that you can try the field before
your customers do.

You describe a field with one or more *masks*. A mask is a pattern such as `AA99 9999 9999[ 9999]`, in
which each `A` is a place for a letter, each `9` is a place for a digit, and brackets mark an optional
part. The spaces are *separators*, which the field adds to what it displays, but leaves out of the
*value* that it stores.

Before you rely on a field, read [how a wrong number can get in](#how-a-wrong-number-can-get-in) and
[what's proved](#whats-proved).

## Trying a field
Build the command with `stet build -o tmp/masks`, and run these from the project's folder. This field
uses its second mask for entries that start with `RF` or `QR`, and its first for all others.

    $ cat examples/reference.field
    # A payment reference.
    mask AA99 9999 9999[ 9999]
    mask AA-999999[/XX]  when RF QR

A script lists what the user does.

    $ cat examples/reference.script
    type de89
    backspace
    paste 9 3704 0044 0532 0130
    paste 9 3704
    home
    delete 2
    type rf

`replay` plays the script in the empty field, and prints a row after each edit or move.

    $ tmp/masks replay examples/reference.field examples/reference.script
    edit         display                   cursor  value               mask  status
    type d       "D|"                      1       "D"                 1     incomplete
    type e       "DE|"                     2       "DE"                1     incomplete
    type 8       "DE8|"                    3       "DE8"               1     incomplete
    type 9       "DE89 |"                  5       "DE89"              1     incomplete
    backspace    "DE8|"                    3       "DE8"               1     incomplete
    paste        "DE8|"                    3       "DE8"               1     incomplete (refused: too long)
    paste        "DE89 3704 |"             10      "DE893704"          1     incomplete
    home         "|DE89 3704 "             0       "DE893704"          1     incomplete
    delete       "|E893704"                0       "E893704"           1     mismatch
    delete       "|893704"                 0       "893704"            1     mismatch
    type r       "R|893704"                1       "R893704"           1     mismatch
    type f       "RF-|893704"              3       "RF893704"          2     complete

The `|` marks the cursor, whose position is the number of displayed characters before it. The first
paste is too long for the mask, so none of it goes in. A *mismatch* means that an edit left characters
that don't suit the mask. They are all kept and shown, and here typing `rf` moves them to the second
mask, which they fill.

`explain` describes each of a field's masks in words.

    $ tmp/masks explain examples/reference.field
    Mask 1: AA99 9999 9999[ 9999]
      used for     every other entry
      made of      2 letters, 2 digits, " ", 4 digits, " ", 4 digits, optionally (" ", 4 digits)
      complete at  12 or 16 characters

    Mask 2: AA-999999[/XX]
      used for     entries that start with RF or QR
      made of      2 letters, "-", 6 digits, optionally ("/", 2 letters or digits)
      complete at  8 or 10 characters

Either file may be `-` or `/dev/stdin`, for standard input, but a replay is refused if both are. That
goes by those two names alone, so another name for standard input, such as `/dev/fd/0`, isn't noticed,
and may leave the script empty.

The exit code is 0 even if edits were refused, 1 for a mistake in a file, 2 for a wrong command line
or an unreadable file, and 3 if the explanation or the replay couldn't be written. If a pipe's reader
stops early, as `head` does, it's 141.

## How a wrong number can get in
An entry is `complete` when it fills its mask and passes that mask's [checks](#checks). It may still
not be the number that the user meant, and no proof promises that it is.

**Typing and pasting**
- **The keys after a refused one still go in, and may make another number.** In a field that takes sort
  codes, typing the IBAN `BE68 5390 0754 7034` ends at `68-53-90 07547034`, `complete`, since only its
  letters are refused. So don't let one field take both. In examples/, account.field takes IBANs from
  four countries, and sort-code.field takes a sort code and an account number.
- **A number's own letters may be left out as a [label](#labels),** if that label could stand later in a
  value. With `label ID` and `mask 99 XX XX[XX]`, typing `71` and pasting `ID 3456` stores `713456`,
  though pasting `71 ID 3456` stores `71ID3456`.

**[Separators](#separators-in-a-paste)**
- **Typed separators and pasted whitespace decide nothing.** Under `9[9][9].99`, typing `12.5` still
  shows `1.25`.
- **Where a separator's place can vary, the stored value doesn't record it,** and some numbers can't
  be entered as written. Under `[99[9[9[9[9]]]]-]999999[9[9[9[9]]]]/9999`, pasting
  `19-2000145399/0800` is refused, and typing it shows `192000-145399/0800`, a different account.
- **One separator stands for any other.** Under `9[,999][.99]`, a pasted `1.234` shows as `1,234`.
- **Only the pasted separators are checked.** Those already shown may still move, so under
  `9[9][9].99`, pasting `0` after `1.25` shows `12.50`.

**Prefixes and checks**
- **A prefix is written without separators,** so `when 4000 12` is two prefixes, `4000` and `12`. Write
  `when 400012` if you mean one.
- **A typo in a prefix may choose another mask,** and then only that mask's checks apply.
- **An earlier optional part shifts a check's `from` and `to`,** since they count the stored value. With
  `mask [99-]9999` and `check luhn from 3`, `11-5242` fails and `5242` is complete.
- **`luhn` misses `09` swapped for `90`,** and what `weights` catches depends on its numbers.
- **Several slips may cancel out,** and under a mask with several lengths, an unfinished number may
  pass by chance.
- **Passing the checks doesn't show that an account exists,** or whose it is.

## Fields
A field file has a line for each mask, check and label. Here and in scripts, a line that starts with `#`
is a comment. Lines end with LF or CR LF, and any other line break inside one is a mistake.

    mask AA99 9999 9999[ 9999]
    mask AA-999999[/XX]  when RF QR

| In a mask | Meaning |
|-|-|
| `A`, `9`, `X` | a letter, a digit, or either. Letters are stored as capitals |
| `[` … `]` | an optional part, used wholly or not at all. Parts may stand anywhere, and nest |
| a space, or any other punctuation or symbol but `\|` | a separator, which is shown but not stored |

The longest `when` prefix that the value starts with chooses the mask. One mask may have no `when`,
and takes every other value. `explain` allows for that, as in "3 (but not 34 or 37)", and lists only
the lengths at which an entry that chooses the mask can be complete.

## Checks
A `check` line verifies the check digits of the nearest mask above it. Each mask's checks are numbered
from 1.

    mask AA99 9999 9999 999 when NO
    check iban
    check weights 5 4 3 2 7 6 5 4 3 2 1 mod 11 from 5

A check may end with `from N`, `to N`, or both in that order. These count the stored value's
characters from 1, inclusively, and can't be beyond the mask's number of places. The check covers
whichever of those characters the value has, and passes if there are none.

| Check | What it needs of the covered characters |
|-|-|
| `iban`, also for RF references | There are at least five, and the third and fourth are digits making 02 to 98. With the first four moved to the end, and A to Z written as 10 to 35, the number leaves 1 when divided by 97 |
| `luhn` | They're digits. With every second one from the right doubled, starting with the last but one, and 9 taken from any result above 9, they add up to a multiple of 10 |
| `weights W... mod M` | They're digits. With the last multiplied by the last weight, and so on leftwards, repeating the weights, they add up to a multiple of M. Each W is from 0 to 999, and M is from 2 to 999 |

Only a value that fills its mask is checked. It's `complete` if it passes all that mask's checks, and
otherwise its status names the first that fails, as in `fails check 2`. That's `fails check 2 so far`
if the mask has a place for one more character, which that check would cover. A check never refuses an
edit or changes the choice of mask. `explain` lists the checks after "complete at", which ignores them.

## Labels
A `label` line names a word that people copy along with a number, as in
`IBAN: DE89 3704 0044 0532 0130 00`.

    label IBAN
    label Account

A label is one word of the letters A to Z, and its case doesn't matter. Labels belong to the whole
field, so their lines may stand anywhere, and naming one twice is harmless.

A paste may begin with a label, followed by whitespace, or by one colon with any whitespace around it.
All that is left out, and the rest is treated as if it had been pasted alone, wherever the cursor is.
So it may still be refused or fail a check, and `IBAN:` alone is "no change". Only one label is left
out, and there's none in `IBANDE89`, or in `IBAN` alone. Typing ignores labels, and `explain` doesn't
list them.

**A label that an entry could start with is a mistake in the file,** since a paste can't say which is
meant. That's any label whose letters, pasted alone into the empty field, would go in, even as part of
a prefix. So `label Ref` is refused with `mask XXX XXX`, and with `mask AAAA-99 when REFX`. It's judged
against all the masks, above or below it, and the first such label is reported if the file has no
other mistake. A label that could only stand later in a value is allowed.

## Scripts
| Line | What it does |
|-|-|
| `type TEXT` | presses each key in turn |
| `paste TEXT` | inserts the text, without its marks and its label, if the whole result fits the field and its separators stay in place, and otherwise nothing |
| `backspace`, `delete` | removes the entered character before or after the cursor, across separators |
| `left`, `right` | moves over one displayed character |
| `home`, `end`, `cursor N` | moves to the start, the end or position N |

`backspace`, `delete`, `left` and `right` may have a count, as in `left 3`.

### Separators in a paste
Whitespace and the field's own separators are skipped, whether they're typed or pasted, and the display
depends on the value alone. **No other separator is skipped,** so examples/account.field, whose masks
have no dash, refuses an IBAN that's pasted with dashes.

A paste is refused, with "separator out of place", if it has a separator at a point where the new
display would have none. So under `9[9][9].99`, `12.50` goes in and `12.5` doesn't. Any displayed
separator will do, even a space, and their counts needn't agree. A paste may leave separators out,
and its whitespace is ignored wherever it stands, since banks group one IBAN in different ways.

### Invisible marks in a paste
Text that's copied on a phone often carries invisible marks. A paste is treated as if it had none of
U+200B, U+200E, U+200F, U+202A, U+202C, U+2060 and U+FEFF, wherever they stand, even before or inside
its label. They're neither whitespace nor separators, and a paste of nothing else is "no change".
Typing one is refused. So is pasting any other invisible character that isn't whitespace or a
separator, such as U+202E, which shows digits backwards.

## What's proved
These rules hold for every field and script that's accepted, and after any sequence of edits. The
proofs stop at the files on one side and at the printed rows on the other, as "Only tested" says below.

**Masks**
- A mask is read as it's written. `A` takes A to Z, `9` takes 0 to 9 and `X` takes either, each `[` is
  paired with its own `]`, and every other symbol is a separator.
- The longest value that a mask takes has one character for each of its places. "Too long" is judged
  by that length.

**The display and the cursor**
- The display without its separators is exactly the stored value.
- The display and the mask number come from the mask with the longest matching prefix. Unless the
  entry is a mismatch, the display follows that mask, with no separator missing or added.
- The exception is a value that chooses no mask, or that's partway through a prefix and doesn't suit
  the mask that it chooses so far. It's shown without separators.
- The cursor stays inside the display. A move lands where it was sent, or at the nearer end, and an
  edit that changes the value leaves the cursor after any separators next to it.
- Unless an entry is a mismatch, pasting its display into the empty field is never refused, and gives
  the same display again. That's so even if it lacks the spaces at its ends.

**Keys and deletions**
- An accepted key adds just its character at the cursor, and a refused one changes nothing.
- A key is never refused if the value would fit the field with it. One that's accepted at the end of
  the value never leaves a mismatch, but one in the middle may.
- Backspace and delete remove just the nearest entered character on their side. They report "no
  change" exactly when there is none.
- Every other character keeps its order and its side of the cursor, even if the mask changes.

**Invisible marks**
- Two pasted texts that differ only in their marks have the same outcome, and leave the same value,
  display, cursor and status.

**Pastes,** once any marks and any label have been left out
- A paste goes in with all its letters and digits, or changes nothing. It never leaves more characters
  than the mask has places.
- Only whitespace and the separators in the field's own masks are skipped, in a paste or as a key.
- A paste that has anything else goes in exactly when the result fits the field, and the new display
  has a separator wherever one was pasted. Pasted whitespace doesn't count as a separator.
- A refused paste or key gets the right reason, by the rules in NOTES.md.

**Labels**
- No entry begins with one of its field's labels, unless it's a mismatch.
- If a paste begins with a label, just that label is left out, with its whitespace and any one colon.
- A number that would go in alone is never refused because one label is put in front of it. That's
  for a number that doesn't itself begin with a label.
- Adding labels to a field changes nothing about a key, a deletion, a move, or a paste that doesn't
  begin with one.

**Checks**
- A value of any length passes a check exactly when the table of checks says so.
- If it passes `iban` or `luhn`, changing one covered digit to another digit makes it fail that check.
- An entry is complete exactly when it fills its mask and passes all that mask's checks.
- If it fills its mask and isn't complete, its status names the first check that fails. That has "so
  far" exactly when the mask has a place for one more character, which the check would cover.
- Adding checks to a field changes nothing about a key, a paste, a deletion or a move, except that
  complete may become a failed check.

**Scripts**
- Each line that isn't blank or a comment gives the one action that its first word names, with its
  count or position. No line has a line break inside it.
- The text on a `type` or `paste` line reaches the entry whole, apart from the whitespace around it.
- Each action is performed once and in order, and does what the table of script lines says, for its
  whole text or count. The first finds the field empty, and each of the others finds it as the last
  one left it.

### Only tested
- Reading a file from the disk or from standard input is only tested, and so is the list of characters
  that count as line breaks.
- Only tests show which characters count as marks, and that a mark among the blanks around a script's
  paste changes nothing.
- Only tests show which texts are refused as masks, and which masks, prefixes, numbers, checks and labels
  a field file gives. That includes that its `check` and `label` lines leave the rest of the field alone,
  that a label is only refused if an entry could start with it, and which mistake is reported.
- Only tests show that every well-formed script is accepted.
- All that's printed is only tested: `explain`, the rows of a replay, the messages and the exit codes.

The tests compare all small masks, their layouts, checks and whole rows of generated replays with a
separate, plain model, and what `explain` says of generated fields with how they treat short values.
They also run the files in examples/, and the commands under "Trying a field".

It isn't proved that the whole program never crashes. Verifying check digits is proved not to, and the
indexes that change a value or lay it out are proved to be in range. Other indexes and sums, such as
those in `explain`, are checked at run time.

A field's size isn't limited, and nothing is proved about time or memory. An edit takes both in
proportion to the mask's length times the value's, and each check adds time in proportion to the
value's. Reading or explaining a field takes time in proportion to the square of its number of prefixes,
and explaining a mask, to the square of its number of optional parts. Judging each label takes about as
long as pasting its letters would.

## Finding your way in the code
`stet prove --thorough` proves the claims, and `stet test --thorough --scripts` runs all the tests.
NOTES.md has the rules that must always hold, and the details that this page leaves out.

| Where | What's there |
|-|-|
| src/NAME.stet, src/field/ | The code that runs, with its claims. Start at main.stet for the commands, or entry.stet for the edits |
| src/specs/ | Definitions that claims use, such as what it means to match a mask |
| src/proofs/ | The rules that no one function can claim, with a file for each |
| src/lemmas/ | The steps that those proofs and the code's claims rely on |
| src/NAME.tests | The tests of the module that has the same name |
| src/tests/ | The tests that span modules, with a file for each subject, such as pasted labels |
| src/tests/support/ | The plain model, the drawing of sessions, and the helpers that tests share |
| test/run.sh | A test of the built command, on real pipes and very large inputs |
| proofs/found/ | What `stet prove` saves to shorten its next search |
