# Reviews

## 2027-01-08, after labels were added
**No bug found.**

### What I tried
- 35,000 random fields with nested optional parts, overlapping prefixes, checks and labels, some with
  CR LF or a byte order mark. Their 2.8 million edits and moves, and the lengths that `explain` gave
  for 64,000 masks, all matched a separate model that isn't committed.
- IBANs from all four countries in the example account field, with labels, typos and a changed country.
- Labels that look like part of the number, doubled labels, odd whitespace, emoji and quotes as
  separators, control characters, the largest counts, and malformed `mask`, `check` and `label` lines.
- A field file that's cut short, doubled, linked or a folder, the program piped into itself, closed
  input and output, and a full disk.
- A 50 MB labeled paste (1.6 s), 920,000 edits (1.9 s) and 20,000 nested optional parts (0.3 s).
- The gaps that README.md and NOTES.md name. Those that could hurt a user are below.

### For the owner to decide
Each of these follows a ticket or a documented rule, so I don't count it as a bug. Worst first.

1. **A label can be stored as part of the number.** With `label IBAN` and
   `mask XXXX XXXX XXXX XXXX XXXX XX[XX XX]`, pasting `IBAN DE89 3704 0044 0532 0130 00` stores
   `IBANDE89370400440532013000`, as `complete`. With a colon after `IBAN`, it stores the right number.
   This is the open question in NOTES.md, and an ordinary invoice line is enough to meet it, since
   IBANs are printed in capitals and in fours. `check iban` reports this one, and a mask that starts
   with `AA99`, as the example's do, avoids it. Should the label win over the display?
2. **A number's own letters can be dropped as a label, without a word.** With `label Ref` and
   `mask XXX XXX`, pasting `REF 123456` stores `123456`, as `complete`. That also happens in the middle
   of a number, which the warning under "Labels" in README.md doesn't cover. With `label ID` and
   `mask 99 XX XX[XX]`, typing `71` and pasting `ID 3456` stores `713456`, as `complete`, where pasting
   `71 ID 3456` stores `71ID3456`. Should a row say that a label was left out, or a field be refused if
   one of its labels could be part of a value? That second cure would settle item 1 too.
3. **Where a separator's place can vary, a different number can be called complete.** Under
   `[99[9[9[9[9]]]]-]999999[9[9[9[9]]]]/9999`, pasting `19 2000145399 0800` shows `192000-145399/0800`.
   Under `9[9][9].99`, typing `12.5` shows `1.25`, and under `9[,999][.99]`, pasting `1.234` shows
   `1,234`. Earlier tickets accepted these, and README.md warns of them. Should `explain` warn too?
4. **A number with a slip can be called complete.** In the example account field, `60-16-13 3192681` is
   complete, though it's `60-16-13 31926819` without its last digit, since that mask has two lengths
   and no check. With `mask 99 99`, `check luhn` and `mask 9999 when 5`, mistyping `4242` as `5242`
   escapes the check. Should the example ask for all eight digits?
5. **A very long list of prefixes takes minutes,** as it might if a team pasted in a table of card
   issuers. README.md gives the square law, and a ticket settled that a field's size isn't limited.
   With 10,000 six-digit prefixes, a replay of 16 keys takes 0.15 s and `explain` takes 0.6 s. With
   100,000 (700 KB), they take 25 s and 109 s. With 300,000, I stopped the replay after 200 s. Will
   any team have so many?
6. **Two small things on the command line.** If a field is piped into `replay - /dev/stdin`, it replays
   an empty script and exits with 0, where `replay - -` is refused. And `--help` to a full disk exits
   with 101, which README.md doesn't list.

## 2027-01-08, a second look at the same code
**No bug found.**

### What I tried
- Every wrong, extra or missing key, and every swap of neighbors, in an IBAN from each of the example's
  four countries: 5,954 slips. Pasted, none left a different number complete. For typing, see item 1.
- `explain`'s "made of", and the alignment of a replay's columns, for 3,000 random masks, some with
  wide separators.
- 15,000 damaged field files and scripts. None crashed it, and each that was refused got one line of
  message and no output. Also UTF-16, Latin-1, comments at a line's end, other tools' mask syntax, and
  numbers such as `+2`, `1_0`, `0x2` and 2^64 + 1.
- Input that comes a byte at a time from a pipe, a socket or a terminal, named and non-blocking pipes,
  a writer or a reader that stalls for 70 s, output that fails partway, and odd file names.
- 32,000 edits among 10,000 masks with checks (1.2 s), and `explain` of as many masks (0.9 s). Only
  unrealistic sizes were slow: typing out a mask with 2,000 places, all but one optional, took 39 s,
  and explaining a prefix of 20,000 characters took 21 s.

### For the owner to decide
The six points above still stand. These too follow a ticket or a documented rule. Worst first.

1. **A typed IBAN can end as a complete sort code and account number.** In the example account field,
   typing `BE68 5390 0754 7034` ends at `68-53-90 07547034`, `complete`. Only the rows for `B` and `E`
   show a refusal. One slip in a supported country's code does it too: `MO93 8601 1117 947`, for `NO93`,
   ends at `93-86-01 1117947`, `complete`. Of the typed slips above, 172 ended as a complete sort code
   and account, and 6 as another IBAN that passes its check. README.md warns that a typo may choose
   another mask, but not that the keys after a refused one may make another number. Should the example
   have a mask for other countries' IBANs, or keep sort codes in a field of their own?
2. **A check's `from` can miss digits when an earlier part is optional.** With `mask [99-]9999` and
   `check luhn from 3`, meant for the last four digits, `11-5242` fails, but `5242` is `complete`.
   And the good number `1230` "fails check 1 so far", though `11-1230` is complete. Positions count
   the stored value, as the ticket says. Should README.md or `explain` warn of this?
3. **A prefix that's written as it's displayed becomes two prefixes.** Take `mask 9999 9999 when 4000 12`,
   meant for `400012`, and then `mask 9999 9999` with `check luhn`. Pasting `1234 5678` chooses the first
   mask and is `complete`, where with `when 400012` it fails its check. `explain` does say "4000 or 12",
   and NOTES.md says to leave a prefix's separators out. Should README.md say so too?
4. **"Too long" can mislead.** The example account field says it of a pasted `BE68 5390 0754 7034`, and
   of a good `DE89 3704 0044 0532 0130 00` with an invisible direction mark (U+200E or U+202A) in front,
   since both are measured against the sort code's mask. Nothing wrong is stored, but people then type
   the number, and the Belgian one meets item 1. Should such a paste be told that it "doesn't fit the
   mask", and should invisible marks be skipped?
