#!/bin/sh
# Runs the built program, $PROGRAM, on real files and on large inputs. It starts in an empty folder.
set -eu

# Replays standard input in the field, and compares the last row, apart from its padding.
expect_last_row() {
  timeout 30 "$PROGRAM" replay field - > out || { echo "the replay failed or hung: $?"; exit 1; }
  row=$(tail -n 1 out | tr -s ' ')
  [ "$row" = "$1" ] || { echo "expected: $1"; echo "but got: $row"; exit 1; }
}

# Prints the text that many times.
repeat() { yes "$1" | head -n "$2" | tr -d '\n'; }

echo 'mask AA99 9999 9999[ 9999]' > field
"$PROGRAM" explain field > out
grep -qF 'complete at  12 or 16 characters' out

# However the files are named, the script is replayed, unless one pipe would have to hold both.
echo 'paste DE89' > script
for field_name in field - /dev/stdin; do
  for script_name in script - /dev/stdin; do
    piped=field expected='0 paste "DE89 |" 5 "DE89" 1 incomplete'
    if [ "$field_name" = field ]; then
      piped=script
    elif [ "$script_name" != script ]; then
      expected='2 masks: only one file can be standard input'
    fi
    code=0
    cat "$piped" | "$PROGRAM" replay "$field_name" "$script_name" > out 2> err || code=$?
    got="$code $(tail -n 1 out | tr -s ' ')$(cat err)"
    [ "$got" = "$expected" ] || { echo "replay $field_name $script_name gave: $got"; exit 1; }
  done
done

# A whole document on the clipboard.
{ printf 'type DE89\npaste '; repeat 1234567890 1000000; } |
  expect_last_row 'paste "DE89 |" 5 "DE89" 1 incomplete (refused: too long)'

# The end of a paste counts, however far away it is.
spread_paste() { printf 'paste DE89 3704'; repeat '          ' 1000000; echo "$1"; }
spread_paste '0044 0532' |
  expect_last_row 'paste "DE89 3704 0044 0532|" 19 "DE89370400440532" 1 complete'
spread_paste '0044 0532 0' |
  expect_last_row 'paste "|" 0 "" 1 incomplete (refused: too long)'

# Marks are left out however many there are. These are U+200E.
{ printf 'paste DE89 3704'; repeat "$(printf '\342\200\216')" 10000000; echo '0044 0532'; } |
  expect_last_row 'paste "DE89 3704 0044 0532|" 19 "DE89370400440532" 1 complete'

# A long session has a row for every edit.
yes "$(printf 'type DE89370400\nbackspace 10')" | head -n 10000 |
  expect_last_row 'backspace "|" 0 "" 1 incomplete'
[ "$(wc -l < out)" -eq 100001 ]

# A paste's last separator is checked, however many come before it.
echo 'mask 99-99' > field
dashed_paste() { printf 'paste 12'; repeat '-' 10000000; echo "$1"; }
dashed_paste '34' | expect_last_row 'paste "12-34|" 5 "1234" 1 complete'
dashed_paste '3-4' |
  expect_last_row 'paste "|" 0 "" 1 incomplete (refused: separator out of place)'

# A paste's time doesn't grow with a field's prefixes or masks, whatever kind of character it has.
expect_quick_pastes() {
  for text in 4 b '?' '-'; do
    { printf 'paste '; repeat "$text" 10000000; echo 1; } |
      expect_last_row 'paste "|" 0 "" - incomplete (refused: no mask starts this way)'
  done
}
{ echo "mask 9999 9999 9999 9999 when $(seq -s ' ' 400000 409999)"; echo 'mask 9-9 when 5'; } > field
expect_quick_pastes
{ printf 'paste '; repeat 4000001234 1000000; } |
  expect_last_row 'paste "|" 0 "" - incomplete (refused: too long)'
{ seq -f 'mask 9999 9999 9999 9999 when %.0f' 400000 409999; echo 'mask 9-9 when 5'; } > field
expect_quick_pastes

# A label, its whitespace and what follows may be of any length, and a field may have many labels.
{
  echo 'mask AAA 999'
  seq -f 'label Lab%.0f' 100000 | tr 0-9 a-j
  printf 'label Reference\nlabel '; repeat b 1000000
} > field
{ printf 'paste '; repeat B 1000000; repeat ' ' 4000000; printf :; repeat ' ' 4000000; echo xyz123; } |
  expect_last_row 'paste "XYZ 123|" 7 "XYZ123" 1 complete'
{ printf 'paste REFERENCE '; repeat 1234567890 1000000; } |
  expect_last_row 'paste "|" 0 "" 1 incomplete (refused: too long)'
yes 'paste Reference:' | head -n 100000 | expect_last_row 'paste "|" 0 "" 1 incomplete (no change)'

# The last of them is judged too.
printf '\nlabel Ref\n' >> field
code=0
timeout 30 "$PROGRAM" explain field > out 2> err || code=$?
[ "$code" -eq 1 ]
[ ! -s out ]
grep -qF 'line 100004: an entry could start with the label "Ref"' err

# A free-form reference, with 2^139 ways to use its optional parts.
echo "mask X$(repeat '[X]' 139)" > field
full=$(repeat 7 140)
echo "type ${full}7" |
  expect_last_row "type 7 \"$full|\" 140 \"$full\" 1 complete (refused: too long)"

# A very long value is printed whole.
echo "mask $(repeat X 2000)" > field
full="$(repeat 7 1999)Z"
echo "paste $full" | expect_last_row "paste \"$full|\" 2000 \"$full\" 1 complete"

# Each method checks the whole of a very long value. In the IBAN, every 97 leaves nothing over.
printf 'mask %s[X]\ncheck iban\n' "$(repeat X 2000)" > field
full="RF04$(repeat 97 998)"
echo "paste $full" | expect_last_row "paste \"$full|\" 2000 \"$full\" 1 complete"
full="RF0487$(repeat 97 997)"
echo "paste $full" | expect_last_row "paste \"$full|\" 2000 \"$full\" 1 fails check 1 so far"
{
  echo "mask $(repeat 9 2000)"
  yes 'check luhn' | head -n 10000
  echo "check weights $(repeat '999 ' 100000) mod 999"
  echo "check weights 1 $(repeat '0 ' 1999) mod 999"
} > field
full=$(repeat 9 2000)
echo "paste $full" | expect_last_row "paste \"$full|\" 2000 \"$full\" 1 fails check 10002"

# A reader that stops early gets the usual code for a closed pipe.
yes left | head -n 10000 > script
{ code=0; "$PROGRAM" replay field script 2> err || code=$?; echo "$code" > code; } | head -n 1 > out
[ "$(cat code)" -eq 141 ]

if [ -w /dev/full ]; then
  code=0
  "$PROGRAM" explain field > /dev/full 2> err || code=$?
  [ "$code" -eq 3 ]
  grep -qF 'the output is incomplete' err
fi
