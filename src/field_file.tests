import ./lines { InvalidLine }
import ./tests/support/helpers { mistake_in }

test "each prefix becomes a choice" {
  field = parse("# Accounts\nmask AA99 99   when de AT\n\nmask #99-99\n")
  expect field.choices.map(
    choice => "{Text.from_chars(choice.prefix)}:{choice.mask_number}:{choice.mask.source}"
  ) == ["DE:1:AA99 99", "AT:1:AA99 99", ":2:#99-99"]
}

test "a large field keeps every mask and prefix, in order" {
  var text = "", expected = List<(Text, Int, Text)>()
  for number in 1..=100 {
    source = "AA" + "9".repeat(number) + "[ 999]"
    prefixes = List.filled_by(12, at => "D{Char(u8(65 + at))}{"0".repeat(number)}")
    text.add("mask {source} when {prefixes.join(" ")}\n")
    for prefix in prefixes { expected.push((prefix, number, source)) }
  }

  expect parse(text).choices
      .map(choice => (Text.from_chars(choice.prefix), choice.mask_number, choice.mask.source))
    == expected
}

test "a mistake is named with its line" {
  (line, message) = each(
    ("AA99", `expected a line that starts with "mask", "check" or "label"`),
    ("mask when 1", "a mask needs at least one A, 9 or X"),
    ("mask 9x when 1", `character 2 of the mask, "x", isn't A, 9, X, a bracket or a separator`),
    ("mask 99 when", `"when" needs at least one prefix`),
    ("mask AA99 whenn DE", `character 6 of the mask, "w", isn't A, 9, X, a bracket or a separator`),
    ("mask 99", `only one mask may have no "when"`),
    ("mask AA when DE de", `the prefix "DE" is already used`),
    ("mask AA9 when DE, AT", `nothing that starts with "DE," fits this mask`),
  )
  expect mistake_in("mask 9\n{line}") == InvalidLine { number: 2, message }
}

expect parse("# nothing yet\n") fails NoMasks {}

table Word | text: Str {
  places   | "XXXXXX"
  dash     | "-"
  keyword  | "when"
  prefix   | "de"
  digit    | "9"
}

table Gap | text: Str {
  missing | ""
  space   | " "
  spaces  | "  "
  tab     | "\t"
}

test "a line's mask and prefixes are the whole words on each side of its when" (
  pieces: [(Gap, Word); 5],
) {
  var line = "mask XXXXXX"
  for (gap, word) in pieces {
    line.add(gap.text + word.text)
    field = parse(line) catch _ { continue }
    prefixes = field.choices.map(choice => Text.from_chars(choice.prefix))
    condition: Text = if prefixes == [""] { "" } else { "when {prefixes.join(" ")}" }
    rewritten = "mask {field.choices[0].mask.source} {condition}"
    expect rewritten.upper_ascii().words().list() == line.upper_ascii().words().list()
  }
}

test "any blanks may surround a when" {
  field = parse("mask 9 9{each(" ", "\t", " \t ")}when{each(" ", "\t", " \t ")}1")
  expect field.choices.map(choice => "{choice.mask.source}:{Text.from_chars(choice.prefix)}")
    == ["9 9:1"]
}

test "a check belongs to the nearest mask above it, and masks keep their numbers" {
  field = parse("""
    mask XXXXX when A B
    check iban

    # A comment may come between checks.
    check\tweights  0 999\t07 mod 999 from 5
    mask 9 when 1
    mask 9-9[9]
    check luhn to 3
    check weights 1 mod 2 from 1 to 1
    """)
  expect field.choices.map(choice => choice.mask_number) == [1, 1, 2, 3]
  expect field.checks_of(1)
    == [Check { method: :iban }, Check { method: :weights([0, 999, 7], 999), from: 5 }]
  expect field.checks_of(2).is_empty()
  expect field.checks_of(3)
    == [Check { method: :luhn, to: 3 }, Check { method: :weights([1], 2), to: 1 }]
}

fn expect_refused(check: Str, message: Str) {
  expect mistake_in("mask 999999 when 1\nmask 99-99[9]\ncheck {check}")
    == InvalidLine { number: 3, message }
}

test "a check can't come before every mask" {
  expect mistake_in("# Cards\ncheck luhn\n{each("", "mask 99")}")
    == InvalidLine { number: 2, message: "a check needs a mask above it" }
}

test "any other form of check is a mistake" {
  check = each(
    "",
    "IBAN",
    "crc",
    "iban luhn",
    "luhn 2",
    "luhn mod 10",
    "luhn # cards",
    "from 1",
    "luhn from",
    "luhn to",
    "luhn to 3 from 1",
    "luhn from 1 from 2",
    "luhn to 2 to 3",
    "luhn from 1 2",
    "weights",
    "weights 1 2",
    "weights mod 10",
    "weights 1 mod",
    "weights 1 mod 10 11",
  )
  expect_refused(
    check,
    `expected "iban", "luhn" or "weights W... mod M", then any "from N", then any "to N"`,
  )
}

test "a check's numbers have to be in range" {
  expect_refused("weights 1 1000 mod 10", "a weight must be a number from 0 to 999")
  expect_refused("weights 1 mod {each(0, 1, 1000)}", `"mod" needs a number from 2 to 999`)
  keyword = each("from", "to")
  expect_refused("luhn {keyword} {each(0, 6)}", "\"{keyword}\" needs a position from 1 to 5")
  expect_refused("luhn from 3 to 2", `"from" can't be greater than "to"`)
}

test "a check's numbers are plain digits, and none is too long to refuse" {
  word = each("-2", "+2", "2.0", "2,", "two", "٢", "18446744073709551618")
  expect_refused("weights {word} mod 10", "a weight must be a number from 0 to 999")
  expect_refused("weights 1 mod {word}", `"mod" needs a number from 2 to 999`)
  expect_refused("iban from {word} to 5", `"from" needs a position from 1 to 5`)
}
