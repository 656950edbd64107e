import ./lines { InvalidLine }

test "each prefix becomes a choice" {
  field = parse("# Accounts\nmask AA99 99   when de AT\n\nmask #99-99\n")
  expect field.choices.map(
    choice => "{Text.from_chars(choice.prefix)}:{choice.mask_number}:{choice.mask.source}"
  ) == ["DE:1:AA99 99", "AT:1:AA99 99", ":2:#99-99"]
}

test "a large field keeps every mask and prefix, in order" {
  var text = "", expected = List<(Text, Int, Text)>()
  for number in 1..=100 {
    source = "AA" + "9".repeat(number) + "[ 999]"
    prefixes = List.filled_by(12, at => "D{Char(u8(65 + at))}{"0".repeat(number)}")
    text.add("mask {source} when {prefixes.join(" ")}\n")
    for prefix in prefixes { expected.push((prefix, number, source)) }
  }

  expect parse(text).choices
      .map(choice => (Text.from_chars(choice.prefix), choice.mask_number, choice.mask.source))
    == expected
}

test "a mistake is named with its line" {
  (line, message) = each(
    ("AA99", `expected a line that starts with "mask"`),
    ("mask when 1", "a mask needs at least one A, 9 or X"),
    ("mask 9x when 1", `character 2 of the mask, "x", isn't A, 9, X, a bracket or a separator`),
    ("mask 99 when", `"when" needs at least one prefix`),
    ("mask AA99 whenn DE", `character 6 of the mask, "w", isn't A, 9, X, a bracket or a separator`),
    ("mask 99", `only one mask may have no "when"`),
    ("mask AA when DE de", `the prefix "DE" is already used`),
    ("mask AA9 when DE, AT", `nothing that starts with "DE," fits this mask`),
  )

  var found: InvalidLine? = none
  _ = parse("mask 9\n{line}") catch InvalidLine(invalid) { found = invalid }
  expect found == InvalidLine { number: 2, message }
}

expect parse("# nothing yet\n") fails NoMasks {}

table Word | text: Str {
  places   | "XXXXXX"
  dash     | "-"
  keyword  | "when"
  prefix   | "de"
  digit    | "9"
}

table Gap | text: Str {
  missing | ""
  space   | " "
  spaces  | "  "
  tab     | "\t"
}

test "a line's mask and prefixes are the whole words on each side of its when" (
  pieces: [(Gap, Word); 5],
) {
  var line = "mask XXXXXX"
  for (gap, word) in pieces {
    line.add(gap.text + word.text)
    field = parse(line) catch _ { continue }
    prefixes = field.choices.map(choice => Text.from_chars(choice.prefix))
    condition: Text = if prefixes == [""] { "" } else { "when {prefixes.join(" ")}" }
    rewritten = "mask {field.choices[0].mask.source} {condition}"
    expect rewritten.upper_ascii().words().list() == line.upper_ascii().words().list()
  }
}

test "any blanks may surround a when" {
  field = parse("mask 9 9{each(" ", "\t", " \t ")}when{each(" ", "\t", " \t ")}1")
  expect field.choices.map(choice => "{choice.mask.source}:{Text.from_chars(choice.prefix)}")
    == ["9 9:1"]
}
