import ./field_file
import ./tests/support/helpers
import ./tests/support/model

fn sizes_of(source: Str) -> Text { describe_sizes(complete_sizes(Mask.parse(source), [])) }

expect sizes_of("9") == "1 character"
expect sizes_of("99[ 99][ 999]") == "2, 4 to 5 or 7 characters"
expect sizes_of("99[ 99[ 999]]") == "2, 4 or 7 characters"
expect sizes_of("[X]".repeat(140)) == "0 to 140 characters"

expect describe_steps(Mask.parse("[A[XX]][9] - 99"))
  == `optionally (1 letter, optionally (2 letters or digits)), optionally (1 digit), " - ", 2 digits`

expect explained(field_file.parse("mask A"), "used for") == ["every entry"]

expect explained(field_file.parse("mask A when A B C"), "used for")
  == ["entries that start with A, B or C"]

test "every small mask's sizes agree with the model" {
  for mask in helpers.small_masks() {
    sizes = Set.of(model.shapes(mask.source).map(shape => model.places(shape)))
    expect complete_sizes(mask, []) == sizes.keys().sorted()
  }
}

// Returns what's said of each mask under this heading.
fn explained(field: Field, heading: Str) -> List<Text> {
  describe(field).lines().filter_map(line => Text((try line.strip_prefix("  {heading}")).trim()))
}

test "a mask isn't said to take the entries that a longer prefix gives to another" {
  field = field_file.parse("mask 9999 when 3 4\nmask 99-9 when 34 37")
  expect explained(field, "used for")
    == ["entries that start with 3 (but not 34 or 37) or 4", "entries that start with 34 or 37"]
}

// No mask has more than four places, so every value can be tried.
table Pattern | text: Str {
  free        | "X[X[X]]"
  optional    | "[XX]"
  leading     | "[AA-]9[9]"
  trailing    | "9[9][AA]"
  either      | "[A][9][XX]"
}

table Condition | words: Str {
  default       | ""
  one           | "when 1"
  letter        | "when B"
  longer        | "when 12 B1"
  longest       | "when 121 BB"
  nested        | "when 1 121"
  any_digit     | "when 0 1 2 3 4 5 6 7 8 9"
  teens         | "when 10 11 12 13 14 15 16 17 18 19"
  any_letter    | "when A B C D E F G H I J K L M N O P Q R S T U V W X Y Z"
}

// Makes a field of the lines that it accepts.
fn field_of_accepted(lines: [(Pattern, Condition)]) -> Field {
  var text = "", field = Field.new()
  for (pattern, condition) in lines {
    longer = text + "mask {pattern.text} {condition.words}\n"
    field = field_file.parse(longer) catch _ { continue }
    text = longer
  }

  field
}

// Reads a sentence such as "entries that start with 3 (but not 34 or 37) or 4" as a person would.
fn names(sentence: Str, value: Str) -> Bool {
  var matches = List<Bool>(), is_exception = false
  for word in sentence.words() {
    prefix = word.trim_suffix(",").trim_suffix(")")
    if word == "(but" { is_exception = true }
    if prefix == prefix.upper_ascii() {
      if not is_exception {
        matches.push(value.starts_with(prefix))
      } else if value.starts_with(prefix) {
        matches[matches.size - 1] = false
      }
    }

    if word.has(')') { is_exception = false }
  }

  matches.has(true)
}

test "each mask is said to take just the entries that choose it" (
  lines: [(Pattern, Condition); 4],
) {
  field = field_of_accepted(lines)
  sentences = explained(field, "used for")
  for value in helpers.all_texts("129BZ", 3) {
    is_named = sentences.any(sentence => names(sentence, value))
    for at, sentence in sentences {
      is_said = if sentence.starts_with("every") { not is_named } else { names(sentence, value) }
      is_chosen = field.choose(value.char_list())?.mask_number == at + 1
      expect (sentence, value, is_said) == (sentence, value, is_chosen)
    }
  }
}

test "a mask isn't said to be complete at a size that its entries can't have" {
  expect explained(field_file.parse("mask [AA]99 when DE"), "complete at") == ["4 characters"]
  field = field_file.parse("mask [AA]99\nmask 999 when 0 1 2 3 4 5 6 7 8 9")
  expect explained(field, "complete at") == ["4 characters", "3 characters"]
}

test "a mask that no entry can complete is said to be so" {
  field = field_file.parse("mask 99\nmask 999 when 0 1 2 3 4 5 6 7 8 9")
  expect explained(field, "complete at")[0]
    == "no length, since other masks take every entry that would fill it"
}

test "one first character that no other mask takes is enough to complete the default" {
  characters = "ABCDEFGHIJKLMNOPQRSTUVWXYZ0123456789".char_list()
  free = each(characters)
  taken = characters.filter(char => char != free).map(char => "{char}").join(" ")
  field = field_file.parse("mask X\nmask XX when {taken}")
  expect explained(field, "complete at") == ["1 character", "2 characters"]
}

// Reads a sentence such as "2, 4 to 5 or 7 characters".
fn sizes_in(sentence: Str) -> List<Int> {
  var sizes = List<Int>()
  for span in sentence.replace(" to ", "-").replace(",", "").words() {
    (first, last) = span.cut('-')
    low = first.to_int() else continue
    for size in low..=(last?.to_int() else low) { sizes.push(size) }
  }

  sizes
}

test "each mask's sizes are those of its complete entries" (lines: [(Pattern, Condition); 4]) {
  field = field_of_accepted(lines)
  sentences = explained(field, "complete at")
  var sizes = List.filled(sentences.size, Set<Int>())
  for value in helpers.all_texts("129BZ", 4) {
    view = field.view(value.char_list())
    if view.layout.status == :complete and view.mask_number is some(number) {
      sizes[number - 1].add(value.size)
    }
  }

  expect sentences.map(sentence => sizes_in(sentence)) == sizes.map(set => set.keys().sorted())
}

test "checks line up past the ninth, and don't change where a mask is complete" {
  field = field_file.parse("mask AA99[9]" + "\ncheck iban".repeat(10))
  expect explained(field, "complete at") == ["4 to 5 characters"]
  expect describe(field).lines().last_items(2) == [
    "  check 9      iban, from character 1 to the end",
    "  check 10     iban, from character 1 to the end",
  ]
}
