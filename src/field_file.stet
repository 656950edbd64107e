// Reads a field file, whose lines are `mask MASK` or `mask MASK when PREFIX...`, each followed by
// any number of `check METHOD [from N] [to N]`. A `label WORD` may stand anywhere.
import ./checks { Check, Method, Modulus, Weight }
import ./field { Choice, Field }
import ./labels { Label, label_of }
import ./lines { Line }
import ./mask { Mask }

pub data NoMasks {}

// A "when" that's only part of a word stays in the mask, which is refused for its small letters.
fn cut_at_when(text: Str) -> (Str, Str?) {
  is_word = text.words().first_where(word => word.contains("when")) == "when"
  if is_word { text.cut_text("when") } else { (text, none) }
}

fn add_mask(edit field: Field, line: Line, mask_number: Int) {
  proved require field.labels.is_empty()

  (source, condition) = cut_at_when(line.rest)
  mask = Mask.parse(source.trim()) catch invalid { fail line.invalid(invalid.message()) }
  prefixes: List<Str> = if condition is some(words) { words.words().list() } else { [""] }
  if prefixes.is_empty() { fail line.invalid("\"when\" needs at least one prefix") }

  for prefix in prefixes {
    choice = Choice { prefix: prefix.upper_ascii().char_list(), mask_number, mask }
    field.add(choice) catch invalid { fail line.invalid(invalid.message()) }
  }
}

fn weight_of(word: Str) -> Weight? { Weight.of(try word.parse_digits(10)) }
fn modulus_of(word: Str) -> Modulus? { Modulus.of(try word.parse_digits(10)) }

fn method_of(words: [Str], line: Line) -> Method {
  match words {
    ["iban"] => :iban
    ["luhn"] => :luhn
    ["weights", _, .., "mod", modulus] => :weights(
      words[1..words.size - 2].map(word => {
        weight_of(word) else fail line.invalid("a weight must be a number from 0 to 999")
      }),
      modulus_of(modulus) else fail line.invalid("\"mod\" needs a number from 2 to 999"),
    )
    else => fail line.invalid(
      `expected "iban", "luhn" or "weights W... mod M", then any "from N", then any "to N"`
    )
  }
}

// If the words end with this keyword and a position, removes both and returns the position.
fn pop_position(edit words: List<Str>, keyword: Str, places: Int, line: Line) -> Int? {
  if words.get(words.size - 2) != keyword { return none }
  if words[words.size - 1].parse_digits(10) is some(position) and 1 <= position <= places {
    words.truncate(words.size - 2)
    return position
  }

  fail line.invalid("\"{keyword}\" needs a position from 1 to {places}")
}

fn add_check(edit field: Field, line: Line) {
  above = field.choices.last() else fail line.invalid("a check needs a mask above it")
  places = above.mask.capacity()
  var words = line.rest.words().list()
  to = pop_position(edit words, "to", places, line)
  from = pop_position(edit words, "from", places, line) else 1
  method = method_of(words, line)
  if to is some(last) and from > last { fail line.invalid(`"from" can't be greater than "to"`) }
  field.add_check(above.mask_number, Check { method, from, to })
}

fn label_on(line: Line) -> Label {
  label_of(line.rest.char_list())
    else fail line.invalid("a label must be one word of the letters A to Z")
}

fn add_label(edit field: Field, line: Line, take label: Label) {
  field.add_label(label) catch _ {
    fail line.invalid("an entry could start with the label \"{line.rest}\"")
  }
}

pub fn parse(text: Str) -> Field {
  var field = Field.new(), mask_number = 0, labels = List<(Line, Label)>()
  for line in lines.read(text) {
    match line.keyword {
      "mask" => {
        mask_number += 1
        add_mask(edit field, line, mask_number)
      }
      "check" => add_check(edit field, line)
      "label" => labels.push((line, label_on(line)))
      else => fail line.invalid(`expected a line that starts with "mask", "check" or "label"`)
    }
  }

  if field.choices.is_empty() { fail NoMasks {} }

  // Labels are judged last, against all the masks, and only if there's no other mistake.
  for (line, label) in take labels { add_label(edit field, line, label) }
  field
}
