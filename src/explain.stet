// Describes a field's masks in words.
import ./checks { Check }
import ./field { Choice, Field }
import ./mask { Mask, Step }

// Joins items as in "a, b or c".
fn either(items: [Text]) -> Text {
  require items.size > 0

  last = items.size - 1
  if last == 0 { items[0] } else { items[..last].join(", ") + " or " + items[last] }
}

// Returns the sizes of the values that start with `head` and complete the mask, smallest first.
fn complete_sizes(mask: Mask, head: [Char]) -> List<Int> {
  // Each step has the numbers of characters that can come before it.
  var sizes = List.filled(mask.steps.size + 1, List<Int>())
  sizes[0].push(0)
  for at, step in mask.steps {
    var before = replace(edit sizes[at], [])
    before.sort()
    before.dedup()
    if step is :open(close_at) { sizes[close_at].extend(before) }
    if step is :place(kind) {
      before.retain(size => size >= head.size or kind.accepts(head[size]))
      for edit size in before { size += 1 }
    }

    sizes[at + 1].append(before)
  }

  sizes[mask.steps.size].filter(size => size >= head.size)
}

// A mask treats all the characters in one of these alike.
const alphabets: List<Text> = ["ABCDEFGHIJKLMNOPQRSTUVWXYZ", "0123456789"]

// Like `complete_sizes`, but leaves out the values that start with one of the exceptions.
fn complete_sizes_except(mask: Mask, head: [Char], exceptions: [List<Char>]) -> List<Int> {
  ahead = exceptions.filter(exception => exception.starts_with(head))
  if ahead.any(exception => exception == head) { return [] }
  var sizes = complete_sizes(mask, head)
  if ahead.is_empty() or sizes.is_empty() { return sizes }

  // Follow each exception, and one letter and one digit that lead away from them all.
  var next = Set.of(ahead.map(exception => exception[head.size]))
  for alphabet in alphabets {
    if alphabet.chars.first_where(char => not next.has(char)) is some(char) { next.add(char) }
  }

  sizes.retain(size => size == head.size)
  for char in next {
    sizes.append(complete_sizes_except(mask, head + [char], ahead))
  }

  sizes.sort()
  sizes.dedup()
  sizes
}

fn describe_sizes(sizes: [Int]) -> Text {
  if sizes.is_empty() {
    return "no length, since other masks take every entry that would fill it"
  }

  var spans = List<(Int, Int)>()
  for size in sizes {
    if edit spans.last() is some(span) and span.1 + 1 == size {
      span.1 = size
    } else {
      spans.push((size, size))
    }
  }

  words = spans.map(((low, high)) => if low == high { "{low}" } else { "{low} to {high}" })
  either(words) + if sizes == [1] { " character" } else { " characters" }
}

// Returns how many steps at the start are told as one phrase, such as "4 digits".
fn run_size(steps: [Step]) -> Int {
  match steps[0] {
    :place(_) => steps.find_where(step => step != steps[0]) else steps.size
    :separator(_) => steps.find_where(step => step is not :separator(_)) else steps.size
    :open(_) | :close => 1
  }
}

fn describe_steps(mask: Mask) -> Text {
  symbols = mask.source.char_list()
  var text = "", at = 0
  while at < mask.steps.size {
    step = mask.steps[at]
    size = run_size(mask.steps[at..])
    if at > 0 and step is not :close and mask.steps[at - 1] is not :open(_) { text.add(", ") }
    text.add(match step {
      :place(kind) => size.with_noun(kind.singular, kind.plural)
      :separator(_) => "\"{Text.from_chars(symbols[at..at + size])}\""
      :open(_) => "optionally ("
      :close => ")"
    })

    at += size
  }

  text
}

// Returns the longer prefixes by which other masks take entries that start with this choice's.
fn exceptions_to(choice: Choice, field: Field) -> List<List<Char>> {
  field.choices
    .filter(
      other => other.mask_number != choice.mask_number and other.prefix.starts_with(choice.prefix)
    )
    .map(other => other.prefix)
}

fn describe_prefix(choice: Choice, field: Field) -> Text {
  prefix = Text.from_chars(choice.prefix)
  exceptions = exceptions_to(choice, field).map(exception => Text.from_chars(exception))
  if exceptions.is_empty() { prefix } else { "{prefix} (but not {either(exceptions)})" }
}

// The choices are those of one mask.
fn describe_use(choices: [Choice], field: Field) -> Text {
  if choices[0].prefix.is_empty() {
    return if field.choices.size == 1 { "every entry" } else { "every other entry" }
  }

  "entries that start with {either(choices.map(choice => describe_prefix(choice, field)))}"
}

// The choices are those of one mask.
fn describe_completion(choices: [Choice], field: Field) -> Text {
  sizes = choices.flat_map(
    choice => complete_sizes_except(choice.mask, choice.prefix, exceptions_to(choice, field))
  )
  describe_sizes(Set.of(sizes).keys().sorted())
}

fn describe_check(check: Check) -> Text {
  method: Text = match check.method {
    :iban => "iban"
    :luhn => "luhn"
    :weights(weights, modulus) =>
      "weights {weights.map(weight => "{weight}").join(" ")} mod {modulus}"
  }

  end: Text = if check.to is some(last) { "character {last}" } else { "the end" }
  "{method}, from character {check.from} to {end}"
}

fn describe_checks(checks: [Check]) -> Text {
  var text = ""
  for at, check in checks {
    heading = "check {at + 1}".pad_end("complete at".size)
    text.add("  {heading}  {describe_check(check)}\n")
  }

  text
}

pub fn describe(field: Field) -> Text {
  masks = field.choices.chunks_by(choice => choice.mask_number)
  sections = masks.map(choices => {
    mask = choices[0].mask
    """
      Mask {choices[0].mask_number}: {mask.source}
        used for     {describe_use(choices, field)}
        made of      {describe_steps(mask)}
        complete at  {describe_completion(choices, field)}
      {describe_checks(field.checks_of(choices[0].mask_number))}
      """
  })

  sections.join("\n")
}
