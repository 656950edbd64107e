// Draws fields and scripts for the tests that have parameters, and works out with the model what
// each replay should print.
import ./model { Model, Rule }

// Most masks are short and the keys are few, so that edits often fill a mask or switch to another.
pub table Pattern | text: Str {
  short           | "X-X"
  long            | "XX-XX-XX"
  account         | "AA-9[-99]"
  leading         | "[A-]99"
  middle          | "X[X]--9[9[A]]"
  enclosed        | "-X[9]-"
  spaced          | "XX 99[/X]"
  named           | "A : XX[:X]"
  dotted          | "(X)·X[·XX]"
  huge            | "XXXXXXXXXX XXXXXXXXXX XXXXXXXXXX[ XXXXXXXXXX]"
}

pub table Character | text: Str {
  a                 | "a"
  b                 | "B"
  one               | "1"
  two               | "2"
}

// Some of these are separators in one field, and strays in another.
pub table Symbol | text: Str {
  dash           | "-"
  slash          | "/"
  dot            | "·"
  colon          | ":"
  space          | " "
  bracket        | "["
  stray          | "?"
  mark           | "\u{200e}"
}

// These may be labels. Most could also stand in a value, and many fields refuse them.
pub table Name | text: Str {
  a            | "a"
  b            | "B"
  aa           | "aA"
  ab           | "AB"
  ref          | "Ref"
}

pub table Gap | text: Str {
  missing     | ""
  space       | " "
  colon       | ":"
  wide        | " : "
  doubled     | ": :"
}

// The small moduli let many values pass, and so reach a mask's later checks.
pub table CheckLine | text: Str                    | places_needed: Int {
  iban              | "iban"                       | 1
  late_iban         | "iban from 4"                | 4
  luhn              | "luhn"                       | 1
  late_luhn         | "luhn from 3 to 4"           | 4
  even              | "weights 1 mod 2"            | 1
  early             | "weights 1 2 mod 3 to 2"     | 2
  late              | "weights 0 1 1 mod 2 from 2" | 2
}

pub type Count = Int where 1 <= it <= 5
pub type Length = Int where 1 <= it <= 45
pub type Position = Int where 0 <= it <= 12
pub type Slot = Int where 0 <= it <= 4  // which mask a check is for

pub type Input =
  | character(Character)
  | symbol(Symbol)
  | word(Character, [Character?; 3])
  | grouped(Character, Symbol, Character, Symbol?)
  | run(Character, Length, Symbol?, Character)

fn Input.text(self) -> Text {
  match self {
    :character(only) => only.text
    :symbol(only) => only.text
    :word(first, others) => first.text + others.filter_map(other => other?.text).join("")
    :grouped(first, symbol, second, last) =>
      first.text + symbol.text + second.text + (last?.text else "")
    :run(repeated, length, symbol, last) =>
      (repeated.text + (symbol?.text else "")).repeat(length) + last.text
  }
}

pub type Press = backspace | delete | left | right
pub type Move = home | end | cursor(Position)

pub type Edit =
  | keys(Input)
  | paste(Input)
  | named_paste(Name, Gap, Input?, in_capitals: Bool)
  | press(Press, Count?)
  | move(Move)

// A script, and the rows that the model expects of it.
pub data Session { model: Model, lines: List<Text> = [], rows: List<Text> = [] }

fn Session.report(edit self, edit_name: Str, note: Str = "") {
  @rows.push(@model.row(edit_name, note))
}

fn Session.press(edit self, press: Press, count: Int) {
  if press is :left | :right {
    for _ in 0..count {
      @model.move_to(@model.cursor + if press is :left { -1 } else { 1 })
    }

    @report("{press.name} {count}")
    return
  }

  for _ in 0..count {
    note = if press is :backspace { @model.backspace() } else { @model.delete() }
    @report(press.name, note)
    if note == model.no_change { break }
  }
}

fn Session.paste(edit self, text: Str) {
  @lines.push("paste {text}")
  note = @model.paste(text)
  @report("paste", note)
}

fn Session.apply(edit self, change: Edit) {
  match change {
    // A script has no way to write a space at either end of a text.
    :keys(input) | :paste(input) if input.text() == " " => {}
    :keys(input) => {
      @lines.push("type {input.text()}")
      for key in input.text().trim().chars {
        note = @model.type_key("{key}")
        name = "{key}".replace(" ", "space").replace("·", "U+00B7").replace("\u{200e}", "U+200E")
        @report("type {name}", note)
      }
    }
    :paste(input) => @paste(input.text())
    :named_paste(name, gap, input, in_capitals) => {
      text = name.text + gap.text + (input?.text() else "")
      @paste(if in_capitals { text.upper_ascii() } else { text })
    }
    :press(press, count) => {
      @lines.push(if count is some(times) { "{press.name} {times}" } else { press.name })
      @press(press, count else 1)
    }
    :move(target) => {
      (line, position): (Text, Int) = match target {
        :home => ("home", 0)
        :end => ("end", @model.end())
        :cursor(at) => ("cursor {at}", at)
      }

      @lines.push(line)
      @model.move_to(position)
      @report(line)
    }
  }
}

// Returns a field file and its rules, without the prefixes and checks that it would be refused for.
pub fn field_text_and_rules(
  masks: [(Str, Pattern?)],
  check_lines: [(Slot, CheckLine)] = [],
) -> (Text, List<Rule>) {
  var lines = List<Text>(), rules = List<Rule>()
  for at, (words, pattern) in masks {
    mask = pattern?.text else continue
    prefixes = words.split(' ').filter(prefix => model.format(mask, prefix).1 != "mismatch")
    if prefixes.is_empty() { continue }
    checks = check_lines
      .filter(((slot, line)) => slot == at and line.places_needed <= model.places(mask))
      .map(((_, line)) => Text(line.text))
    mask_line = if words == "" { "mask {mask}" } else { "mask {mask} when {prefixes.join(" ")}" }
    lines.push(([mask_line] + checks).join("\ncheck "))
    for prefix in prefixes {
      rules.push(Rule { prefix, mask, number: lines.size, checks })
    }
  }

  (lines.join("\n# A comment has no number.\n"), rules)
}

pub fn allowed_labels(rules: [Rule], names: [Name]) -> List<Text> {
  names.map(name => Text(name.text)).filter(label => model.allows_label(rules, label))
}

pub fn with_labels(field_text: Str, labels: [Text]) -> Text {
  field_text + labels.map(label => "\nlabel {label}").join("")
}

// Returns a field file, without the labels that it would be refused for, and the model's session in
// that field.
pub fn modeled(
  masks: [Pattern?; 4],
  checks: [(Slot, CheckLine)],
  edits: [Edit],
  names: [Name] = [],
) -> (Text, Session) {
  (field_text, rules) = field_text_and_rules(
    [("12 2A1", masks[2]), ("", masks[0]), ("1", masks[1]), ("AB", masks[3]), ("B", :long)],
    checks,
  )
  labels = allowed_labels(rules, names)
  var session = Session { model: Model { rules, labels } }
  _ = session.model.set("", "")
  for change in edits { session.apply(change) }
  (with_labels(field_text, labels), session)
}
