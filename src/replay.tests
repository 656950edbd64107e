import ./field_file
import ./helpers { mistake_in, rows_in }
import ./model { Model, Rule }
import ./script

// Most masks are short and the keys are few, so that edits often fill a mask or switch to another.
table Pattern | text: Str {
  short       | "X-X"
  long        | "XX-XX-XX"
  account     | "AA-9[-99]"
  leading     | "[A-]99"
  middle      | "X[X]--9[9[A]]"
  enclosed    | "-X[9]-"
  spaced      | "XX 99[/X]"
  named       | "A : XX[:X]"
  dotted      | "(X)·X[·XX]"
  huge        | "XXXXXXXXXX XXXXXXXXXX XXXXXXXXXX[ XXXXXXXXXX]"
}

table Character | text: Str {
  a             | "a"
  b             | "B"
  one           | "1"
  two           | "2"
}

// Some of these are separators in one field, and strays in another.
table Symbol | text: Str {
  dash       | "-"
  slash      | "/"
  dot        | "·"
  colon      | ":"
  space      | " "
  bracket    | "["
  stray      | "?"
  mark       | "\u{200e}"
}

// These may be labels. Most could also stand in a value, and many fields refuse them.
table Name | text: Str {
  a        | "a"
  b        | "B"
  aa       | "aA"
  ab       | "AB"
  ref      | "Ref"
}

table Gap | text: Str {
  missing | ""
  space   | " "
  colon   | ":"
  wide    | " : "
  doubled | ": :"
}

// The small moduli let many values pass, and so reach a mask's later checks.
table CheckLine | text: Str                    | places_needed: Int {
  iban          | "iban"                       | 1
  late_iban     | "iban from 4"                | 4
  luhn          | "luhn"                       | 1
  late_luhn     | "luhn from 3 to 4"           | 4
  even          | "weights 1 mod 2"            | 1
  early         | "weights 1 2 mod 3 to 2"     | 2
  late          | "weights 0 1 1 mod 2 from 2" | 2
}

type Count = Int where 1 <= it <= 5
type Length = Int where 1 <= it <= 45
type Position = Int where 0 <= it <= 12
type Slot = Int where 0 <= it <= 4  // which mask a check is for

type Input =
  | character(Character)
  | symbol(Symbol)
  | word(Character, [Character?; 3])
  | grouped(Character, Symbol, Character, Symbol?)
  | run(Character, Length, Symbol?, Character)

fn Input.text(self) -> Text {
  match self {
    :character(only) => only.text
    :symbol(only) => only.text
    :word(first, others) => first.text + others.filter_map(other => other?.text).join("")
    :grouped(first, symbol, second, last) =>
      first.text + symbol.text + second.text + (last?.text else "")
    :run(repeated, length, symbol, last) =>
      (repeated.text + (symbol?.text else "")).repeat(length) + last.text
  }
}

type Press = backspace | delete | left | right
type Move = home | end | cursor(Position)

type Edit =
  | keys(Input)
  | paste(Input)
  | named_paste(Name, Gap, Input?, in_capitals: Bool)
  | press(Press, Count?)
  | move(Move)

// A script, and the rows that the model expects of it.
type Session { model: Model, lines: List<Text> = [], rows: List<Text> = [] }

fn Session.report(edit self, edit_name: Str, note: Str = "") {
  @rows.push(@model.row(edit_name, note))
}

fn Session.press(edit self, press: Press, count: Int) {
  if press is :left | :right {
    for _ in 0..count {
      @model.move_to(@model.cursor + if press is :left { -1 } else { 1 })
    }

    @report("{press.name} {count}")
    return
  }

  for _ in 0..count {
    note = if press is :backspace { @model.backspace() } else { @model.delete() }
    @report(press.name, note)
    if note == model.no_change { break }
  }
}

fn Session.paste(edit self, text: Str) {
  @lines.push("paste {text}")
  note = @model.paste(text)
  @report("paste", note)
}

fn Session.apply(edit self, change: Edit) {
  match change {
    // A script has no way to write a space at either end of a text.
    :keys(input) | :paste(input) if input.text() == " " => {}
    :keys(input) => {
      @lines.push("type {input.text()}")
      for key in input.text().trim().chars {
        note = @model.type_key("{key}")
        name = "{key}".replace(" ", "space").replace("·", "U+00B7").replace("\u{200e}", "U+200E")
        @report("type {name}", note)
      }
    }
    :paste(input) => @paste(input.text())
    :named_paste(name, gap, input, in_capitals) => {
      text = name.text + gap.text + (input?.text() else "")
      @paste(if in_capitals { text.upper_ascii() } else { text })
    }
    :press(press, count) => {
      @lines.push(if count is some(times) { "{press.name} {times}" } else { press.name })
      @press(press, count else 1)
    }
    :move(target) => {
      (line, position): (Text, Int) = match target {
        :home => ("home", 0)
        :end => ("end", @model.end())
        :cursor(at) => ("cursor {at}", at)
      }

      @lines.push(line)
      @model.move_to(position)
      @report(line)
    }
  }
}

// Returns a field file and its rules, without the prefixes and checks that it would be refused for.
fn field_text_and_rules(
  masks: [(Str, Pattern?)],
  check_lines: [(Slot, CheckLine)] = [],
) -> (Text, List<Rule>) {
  var lines = List<Text>(), rules = List<Rule>()
  for at, (words, pattern) in masks {
    mask = pattern?.text else continue
    prefixes = words.split(' ').filter(prefix => model.format(mask, prefix).1 != "mismatch")
    if prefixes.is_empty() { continue }
    checks = check_lines
      .filter(((slot, line)) => slot == at and line.places_needed <= model.places(mask))
      .map(((_, line)) => Text(line.text))
    mask_line = if words == "" { "mask {mask}" } else { "mask {mask} when {prefixes.join(" ")}" }
    lines.push(([mask_line] + checks).join("\ncheck "))
    for prefix in prefixes {
      rules.push(Rule { prefix, mask, number: lines.size, checks })
    }
  }

  (lines.join("\n# A comment has no number.\n"), rules)
}

fn allowed_labels(rules: [Rule], names: [Name]) -> List<Text> {
  names.map(name => Text(name.text)).filter(label => model.allows_label(rules, label))
}

fn with_labels(field_text: Str, labels: [Text]) -> Text {
  field_text + labels.map(label => "\nlabel {label}").join("")
}

fn printed_replay(field_text: Str, script_text: Str) -> Text {
  var printed = ""
  play(field_file.parse(field_text), script.parse(script_text), line => printed.add(line))
  printed
}

fn replayed(field_text: Str, script_text: Str) -> List<Text> {
  rows_in(printed_replay(field_text, script_text))
}

// Returns a field file, without the labels that it would be refused for, and the model's session in
// that field.
fn modeled(
  masks: [Pattern?; 4],
  checks: [(Slot, CheckLine)],
  edits: [Edit],
  names: [Name] = [],
) -> (Text, Session) {
  (field_text, rules) = field_text_and_rules(
    [("12 2A1", masks[2]), ("", masks[0]), ("1", masks[1]), ("AB", masks[3]), ("B", :long)],
    checks,
  )
  labels = allowed_labels(rules, names)
  var session = Session { model: Model { rules, labels } }
  _ = session.model.set("", "")
  for change in edits { session.apply(change) }
  (with_labels(field_text, labels), session)
}

test "a replay prints what the model does" (masks: [Pattern?; 4], edits: [Edit; 40]) {
  (field_text, session) = modeled(masks, [], edits)
  expect replayed(field_text, session.lines.join("\n")) == session.rows
}

// No mask here has more than nine checks.
fn as_if_passed(printed: Str) -> Text {
  (before, some(after)) = printed.cut_text("fails check ") else return printed
  before + "complete" + after[1..].trim_prefix(" so far")
}

test "checks fail as the model says, and change nothing else in a replay" (
  masks: [Pattern?; 4],
  checks: [(Slot, CheckLine); 9],
  edits: [Edit; 40],
) {
  (checked_field, session) = modeled(masks, checks, edits)
  plain_field = checked_field.lines().filter(line => not line.starts_with("check")).join("\n")
  script_text = session.lines.join("\n")
  rows = replayed(checked_field, script_text)
  expect rows == session.rows
  expect rows.map(printed => as_if_passed(printed)) == replayed(plain_field, script_text)
}

test "labels are left out as the model says, and change no other paste" (
  masks: [Pattern?; 4],
  checks: [(Slot, CheckLine); 2],
  names: [Name; 3],
  edits: [Edit; 40],
) {
  (labeled_field, session) = modeled(masks, checks, edits, names)
  labels = session.model.labels
  expect replayed(labeled_field, session.lines.join("\n")) == session.rows

  (plain_field, _) = modeled(masks, checks, [])
  script_text = session.lines
    .filter(line => model.after_label(labels, model.as_pasted(line.trim_prefix("paste "))) is none)
    .join("\n")
  expect replayed(labeled_field, script_text) == replayed(plain_field, script_text)
}

test "a field is refused for the first label that the model doesn't allow" (
  masks: [Pattern?; 4],
  above: Name,
  below: [Name; 2],
) {
  (plain_field, session) = modeled(masks, [], [])
  text = with_labels("label {above.text}\n{plain_field}", below.map(name => Text(name.text)))
  first_refused = text.lines().find_where(line => {
    line.strip_prefix("label ") is some(label)
      and not model.allows_label(session.model.rules, label)
  })

  expect mistake_in(text)?.number == first_refused.map(at => at + 1)
}

table Mark      | char: Char {
  zero_width    | '\u{200b}'
  left_to_right | '\u{200e}'
  right_to_left | '\u{200f}'
  embedding     | '\u{202a}'
  embedding_end | '\u{202c}'
  word_joiner   | '\u{2060}'
  byte_order    | '\u{feff}'
}

// A mark may also land among the blanks around a paste, which a script leaves out.
test "marks anywhere in a paste change nothing in a replay" (
  masks: [Pattern?; 4],
  names: [Name; 3],
  edits: [Edit; 40],
  marks: [(Position, Mark); 3],
) {
  (field_text, session) = modeled(masks, [], edits, names)
  marked_lines = session.lines.map(line => {
    text = line.strip_prefix("paste ") else return Text(line)
    var chars = " \t{text}\t ".char_list()
    for (position, mark) in marks { chars.insert(position % (chars.size + 1), mark.char) }
    "paste {Text.from_chars(chars)}"
  })

  expect replayed(field_text, marked_lines.join("\n")) == session.rows
}

test "a long paste goes in whole, or is refused whole" {
  size = each(34, 35, 64, 255, 256, 257)
  mask = "mask {"X".repeat(size)}"
  text = "7".repeat(size - 1) + "Z"
  expect replayed(mask, "paste {text}") == ["paste \"{text}|\" {size} \"{text}\" 1 complete"]
  expect replayed(mask, "paste {text}7") == [`paste "|" 0 "" 1 incomplete (refused: too long)`]
}

test "a paste is refused if the display would move one of its separators" {
  (mask, text) = each(
    ("[99[9[9[9[9]]]]-]999999[9[9[9[9]]]]/9999", "19-2000145399/0800"),
    ("99-9999-9999999-99[9]", "01-0902-068389-000"),
    ("9[9][9].99", "12.5"),
  )
  expect replayed("mask {mask}", "paste {text}")
    == [`paste "|" 0 "" 1 incomplete (refused: separator out of place)`]
}

test "a printed display can be pasted back" (
  masks: [Pattern; 2],
  keys: [Character; 12],
  names: [Name?; 3],
) {
  (plain_field, rules) = field_text_and_rules([("", masks[0]), ("1 AB", masks[1])])
  field_text = with_labels(plain_field, allowed_labels(rules, names.filter_map(name => name)))
  for typed_row in replayed(field_text, "type {keys.map(key => key.text).join("")}") {
    display = typed_row.split('"').list()[1]
    if display == "|" { continue }  // A script has no way to paste nothing.
    [pasted_row] = replayed(field_text, "paste {display.replace("|", "")}") else panic("one row")
    expect pasted_row.split('"').list()[1] == display and not pasted_row.contains("refused")
  }
}

test "columns line up when a separator is wide, or takes several bytes" {
  expect printed_replay("mask €9－9－9", "type 12") == """
    edit         display      cursor  value  mask  status
    type 1       "€1－|"      3       "1"    1     incomplete
    type 2       "€1－2－|"   5       "12"   1     incomplete

    """
}

test "a field is refused if a display could begin with its label" {
  mask =
    each("XXX XXX", "AAA 999", "AAA:999", "AAA : 999", "[9] AAA 99", "AAA 99\ncheck luhn from 4")
  expect mistake_in("label Ref\nmask {mask}")?.number == 1
}

test "a label is left out even where it could be part of the value" {
  field_text = "label Ref\nmask 9XX XXX"
  text = each("REF 12B", "Ref 12B", "REF 12b", "REF: 12B", "REF  12B", "REF 1 2B", "REF\u{a0}12B")
  expect replayed(field_text, "paste {text}") == [`paste "12B |" 4 "12B" 1 incomplete`]
  expect replayed(field_text, "type 9\npaste REF 1")[1] == `paste "91|" 2 "91" 1 incomplete`
  expect replayed(field_text, "paste REF 1234") == [`paste "123 4|" 5 "1234" 1 incomplete`]
}

test "only the seven marks are left out, and only of a paste" {
  refused = `"|" 0 "" 1 incomplete (refused: doesn't fit the mask)`
  mark = each(Mark.all).char
  expect replayed("mask 99", "paste {mark} {mark}") == [`paste "|" 0 "" 1 incomplete (no change)`]
  expect replayed("mask 99", "type {mark}") == ["type {code_of(mark)} {refused}"]
  expect mistake_in("mask 9{mark}9")?.number == 1
  others =
    "\u{ad}\u{61c}\u{180e}\u{200c}\u{200d}\u{202b}\u{202d}\u{202e}\u{2061}\u{2066}\u{2069}\u{fe0f}"
  for other in others.chars {
    expect replayed("mask 99", "paste {other}12") == ["paste {refused}"]
  }
}

test "a mark neither hides a label nor makes one" {
  field_text = "label Ref\nmask 99"
  refused = `paste "|" 0 "" 1 incomplete (refused: too long)`
  expect replayed(field_text, "paste \u{200e} Ref 12") == [`paste "12|" 2 "12" 1 complete`]
  expect replayed(field_text, "paste Ref{each("", " \u{200e}")}") == [refused]
  expect replayed(field_text, "paste {each("", "\u{200e}")}\u{a0}Ref 12") == [refused]
}
