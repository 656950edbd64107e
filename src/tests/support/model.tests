// A slow, plain version of masks and fields, which shares no code with the real one. It writes out
// every way of keeping and dropping a mask's optional parts, and tries each.

// A "[" stays where each part began, whether it was kept or dropped.
pub fn shapes(mask: Str) -> List<Text> {
  open = mask.find('[') else return [mask]
  var end = open + 1, depth = 1
  while depth > 0 {
    if mask[end] == '[' { depth += 1 }
    if mask[end] == ']' { depth -= 1 }
    end += 1
  }

  tails = shapes(mask[open + 1..end - 1] + mask[end..]) + shapes(mask[end..])
  tails.map(tail => mask[..open + 1] + tail)
}

pub fn places(mask: Str) -> Int { mask.bytes.count(symbol => "A9X".has(symbol)) }

// Takes out the innermost optional parts, one at a time, each of which needs a place.
pub fn is_mask(text: Str) -> Bool {
  var rest: Text = text
  while rest.find(']') is some(close) {
    open = rest[..close].find_last('[') else return false
    if places(rest[open..close]) == 0 { return false }
    rest = rest[..open] + rest[close + 1..]
  }

  not rest.has('[') and places(text) > 0
}

fn takes(symbol: u8, char: u8) -> Bool {
  (char.is_letter() and symbol != '9') or (char.is_digit() and symbol != 'A')
}

// Returns how many of the value's characters the shape takes, and whether that completes it.
fn progress(shape: Str, value: Str) -> (Int, Bool) {
  symbols = shape.bytes.filter(symbol => "A9X".has(symbol))
  var taken = 0
  while taken < min(symbols.size, value.size) and takes(symbols[taken], value[taken]) { taken += 1 }
  (taken, taken == symbols.size and taken == value.size)
}

// Returns the display and the status.
pub fn format(mask: Str, value: Str) -> (Text, Text) {
  all_shapes = shapes(mask)
  shape = all_shapes.max_by(shape => progress(shape, value)) else panic("every mask has a shape")
  (taken, is_complete) = progress(shape, value)
  var display = "", used = 0
  for symbol in shape.chars {
    if symbol is 'A' | '9' | 'X' | '[' and used == taken and not is_complete { break }
    if symbol is 'A' | '9' | 'X' {
      display.add(value[used..used + 1])
      used += 1
    } else if symbol != '[' {
      display.push_char(symbol)
    }
  }

  status = if is_complete {
    "complete"
  } else if taken == value.size {
    "incomplete"
  } else {
    "mismatch"
  }

  (display + value[used..], status)
}

fn parse_integer(word: Str) -> Int { word.to_int() else panic("not a number") }

fn is_iban(text: Str) -> Bool {
  if text.size < 5 or text[2..4].to_int() is not some(2..=98) { return false }
  var written = text[4..] + text[..4], remainder = 0
  for at, letter in "ABCDEFGHIJKLMNOPQRSTUVWXYZ".char_list() {
    written = written.replace("{letter}", "{10 + at}")
  }

  for digit in written.chars { remainder = parse_integer("{remainder}{digit}") % 97 }
  remainder == 1
}

// A check is kept as it's written, as in "luhn from 2".
fn number_after(keyword: Str, check: Str) -> Int? {
  words = check.words().list()
  parse_integer(words[(try words.find(keyword)) + 1])
}

fn covered(check: Str, value: Str) -> Text {
  var text = ""
  for position in (number_after("from", check) else 1)..=value.size {
    text.add(value[position - 1..position])
    if number_after("to", check) == position { break }
  }

  text
}

pub fn passes(check: Str, value: Str) -> Bool {
  text = covered(check, value)
  if text == "" { return true }
  if check.starts_with("iban") { return is_iban(text) }
  if text.bytes.any(char => char.is_letter()) { return false }
  var digits = text.chars.map(digit => parse_integer("{digit}")), sum = 0
  if number_after("mod", check) is some(modulus) {
    var weights =
      check.cut_text("mod").0.repeat(text.size).words().filter_map(word => word.to_int())
    while digits.pop() is some(digit) and weights.pop() is some(weight) { sum += digit * weight }
    return sum % modulus == 0
  }

  while digits.pop() is some(digit) {
    sum += digit
    if digits.pop() is some(second) { sum += [0, 2, 4, 6, 8, 1, 3, 5, 7, 9][second] }
  }

  sum % 10 == 0
}

pub data Rule { prefix: Text, mask: Text, number: Int, checks: List<Text> }

// The value fills the rule's mask.
fn Rule.verdict(self, value: Str) -> Text {
  for at, check in @checks {
    if passes(check, value) { continue }
    has_place = shapes(@mask).any(shape => progress(shape, value) == (value.size, false))
    would_cover = covered(check, value + "?").ends_with("?")
    return "fails check {at + 1}" + if has_place and would_cover { " so far" } else { "" }
  }

  "complete"
}

pub data Model { rules: List<Rule>, labels: List<Text> = [], value: Text = "", cursor: Int = 0 }

fn Model.rule_for(self, value: Str) -> Rule? {
  @rules.filter(rule => value.starts_with(rule.prefix)).sorted_by(rule => rule.prefix.size).last()
}

fn Model.ahead(self, value: Str) -> List<Rule> {
  @rules.filter(rule => rule.prefix != value and rule.prefix.starts_with(value))
}

data Picture { display: Text, status: Text, mask: Text = "-" }

fn Model.show(self, value: Str) -> Picture {
  var picture = Picture { display: value, status: "mismatch" }
  if @rule_for(value) is some(rule) {
    (display, status) = format(rule.mask, value)
    picture = Picture { display, status, mask: "{rule.number}" }
    if picture.status == "complete" { picture.status = rule.verdict(value) }
  }

  is_undecided = picture.status == "mismatch" and @ahead(value).size > 0
  if is_undecided { Picture { display: value, status: "incomplete" } } else { picture }
}

fn bare(text: Str) -> Text {
  Text.from_chars(text.chars.filter(char => char is 'A'..='Z' | '0'..='9'))
}

// Drops spaces, and what some mask has as a separator.
fn Model.entered(self, text: Str) -> Text {
  var kept = text.replace(" ", "")
  for rule in @rules {
    for symbol in rule.mask.chars {
      if not "A9X[]".contains("{symbol}") { kept = kept.replace("{symbol}", "") }
    }
  }

  kept.upper_ascii()
}

pub fn Model.end(self) -> Int { @show(@value).display.char_count() }

// Returns what's displayed on each side of the cursor.
fn Model.sides(self) -> (Text, Text) {
  display = @show(@value).display.char_list()
  (Text.from_chars(display[..@cursor]), Text.from_chars(display[@cursor..]))
}

// Returns what was entered on each side of the cursor.
fn Model.halves(self) -> (Text, Text) {
  (left, right) = @sides()
  (bare(left), bare(right))
}

// This and each edit return the note that follows the status in a row.
pub fn Model.set(edit self, before: Str, after: Str) -> Text {
  @value = before + after
  @cursor = @end()
  while @halves().0 != before { @cursor -= 1 }
  ""
}

pub const no_change: Text = "(no change)"
const too_long: Text = "(refused: too long)"
const out_of_place: Text = "(refused: separator out of place)"

fn Model.refusal(self, value: Str) -> Text {
  rule = @rule_for(value) else return "(refused: no mask starts this way)"
  if bare(value).size > places(rule.mask) { too_long } else { "(refused: doesn't fit the mask)" }
}

pub fn Model.type_key(edit self, key: Str) -> Text {
  (before, after) = @halves()
  head = before + @entered(key)
  if head == before { return no_change }
  if @show(head).status == "mismatch" { return @refusal(head) }
  var masks = @ahead(head).map(rule => rule.mask)
  if @rule_for(head) is some(rule) { masks.push(rule.mask) }
  has_place = masks.any(mask => format(mask, head).1 != "mismatch" and places(mask) > @value.size)
  if has_place { @set(head, after) } else { too_long }
}

// Returns the letters and digits that come before each separator.
fn before_separators(text: Str) -> List<Text> {
  var points = List<Text>(), so_far = ""
  for char in text.chars {
    if bare("{char}") == "" { points.push(so_far) } else { so_far.push_char(char) }
  }

  points
}

// Returns what follows the label that the text begins with, if it has one.
pub fn after_label(labels: [Text], text: Str) -> Text? {
  for label in labels {
    rest = text.upper_ascii().strip_prefix(label.upper_ascii()) else continue
    if rest.trim().strip_prefix(":") is some(number) { return number.trim() }
    if rest.starts_with(" ") { return rest.trim() }
  }

  none
}

// Returns the text that a script would paste if it were written without any marks.
pub fn as_pasted(copied: Str) -> Text {
  marks = "\u{200b}\u{200e}\u{200f}\u{202a}\u{202c}\u{2060}\u{feff}"
  Text.from_chars(copied.chars.filter(char => not marks.contains("{char}"))).trim()
}

pub fn Model.paste(edit self, copied: Str) -> Text {
  text = after_label(@labels, as_pasted(copied)) else as_pasted(copied)
  (before, after) = @halves()
  head = before + @entered(text)
  if head == before { return no_change }
  picture = @show(head + after)
  if picture.status == "mismatch" { return @refusal(head + after) }
  shown = before_separators(picture.display)
  pasted = before_separators(before + text.replace(" ", "").upper_ascii())
  if pasted.all(point => shown.has(point)) { @set(head, after) } else { out_of_place }
}

// A label is a mistake if its letters would go into the empty field.
pub fn allows_label(rules: [Rule], label: Str) -> Bool {
  var empty = Model { rules }
  empty.paste(label) != ""
}

pub fn Model.backspace(edit self) -> Text {
  (before, after) = @halves()
  if before == "" { no_change } else { @set(before[..before.size - 1], after) }
}

pub fn Model.delete(edit self) -> Text {
  (before, after) = @halves()
  if after == "" { no_change } else { @set(before, after[1..]) }
}

pub fn Model.move_to(edit self, position: Int) { @cursor = position.clamp(0, @end()) }

// Returns a replay's row, without its padding.
pub fn Model.row(self, edit_name: Str, note: Str = "") -> Text {
  (left, right) = @sides()
  picture = @show(@value)
  display = "{left}|{right}"
  "{edit_name} \"{display}\" {@cursor} \"{@value}\" {picture.mask} {picture.status} {note}".trim()
}
