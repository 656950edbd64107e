// A slow, plain version of masks and fields, which shares no code with the real one. It writes out
// every way of keeping and dropping a mask's optional parts, and tries each.

// A "[" stays where each part began, whether it was kept or dropped.
pub fn shapes(mask: Str) -> List<Text> {
  open = mask.find('[') else return [mask]
  var end = open + 1
  while mask[..end].count("[") > mask[..end].count("]") { end += 1 }
  tails = shapes(mask[open + 1..end - 1] + mask[end..]) + shapes(mask[end..])
  tails.map(tail => mask[..open + 1] + tail)
}

pub fn places(mask: Str) -> Int { mask.bytes.count(symbol => "A9X".has(symbol)) }

// Takes out the innermost optional parts, one at a time, each of which needs a place.
pub fn is_mask(text: Str) -> Bool {
  var rest: Text = text
  while rest.find(']') is some(close) {
    open = rest[..close].find_last('[') else return false
    if places(rest[open..close]) == 0 { return false }
    rest = rest[..open] + rest[close + 1..]
  }

  not rest.has('[') and places(text) > 0
}

fn takes(symbol: u8, char: u8) -> Bool {
  (char.is_letter() and symbol != '9') or (char.is_digit() and symbol != 'A')
}

// Returns how many of the value's characters the shape takes, and whether that completes it.
fn progress(shape: Str, value: Str) -> (Int, Bool) {
  symbols = shape.bytes.filter(symbol => "A9X".has(symbol))
  var taken = 0
  while taken < min(symbols.size, value.size) and takes(symbols[taken], value[taken]) { taken += 1 }
  (taken, taken == symbols.size and taken == value.size)
}

// Returns the display and the status.
pub fn format(mask: Str, value: Str) -> (Text, Text) {
  all_shapes = shapes(mask)
  shape = all_shapes.max_by(shape => progress(shape, value)) else panic("every mask has a shape")
  (taken, is_complete) = progress(shape, value)
  var display = "", used = 0
  for symbol in shape.chars {
    if symbol is 'A' | '9' | 'X' | '[' and used == taken and not is_complete { break }
    if symbol is 'A' | '9' | 'X' {
      display.add(value[used..used + 1])
      used += 1
    } else if symbol != '[' {
      display.push_char(symbol)
    }
  }

  status = if is_complete {
    "complete"
  } else if taken == value.size {
    "incomplete"
  } else {
    "mismatch"
  }

  (display + value[used..], status)
}

pub data Rule { prefix: Text, mask: Text }
pub data Model { rules: List<Rule>, value: Text = "", cursor: Int = 0 }

fn Model.mask_for(self, value: Str) -> Text? {
  for size in reverse 0..value.size + 1 {
    if @rules.first_where(rule => rule.prefix == value[..size]) is some(rule) { return rule.mask }
  }

  none
}

fn Model.ahead(self, value: Str) -> List<Rule> {
  @rules.filter(rule => rule.prefix != value and rule.prefix.starts_with(value))
}

fn Model.show(self, value: Str) -> (Text, Text) {
  shown: (Text, Text) = if @mask_for(value) is some(mask) {
    format(mask, value)
  } else {
    (value, "mismatch")
  }

  if shown.1 == "mismatch" and @ahead(value).size > 0 { (value, "incomplete") } else { shown }
}

fn bare(text: Str) -> Text { text.replace("-", "").upper_ascii() }

// Returns what was entered on each side of the cursor.
fn Model.halves(self) -> (Text, Text) {
  (display, _) = @show(@value)
  (bare(display[..@cursor]), bare(display[@cursor..]))
}

pub fn Model.set(edit self, before: Str, after: Str) {
  @value = before + after
  @cursor = @show(@value).0.size
  while @halves().0 != before { @cursor -= 1 }
}

pub fn Model.type_key(edit self, key: Str) {
  (before, after) = @halves()
  head = before + bare(key)
  var masks = @ahead(head).map(rule => rule.mask)
  if @mask_for(head) is some(mask) { masks.push(mask) }
  has_place = masks.any(mask => format(mask, head).1 != "mismatch" and places(mask) > @value.size)
  if head != before and has_place { @set(head, after) }
}

pub fn Model.paste(edit self, text: Str) {
  (before, after) = @halves()
  head = before + bare(text)
  if head != before and @show(head + after).1 != "mismatch" { @set(head, after) }
}

pub fn Model.backspace(edit self) {
  (before, after) = @halves()
  if before != "" { @set(before[..before.size - 1], after) }
}

pub fn Model.delete(edit self) {
  (before, after) = @halves()
  if after != "" { @set(before, after[1..]) }
}

pub fn Model.move_to(edit self, position: Int) { @cursor = position.clamp(0, @show(@value).0.size) }

// Returns the display, cursor, value and status, as a replay prints them.
pub fn Model.columns(self) -> List<Text> {
  (display, status) = @show(@value)
  ["\"{display[..@cursor]}|{display[@cursor..]}\"", "{@cursor}", "\"{@value}\"", status]
}
