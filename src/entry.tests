import ./tests/support/helpers { field_of }

fn card() -> Entry {
  Entry(field_of([("", "9999 9999 9999 9999"), ("37", "9999-999999-99999")]))
}

fn account() -> Entry { Entry(field_of([("", "AA99 9999 9999[ 9999]")])) }

fn Entry.shown(self) -> Text {
  display = @view.layout.display
  "{Text.from_chars(display[..@cursor])}|{Text.from_chars(display[@cursor..])}"
}

fn Entry.type_all(edit self, keys: Str) {
  for key in keys.chars { expect @type_key(key) == :done }
}

fn Entry.paste_text(edit self, text: Str) -> Outcome { @paste(text.char_list()) }

test "typing adds separators and capitals" {
  var entry = account()
  entry.type_all("de89")
  expect entry.shown() == "DE89 |"
  expect entry.type_key(' ') == :skipped
  expect entry.type_key(each('A', '-', 'é', '٣')) == :refused(:wrong_character)
  expect entry.shown() == "DE89 |"
}

test "typing in the middle moves the rest along, but never off the end" {
  var entry = card()
  entry.type_all("412345678901234")
  entry.move_to(3)
  entry.type_all("0")
  expect entry.shown() == "4120 |3456 7890 1234"
  expect entry.type_key('0') == :refused(:too_long)
  expect entry.shown() == "4120 |3456 7890 1234"
}

test "a key that switches masks keeps everything" {
  var entry = card()
  entry.type_all("78282246310005")
  entry.move_to(0)
  entry.type_all("3")
  expect entry.shown() == "3|782-822463-10005"
}

test "a key that leads to no mask is refused" {
  var entry = Entry(field_of([("DE", "AA9")]))
  entry.type_all("D")
  expect entry.type_key('K') == :refused(:no_mask)
}

test "a paste may be grouped by whitespace in any way, but not by separators" {
  var entry = card()
  expect entry.paste_text(" 41-11\u{a0}11111111\t1111 ") == :refused(:misplaced_separator)
  expect entry.paste_text(" 41 11-1\u{a0}111111\t11111 ") == :done
  expect entry.shown() == "4111 1111 1111 1111|"
  expect entry.paste_text(" - ") == :skipped
}

test "a paste that's too long is refused whole" {
  var entry = account()
  expect entry.paste_text("DE89 3704 0044 0532 0") == :refused(:too_long)
  expect entry.shown() == "|"
  entry.type_all("DE89")
  expect entry.paste_text("3704 0044 0532 0") == :refused(:too_long)
  expect entry.shown() == "DE89 |"
}

test "a paste is measured against the mask that it switches to" {
  var entry = card()
  expect entry.paste_text("3782 8224 6310 0051") == :refused(:too_long)
  entry.type_all("782822463100051")
  entry.move_to(0)
  expect entry.paste_text("3") == :refused(:too_long)
  expect entry.paste_text("4") == :done
}

test "a stray character refuses the whole paste" {
  var entry = card()
  expect entry.paste_text(each("41O1", "41.11", "4111 1111 1111 1111.", "41\u{202e}11"))
    == :refused(:wrong_character)
  expect entry.shown() == "|"
}

test "only the field's own separators are skipped" {
  var entry = Entry(field_of([("", "99.99"), ("37", "99[·99]")]))
  stray = each('/', '-', ',', '[', ']', '|')
  expect entry.type_key(stray) == :refused(:wrong_character)
  expect entry.paste_text("1{stray}2") == :refused(:wrong_character)
  expect entry.paste_text("1·2.3 4") == :refused(:misplaced_separator)
  expect entry.paste_text("12·.3 4") == :done
  expect entry.shown() == "12.34|"
}

test "the cursor stops at either end" {
  var entry = account()
  entry.type_all("DE893")
  entry.move_to(-1)
  expect entry.shown() == "|DE89 3"
  entry.move_to(7)
  expect entry.shown() == "DE89 3|"
}

test "backspace and delete reach across separators" {
  var entry = Entry(field_of([("", "(99) - 999")]))
  entry.type_all("12345")
  entry.move_to(each(3..=7))
  var other = copy entry
  expect entry.backspace() == :done
  expect entry.shown() == "(1|3) - 45"
  expect other.delete() == :done
  expect other.shown() == "(12) - |45"
}

test "a deletion with only separators beyond it does nothing" {
  var entry = Entry(field_of([("", "(99)")]))
  entry.type_all("12")
  entry.move_to(3)
  expect entry.delete() == :skipped
  entry.move_to(1)
  expect entry.backspace() == :skipped
  expect entry.shown() == "(|12)"
}

test "a deletion that switches to a shorter mask keeps the overflow" {
  var entry = Entry(field_of([("", "999 999"), ("37", "9-99")]))
  entry.type_all("437123")
  entry.move_to(0)
  expect entry.delete() == :done
  expect (entry.shown(), entry.view.layout.status) == ("|3-7123", :mismatch)
}

test "a country code can be deleted and retyped" {
  var entry = Entry(field_of([("", "99-99"), ("DE", "AA99 99"), ("GB", "AA9"), ("GR", "AA/9999")]))
  entry.type_all("DE1234")
  entry.move_to(2)
  expect entry.backspace() == :done
  expect (entry.shown(), entry.view.layout.status) == ("D|1234", :mismatch)
  expect entry.backspace() == :done
  entry.type_all("GR")
  expect (entry.shown(), entry.view.layout.status) == ("GR/|1234", :complete)
}

test "room only counts in a mask that the key suits" {
  var entry = Entry(field_of([("", "AA999"), ("12", "99")]))
  entry.type_all("BC")
  entry.move_to(0)
  expect entry.type_key('1') == :refused(:too_long)
}

test "a key may pass through a mask that's too short, on the way to one that isn't" {
  var entry = Entry(field_of([("", "99999"), ("37", "9-99")]))
  entry.type_all("712")
  entry.move_to(0)
  expect entry.paste_text("3") == :refused(:too_long)
  entry.type_all("3")
  expect (entry.shown(), entry.view.layout.status) == ("3-|712", :mismatch)
  entry.type_all("4")
  expect (entry.shown(), entry.view.layout.status) == ("34|712", :complete)
}
