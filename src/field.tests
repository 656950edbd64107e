import ./field_file
import ./layout { Status }
import ./tests/support/helpers { field_of }

fn Field.shown(self, value: Str) -> (Text, Status, Int?) {
  view = @view(value.char_list())
  (Text.from_chars(view.layout.display), view.layout.status, view.mask_number)
}

test "the longest prefix chooses, wherever its mask is listed" {
  field = field_of([("3", "9-999"), ("37", "99/9"), ("", "99 999")])
  expect field.shown("412") == ("41 2", :incomplete, 3)
  expect field.shown("312") == ("3-12", :incomplete, 1)
  expect field.shown("372") == ("37/2", :complete, 2)
}

test "a value that's too long for its own mask doesn't fall back on another" {
  expect field_of([("37", "99/9"), ("", "99 99")]).shown("3721") == ("37/21", :mismatch, 1)
}

test "part of a prefix is shown bare, unless another mask takes it" {
  field = field_of([("DE", "A-A9"), ("12", "999"), ("", "9 9")])
  expect field.shown("D") == ("D", :incomplete, none)
  expect field.shown("1") == ("1 ", :incomplete, 3)
}

test "without a default, other beginnings match nothing" {
  field = field_of([("DE", "AA9")])
  expect field.shown("") == ("", :incomplete, none)
  expect field.shown("FR1") == ("FR1", :mismatch, none)
}

test "a prefix has to be new, and to fit its mask" {
  expect field_of([("1", "99"), ("1", "999")]) fails InvalidPrefix.already_used("1")
  prefix = each("A", "123", "1-")
  expect field_of([(prefix, "9-9")]) fails InvalidPrefix.does_not_fit(_)
}

fn status_in(field_text: Str, value: Str) -> Text {
  field_file.parse(field_text).shown(value).1.text()
}

test "so far needs a place after this very value, and not just a mask with more places" {
  expect status_in("mask {each("[9]99", "99[A]", "99[ 999]")}\ncheck luhn", "12")
    == "fails check 1 so far"
  expect status_in("mask {each("[A]99", "9[A]9", "99")}\ncheck luhn", "12") == "fails check 1"
}

test "so far is about the chosen mask and the named check alone" {
  expect status_in("mask 99\ncheck luhn\nmask 999 when 123", "12") == "fails check 1"
  expect status_in("mask 99[9]\ncheck luhn to 2\ncheck luhn", "12") == "fails check 1"
  expect status_in("mask 99[9]\ncheck luhn to 3\ncheck luhn to 2", "12") == "fails check 1 so far"
}

expect status_in("mask [AA99X]\ncheck iban", "") == "complete"
