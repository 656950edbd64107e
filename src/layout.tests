import ./tests/support/helpers
import ./tests/support/model

fn shown(source: Str, value: Str) -> (Text, Status) {
  layout = lay_out(Mask.parse(source), value.char_list())
  (Text.from_chars(layout.display), layout.status)
}

const account = "AA99 9999 9999[ 9999]"

test "a separator appears as soon as it's certain" {
  expect shown(account, "") == ("", :incomplete)
  expect shown(account, "DE8") == ("DE8", :incomplete)
  expect shown(account, "DE89") == ("DE89 ", :incomplete)
  expect shown("(99) 9", "") == ("(", :incomplete)
  expect shown("(99) 9", "12") == ("(12) ", :incomplete)
  expect shown("A[A]-9", "B") == ("B", :incomplete)
  expect shown("(9[9])", "1") == ("(1)", :complete)
}

test "an optional part is used wholly or not at all" {
  expect shown(account, "DE8937040044") == ("DE89 3704 0044", :complete)
  expect shown(account, "DE89370400440") == ("DE89 3704 0044 0", :incomplete)
  expect shown(account, "DE89370400440532") == ("DE89 3704 0044 0532", :complete)
}

test "optional parts may lead, nest or stand in the middle" {
  expect shown("[AA-]99", "12") == ("12", :complete)
  expect shown("[AA-]99", "BC1") == ("BC-1", :incomplete)
  expect shown("9[-9[/A]]", "12B") == ("1-2/B", :complete)
  expect shown("9[-9[/A]]", "1B") == ("1B", :mismatch)
  expect shown("A[A]9[X] 9AA", "M11AE") == ("M1 1AE", :complete)
  expect shown("A[A]9[X] 9AA", "EC1A1BB") == ("EC1A 1BB", :complete)
}

test "a complete reading wins, and then the one that uses the earlier part" {
  expect shown("9[9]-99", "123") == ("1-23", :complete)
  expect shown("9[9]-99", "1234") == ("12-34", :complete)
  expect shown("9[9]-9[9]", "123") == ("12-3", :complete)
}

test "characters that don't fit are still shown" {
  expect shown(account, "DE8937X40044") == ("DE89 37X40044", :mismatch)
  expect shown("9-9", "1234") == ("1-234", :mismatch)
}

test "many optional parts don't multiply the work" {
  expect shown("[9]".repeat(100) + "-A", "1".repeat(50) + "B") == ("1".repeat(50) + "-B", :complete)
}

test "every small mask and value agree with the model" {
  values = helpers.all_texts("1B", 4)
  for mask in helpers.small_masks() {
    for value in values {
      layout = lay_out(mask, value.char_list())
      expect (Text.from_chars(layout.display), layout.status.text())
        == model.format(mask.source, value)
    }
  }
}
