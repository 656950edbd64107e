import unicode
import ./tests/support/helpers
import ./tests/support/model

fn complaint(source: Str) -> Text {
  _ = Mask.parse(source) catch invalid { return invalid.message() }
  "none"
}

test "each symbol becomes a step" {
  expect Mask.parse("A-[9[X]]").steps == [
    :place(:letter),
    :separator('-'),
    :open(7),
    :place(:digit),
    :open(6),
    :place(:letter_or_digit),
    :close,
    :close,
  ]
}

test "capacity counts optional places, and no separators" {
  expect Mask.parse("AA99 9999 9999[ 9999]").capacity() == 16
  expect Mask.parse("+(99)·9€").capacity() == 3
}

test "a mistake is named with its position" {
  expect complaint(each("", "--")) == "a mask needs at least one A, 9 or X"
  expect complaint("9[9[9]") == `character 2 of the mask, "[", is never closed`
  expect complaint("·9]") == `character 3 of the mask, "]", closes nothing`
  expect complaint(each("9[]", "9[-]", "9[-[9]]"))
    == `character 2 of the mask, "[", opens a part with no A, 9 or X of its own`
}

test "other letters, digits and invisible characters aren't separators" {
  symbol = each("a", "B", "0", "é", "|", "\t", "\u{200b}")
  expect complaint("9{symbol}")
    == "character 2 of the mask, \"{symbol}\", isn't A, 9, X, a bracket or a separator"
}

// The tests of layouts use the masks that parse, so they wouldn't miss one that's wrongly refused.
test "every small text is accepted exactly when the model takes it for a mask" {
  for source in helpers.all_texts("9-[]", 8) {
    expect (source, complaint(source) == "none") == (source, model.is_mask(source))
  }
}

test "the ASCII separators are the space, and all punctuation but brackets and the cursor's mark" {
  var separators = ""
  for code in 0..128 {
    symbol = Char(u8(code))
    mask = Mask.parse("9{symbol}9") catch _ { continue }
    if mask.separators().has(symbol) { separators.push_char(symbol) }
  }

  expect separators == " !\"#$%&'()*+,-./:;<=>?@\\^_`\{}~"
}

test "no letter or digit of another alphabet is a separator" {
  for code in 128..0x20000 {
    symbol = Char.of(u32(code)) else continue
    if unicode.is_letter(symbol) or unicode.is_digit(symbol) {
      expect Mask.parse("9{symbol}9") fails InvalidMask.bad_symbol(1, _, :unknown_symbol)
    }
  }
}
