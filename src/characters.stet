// The characters that a value is made of. A separator is never one of them, so a display can always
// be told apart into what was entered and what was added.

// What a place in a mask takes.
pub table Kind    | symbol: Char | singular: Str     | plural: Str {
  letter          | 'A'          | "letter"          | "letters"
  digit           | '9'          | "digit"           | "digits"
  letter_or_digit | 'X'          | "letter or digit" | "letters or digits"
}

pub fn Kind.accepts(self, char: Char) -> Bool {
  claim if result { is_storable(char) }
  claim result == ((self != :digit and is_capital(char)) or (self != :letter and is_digit(char)))

  match self {
    :letter => char is 'A'..='Z'
    :digit => char is '0'..='9'
    :letter_or_digit => is_storable(char)
  }
}

pub fn is_storable(char: Char) -> Bool {
  claim result == (is_capital(char) or is_digit(char))

  char is 'A'..='Z' | '0'..='9'
}

// Returns true for what's storable once it's a capital. Other alphabets don't count.
pub fn is_letter_or_digit(char: Char) -> Bool {
  claim result == (is_capital(char) or is_small_letter(char) or is_digit(char))

  is_storable(char.upper_ascii())
}

// Other claims call the three functions above, so these hold them to the rule.
spec fn is_capital(char: Char) -> Bool { 'A' <= char <= 'Z' }
spec fn is_small_letter(char: Char) -> Bool { 'a' <= char <= 'z' }
spec fn is_digit(char: Char) -> Bool { '0' <= char <= '9' }

// Returns a display without its separators.
pub spec fn bare(display: [Char]) -> [Char] { display.filter(is_storable) }

pub spec fn all_storable(value: [Char]) -> Bool {
  every char in value { is_storable(char) }
}

// Copied text often carries these invisible marks: a zero-width space, four direction marks, a word
// joiner and a byte order mark. Others aren't harmless, such as U+202E, which shows digits
// backwards.
pub fn is_mark(char: Char) -> Bool {
  char is '\u{200b}' | '\u{200e}' | '\u{200f}' | '\u{202a}' | '\u{202c}' | '\u{2060}' | '\u{feff}'
}

pub fn without_marks(text: [Char]) -> List<Char> {
  claim result == unmarked(text)

  text.filter(char => not is_mark(char))
}

pub spec fn unmarked(text: [Char]) -> [Char] { text.filter(char => not is_mark(char)) }

// A blank ends a line's keyword, and is left out at the ends of a paste.
pub fn is_blank(char: Char) -> Bool { char is ' ' | '\t' }

// Returns the text without the blanks at its ends.
pub fn trim(text: [Char]) -> [Char] {
  claim result == trimmed(text)

  first = text.find_where(char => not is_blank(char)) else return []
  last = text.find_last_where(char => not is_blank(char)) else return []
  text[first..last + 1]
}

pub spec fn trimmed(text: [Char]) -> [Char] {
  first = text.find_where(char => not is_blank(char)) else return []
  last = text.find_last_where(char => not is_blank(char)) else return []
  text[first..last + 1]
}

// Returns a pasted text without its marks, and then without the blanks at its ends. A mark there
// may have hidden blanks that a script would otherwise have left out.
pub spec fn cleaned(text: [Char]) -> [Char] { trimmed(unmarked(text)) }

// Names a character as in "U+00A0".
pub fn code_of(char: Char) -> Text { "U+{Int(char).hex(4).upper_ascii()}" }

test "each kind takes exactly its own characters" {
  samples = "/09:@AZ[az -É٣".char_list()
  taken = Kind.all.map(kind => Text.from_chars(samples.filter(char => kind.accepts(char))))
  expect taken == ["AZ", "09", "09AZ"]
}
