// Leaves whitespace and the field's separators out of what's typed or pasted.
part of field

// The character is whitespace, or is written as a separator in one of the field's masks.
pub spec fn Field.is_filler(self, char: Char) -> Bool {
  char.is_space() or any choice in @choices { choice.mask.has_separator(char) }
}

// Returns the characters that a text stands for when it's typed or pasted.
pub spec fn Field.entered(self, text: [Char]) -> [Char] {
  text.filter(char => not @is_filler(char)).map(char => char.upper_ascii())
}

// Returns true for what the user may type or paste between characters, which is never stored.
pub fn Field.skips(self, char: Char) -> Bool {
  claim result == @is_filler(char)
  claim if char is 'A'..='Z' | 'a'..='z' | '0'..='9' { not result }

  // Each character of a paste is tested, so the work mustn't grow with the field.
  char.is_space() or @separators.has(char)
}

pub fn Field.value_of(self, text: [Char]) -> List<Char> {
  claim result == @entered(text)

  text.filter(char => not @skips(char)).map(char => char.upper_ascii())
}
