// The words that may name a pasted number, as in `IBAN: DE89`.
must only panic explicitly

// A label is kept in capitals.
pub type Label = List<Char> where it.size > 0 and every char in it { 'A' <= char <= 'Z' }

pub fn label_of(word: [Char]) -> Label? { Label.of(word.map(char => char.upper_ascii())) }
