// Reads a mask such as `AA99 9999[ 9999]`.
import unicode
import ./characters { Kind, is_letter_or_digit, is_mark }
import ./specs/mask_notation { depth, is_place, is_read_as, is_separator, means }

// No separator is a mark, which would be left out when a display is pasted back.
pub type Separator = Char where not is_letter_or_digit(it) and not is_mark(it)

// What one character of a mask means.
pub type Step =
  | place(Kind)
  | separator(Separator)
  | open(close_at: Int)  // begins an optional part
  | close

pub type Mask { pub readonly source: Text, pub readonly steps: List<Step> }
  where every at, step in steps {
    if step is :open(close_at) { at <= close_at < steps.size }
  }
  // The steps say just what the source does, so a claim about them is about the mask as written.
  claim is_read_as(@source.char_list(), @steps)

pub table Problem | message: Str {
  unknown_symbol  | "isn't A, 9, X, a bracket or a separator"
  never_closed    | "is never closed"
  never_opened    | "closes nothing"
  empty_part      | "opens a part with no A, 9 or X of its own"
}

pub type InvalidMask = no_places | bad_symbol(at: Int, symbol: Char, Problem)

pub fn InvalidMask.message(self) -> Text {
  match self {
    :no_places => "a mask needs at least one A, 9 or X"
    :bad_symbol(at, symbol, problem) => {
      "character {at + 1} of the mask, \"{symbol}\", {problem.message}"
    }
  }
}

// Marks the cursor in a replay, and so can't be a separator.
pub const cursor_mark: Char = '|'

fn can_separate(symbol: Char) -> Bool {
  symbol == ' ' or (symbol != cursor_mark and unicode.is_punctuation_or_symbol(symbol))
}

// An optional part whose closing bracket hasn't been read yet.
type OpenPart { at: Int, has_place: Bool = false }

pub fn Mask.parse(source: Str) -> Mask {
  claim if succeeds { result.source == source }

  symbols = source.char_list()
  var steps = List<Step>(), open_parts = List<OpenPart>()
  for at, symbol in symbols {
    invariant steps.size == at and open_parts.size == depth(symbols, at)
    invariant every level, part in open_parts {
      0 <= part.at < at and symbols[part.at] == '[' and depth(symbols, part.at) == level
    }

    invariant every level, part in open_parts {
      every inside in part.at + 1..at + 1 { depth(symbols, inside) > level }
    }

    invariant every done, step in steps {
      means(symbols, done, step) or open_parts.any(part => part.at == done)
    }

    if Kind.all.first_where(kind => kind.symbol == symbol) is some(kind) {
      if edit open_parts.last() is some(part) { part.has_place = true }
      steps.push(:place(kind))
    } else if symbol == '[' {
      open_parts.push(OpenPart { at })
      steps.push(:open(at))  // The closing bracket fills in its own position.
    } else if symbol == ']' {
      part = open_parts.pop() else fail InvalidMask.bad_symbol(at, symbol, :never_opened)
      if not part.has_place { fail InvalidMask.bad_symbol(part.at, '[', :empty_part) }
      steps[part.at] = :open(at)
      steps.push(:close)
    } else if can_separate(symbol) {
      steps.push(:separator(symbol))
    } else {
      fail InvalidMask.bad_symbol(at, symbol, :unknown_symbol)
    }
  }

  if open_parts.last() is some(part) { fail InvalidMask.bad_symbol(part.at, '[', :never_closed) }
  if not steps.any(step => step is :place(_)) { fail InvalidMask.no_places }
  Mask { source, steps }
}

// Returns the most characters that the mask can hold.
pub fn Mask.capacity(self) -> Int {
  claim result == @source.char_list().count(is_place)

  @steps.count(step => step is :place(_))
}

pub spec fn Mask.has_separator(self, char: Char) -> Bool {
  is_separator(char) and @source.char_list().has(char)
}

pub fn Mask.separators(self) -> List<Char> {
  claim every char: Char { result.has(char) == @has_separator(char) }

  @steps.filter_map(step => if step is :separator(separator) { Char(separator) } else { none })
}
